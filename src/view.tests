import random
import ./plain_view
import ./samples { made_by }

test "two volumes are drawn side by side" {
  before = made_by("create /a; append /a X; mkdir /b")
  after = made_by("create /a; append /a X; mkdir /b; rename /a /b/c; truncate /b/c")
  columns = [
    Column { title: "BEFORE", bytes: before.bytes },
    Column { title: "AFTER", bytes: after.bytes },
  ]
  expect draw(columns) == """
                  BEFORE                           AFTER
    block 0       inode bitmap                     inode bitmap
      00 0 to 7   e0           11100000            e0           11100000
    block 1       block bitmap                     block bitmap
    * 10 0 to 7   fe           11111110            fa           11111010
      11 8 to f   00           00000000            00           00000000
    block 2       inodes                           inodes
      20 inode 0  02 03 04 00  dir links=3 [4]     02 03 04 00  dir links=3 [4]
    * 24 inode 1  01 01 05 00  file links=1 [5]    01 01 00 00  file links=1 []
      28 inode 2  02 02 06 00  dir links=2 [6]     02 02 06 00  dir links=2 [6]
      2c inode 3  00 00 00 00  -                   00 00 00 00  -
    block 3       inodes                           inodes
      30 inode 4  00 00 00 00  -                   00 00 00 00  -
      34 inode 5  00 00 00 00  -                   00 00 00 00  -
      38 inode 6  00 00 00 00  -                   00 00 00 00  -
      3c inode 7  00 00 00 00  -                   00 00 00 00  -
    block 4       directory, inode 0               directory, inode 0
      40          2e 00        . -> inode 0        2e 00        . -> inode 0
      42          3a 00        .. -> inode 0       3a 00        .. -> inode 0
    * 44          61 01        a -> inode 1        00 00        -
      46          62 02        b -> inode 2        62 02        b -> inode 2
    block 5       file, inode 1                    no owner
    * 50          58 00        data X              00 00        -
    block 6       directory, inode 2               directory, inode 2
      60          2e 02        . -> inode 2        2e 02        . -> inode 2
      62          3a 00        .. -> inode 0       3a 00        .. -> inode 0
    * 64          00 00        -                   63 01        c -> inode 1
    """
}

// Reads a drawing of one column as a student would, taking any byte that isn't there to be zero.
fn read_back(drawing: Str) -> Image {
  var bytes: Image = [0; 256]
  for row in drawing.lines()[1..] {
    if row.starts_with("block") { continue }
    address = row[2..4].parse_digits(16) else panic("a row starts with its address")
    for offset, word in row[14..25].words().list() {
      bytes[Int(address) + offset] = u8(word.parse_digits(16) else panic("a byte is in hex"))
    }
  }

  bytes
}

test "every byte can be read from the drawing" (seed: u64, written: u8) {
  var rng = random.new(seed), bytes: Image = [0; 256]
  for _ in 0..written { bytes[rng.below(256)] = u8(rng.below(256)) }
  expect read_back(draw([Column { title: "", bytes }])) == bytes
}

test "any bytes are drawn as the plain way draws them" (seed: u64, written: u8) {
  sound = made_by("create /a; append /a X; append /a Y; mkdir /b").bytes
  var rng = random.new(seed), bytes = copy sound
  for _ in 0..written {
    bytes[rng.below(256)] = u8(rng.below(if rng.chance(0.5) { 3 } else { 256 }))
  }

  columns = [Column { title: "YOURS", bytes }, Column { title: "AFTER", bytes: sound }]
  expect draw(columns) == plain_view.draw(columns)
}
