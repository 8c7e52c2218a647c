// A set with two puzzles of each game, the volumes that they show, and its key.
import server/scenarios { write_file }
import ./main { with_tool }

// Runs a scene on a machine that has the set in four.txt.
pub fn with_four_puzzles(scene: fn()) {
  with_tool(() => {
    write_file("four.txt", set)
    scene()
  })
}

const set = """
  # Two puzzles of each game
  explain --seed 3 --calls 1

  explain mkdir /a; mkdir /b; mkdir /a/c => rename /a/c /b/c
  predict create /f; append /f X => link /f /g; unlink /f
  predict => create /a; create /b; unlink /a; create /c

  """

pub const first_drawing = """
                BEFORE                           AFTER
  block 0       inode bitmap                     inode bitmap
    00 0 to 7   e0           11100000            e0           11100000
  block 1       block bitmap                     block bitmap
  * 10 0 to 7   fc           11111100            fe           11111110
    11 8 to f   00           00000000            00           00000000
  block 2       inodes                           inodes
    20 inode 0  02 02 04 00  dir links=2 [4]     02 02 04 00  dir links=2 [4]
  * 24 inode 1  01 01 05 00  file links=1 [5]    01 01 05 06  file links=1 [5 6]
    28 inode 2  01 01 00 00  file links=1 []     01 01 00 00  file links=1 []
    2c inode 3  00 00 00 00  -                   00 00 00 00  -
  block 3       inodes                           inodes
    30 inode 4  00 00 00 00  -                   00 00 00 00  -
    34 inode 5  00 00 00 00  -                   00 00 00 00  -
    38 inode 6  00 00 00 00  -                   00 00 00 00  -
    3c inode 7  00 00 00 00  -                   00 00 00 00  -
  block 4       directory, inode 0               directory, inode 0
    40          2e 00        . -> inode 0        2e 00        . -> inode 0
    42          3a 00        .. -> inode 0       3a 00        .. -> inode 0
    44          00 00        -                   00 00        -
    46          68 02        h -> inode 2        68 02        h -> inode 2
    48          75 01        u -> inode 1        75 01        u -> inode 1
  block 5       file, inode 1                    file, inode 1
    50          4f 00        data O              4f 00        data O
  block 6       no owner                         file, inode 1
  * 60          00 00        -                   4e 00        data N
  """

pub const second_drawing = """
                BEFORE                           AFTER
  block 0       inode bitmap                     inode bitmap
    00 0 to 7   f0           11110000            f0           11110000
  block 1       block bitmap                     block bitmap
    10 0 to 7   ff           11111111            ff           11111111
    11 8 to f   00           00000000            00           00000000
  block 2       inodes                           inodes
    20 inode 0  02 04 04 00  dir links=4 [4]     02 04 04 00  dir links=4 [4]
  * 24 inode 1  02 03 05 00  dir links=3 [5]     02 02 05 00  dir links=2 [5]
  * 28 inode 2  02 02 06 00  dir links=2 [6]     02 03 06 00  dir links=3 [6]
    2c inode 3  02 02 07 00  dir links=2 [7]     02 02 07 00  dir links=2 [7]
  block 3       inodes                           inodes
    30 inode 4  00 00 00 00  -                   00 00 00 00  -
    34 inode 5  00 00 00 00  -                   00 00 00 00  -
    38 inode 6  00 00 00 00  -                   00 00 00 00  -
    3c inode 7  00 00 00 00  -                   00 00 00 00  -
  block 4       directory, inode 0               directory, inode 0
    40          2e 00        . -> inode 0        2e 00        . -> inode 0
    42          3a 00        .. -> inode 0       3a 00        .. -> inode 0
    44          61 01        a -> inode 1        61 01        a -> inode 1
    46          62 02        b -> inode 2        62 02        b -> inode 2
  block 5       directory, inode 1               directory, inode 1
    50          2e 01        . -> inode 1        2e 01        . -> inode 1
    52          3a 00        .. -> inode 0       3a 00        .. -> inode 0
  * 54          63 03        c -> inode 3        00 00        -
  block 6       directory, inode 2               directory, inode 2
    60          2e 02        . -> inode 2        2e 02        . -> inode 2
    62          3a 00        .. -> inode 0       3a 00        .. -> inode 0
  * 64          00 00        -                   63 03        c -> inode 3
  block 7       directory, inode 3               directory, inode 3
    70          2e 03        . -> inode 3        2e 03        . -> inode 3
  * 72          3a 01        .. -> inode 1       3a 02        .. -> inode 2
  """

pub const third_drawing = """
                BEFORE
  block 0       inode bitmap
    00 0 to 7   c0           11000000
  block 1       block bitmap
    10 0 to 7   fc           11111100
    11 8 to f   00           00000000
  block 2       inodes
    20 inode 0  02 02 04 00  dir links=2 [4]
    24 inode 1  01 01 05 00  file links=1 [5]
    28 inode 2  00 00 00 00  -
    2c inode 3  00 00 00 00  -
  block 3       inodes
    30 inode 4  00 00 00 00  -
    34 inode 5  00 00 00 00  -
    38 inode 6  00 00 00 00  -
    3c inode 7  00 00 00 00  -
  block 4       directory, inode 0
    40          2e 00        . -> inode 0
    42          3a 00        .. -> inode 0
    44          66 01        f -> inode 1
  block 5       file, inode 1
    50          58 00        data X
  """

pub const fourth_drawing = """
                BEFORE
  block 0       inode bitmap
    00 0 to 7   80           10000000
  block 1       block bitmap
    10 0 to 7   f8           11111000
    11 8 to f   00           00000000
  block 2       inodes
    20 inode 0  02 02 04 00  dir links=2 [4]
    24 inode 1  00 00 00 00  -
    28 inode 2  00 00 00 00  -
    2c inode 3  00 00 00 00  -
  block 3       inodes
    30 inode 4  00 00 00 00  -
    34 inode 5  00 00 00 00  -
    38 inode 6  00 00 00 00  -
    3c inode 7  00 00 00 00  -
  block 4       directory, inode 0
    40          2e 00        . -> inode 0
    42          3a 00        .. -> inode 0
  """

pub const key = """
  1: append /u N
  2: rename /a/c /b/c
  3: 44 00 00; 46 67 01
  4: 00 e0; 24 01 01 00 00; 28 01 01 00 00; 44 63 01; 46 62 02

  """
