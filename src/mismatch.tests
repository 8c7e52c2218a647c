import ./samples { calls_in, made_by }

fn explanation(actual: Image, expected: Image) -> List<Text> {
  at = first_mismatch(actual, expected) else return []
  describe(actual, expected, at).lines().map(line => copy line)
}

test "a mismatch is explained with the rule behind it" {
  expect explanation(made_by("create /a").bytes, made_by("create /a; link /a /b").bytes) == [
    "The first mismatch is at 25, in block 2: inode 1's link count.",
    "You have 01 (1 link), and it should be 02 (2 links).",
    "A link count is how many entries name the inode, counting . and .. too.",
  ]
}

test "each kind of byte is named, along with what it holds" {
  (at, byte, title, have, want) = each(
    (0x00, 0xf0, "the bit for inode 3", "f0 (in use)", "e0 (free)"),
    (0x10, 0xf0, "the bit for block 4", "f0 (free)", "fe (in use)"),
    (0x11, 0x20, "the bit for block a", "20 (in use)", "00 (free)"),
    (0x12, 0x01, "a byte that isn't in use", "01 (?)", "00 (nothing)"),
    (0x24, 0x02, "inode 1's kind", "02 (dir)", "01 (file)"),
    (0x26, 0x00, "inode 1's first block", "00 (no block)", "05 (block 5)"),
    (0x3f, 0x0b, "inode 7's second block", "0b (block b)", "00 (no block)"),
    (0x44, 0x00, "the name in slot 2", "00 (a free slot)", "61 (a)"),
    (0x50, 0x59, "a file's data", "59 (Y)", "58 (X)"),
    (0x51, 0x58, "a byte that isn't in use", "58 (X)", "00 (nothing)"),
    (0x63, 0x02, "the inode in slot 1", "02 (inode 2)", "00 (inode 0)"),
    (0x70, 0x2e, "a byte that isn't in use", "2e (?)", "00 (nothing)"),
  )

  expected = made_by("create /a; append /a X; mkdir /b").bytes
  var actual = copy expected
  actual[at] = u8(byte)
  expect explanation(actual, expected)[..2] == [
    "The first mismatch is at {at.hex(2)}, in block {(at / 16).hex(1)}: {title}.",
    "You have {have}, and it should be {want}.",
  ]
}

test "a slot whose name was cleared, but not its inode, is said to be free" {
  expected = made_by("create /a; unlink /a").bytes
  var actual = copy expected
  actual[0x45] = 1
  expect explanation(actual, expected) == [
    "The first mismatch is at 45, in block 4: the inode in slot 2.",
    "You have 01 (inode 1), and it should be 00 (a free slot).",
    "A slot with no name has no inode either. Removing a name zeroes both bytes.",
  ]
}

test "any wrong byte can be explained" (at: Address, byte: u8) {
  expected = made_by("create /a; append /a X; mkdir /b").bytes
  var actual = copy expected
  actual[at] = byte
  expect explanation(actual, expected).size == if byte == expected[at] { 0 } else { 3 }
}

test "the wrong blocks are listed" {
  one = made_by("create /a").bytes
  expect wrong_blocks(one, made_by("create /b").bytes) == "Block 4 isn't right yet."
  expect wrong_blocks(one, made_by("").bytes) == "Blocks 0, 2 and 4 aren't right yet."
}

test "a byte is traced to the last call that changed it" {
  made = calls_in("create /a; link /a /b; append /a X")
  actual = calls.run_all(Volume.new(), made).bytes
  expect last_change(Volume.new(), made, actual, made_by("create /a").bytes, 0x25) == 1
  expect last_change(Volume.new(), made, actual, made_by("mkdir /a").bytes, 0x21) is none
}
