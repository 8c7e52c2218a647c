// Finds the first byte that a student has wrong, and explains it in the file system's terms.
import ./bits
import ./calls { Call }
import ./formatting
import ./layout {
  Address, Image, block_at, block_bitmap, block_count, block_of, block_size, directory_kind,
  entry_size, inode_bitmap, inode_size, kind_at, volume_size,
}
import ./view
import ./volume { Volume }

pub fn first_mismatch(actual: Image, expected: Image) -> Address? {
  claim (result is none) == (actual == expected)
  claim if result is some(at) { actual[at] != expected[at] }
  claim if result is some(at) {
    every earlier in 0..at { actual[earlier] == expected[earlier] }
  }

  for at in 0..volume_size {
    if actual[at] != expected[at] { return at }
  }

  none
}

// Returns a sentence that lists the blocks with a mismatch, of which there has to be one.
pub fn wrong_blocks(actual: Image, expected: Image) -> Text {
  var wrong: u16 = 0
  for block in 0..block_count {
    (start, end) = (block_at(block), block_at(block) + block_size)
    wrong |= u16(actual[start..end] != expected[start..end]) << block
  }

  count = wrong.count_ones()
  if count == 0 { panic("the volumes differ") }
  var sentence = formatting.new_line(), left = count
  sentence.add(if count == 1 { "Block " } else { "Blocks " })
  bits.each_item(wrong, block => {
    formatting.add_hex(edit sentence, u8(block), 1)
    left -= 1
    if left > 0 {
      sentence.add(if left == 1 { " and " } else { ", " })
    }
  })

  sentence.add(if count == 1 { " isn't right yet." } else { " aren't right yet." })
  sentence
}

// Returns the position of the last of these legal calls that changed the field that `describe`
// names. In a bitmap that's one bit, whose neighbors other calls may have changed since.
pub fn last_change(
  before: Volume,
  made: [Call],
  actual: Image,
  expected: Image,
  at: Address,
) -> Size? {
  mask = field_at(actual, expected, at).mask()
  var current = copy before, found: Size? = none
  for position, call in made {
    next = call.run(current) catch _ { panic("the calls are legal") }
    if (next.bytes[at] ^ current.bytes[at]) & mask != 0 { found = position }
    current = next
  }

  found
}

// Says what a byte that differs is for, what it holds and should hold, and the rule behind it.
pub fn describe(actual: Image, expected: Image, at: Address) -> Text {
  require actual[at] != expected[at]
  proved require first_mismatch(actual, expected) == at

  field = field_at(actual, expected, at)
  (have, want) = (actual[at], expected[at])
  """
    The first mismatch is at {at.hex(2)}, in block {block_of(at).hex(1)}: {field.title()}.
    You have {have.hex(2)} ({field.value(have)}), and it should be {want.hex(2)} ({field.value(want)}).
    {field.rule()}
    """
}

// A byte of a bitmap has eight fields, and this is the first of them that's wrong.
type Field =
  | inode_bit(Size)
  | block_bit(Size)
  | kind(Size)
  | links(Size)
  | pointer(inode: Size, index: Size)
  | entry_name(slot: Size)
  | entry_inode(slot: Size)
  | free_entry_inode(slot: Size)
  | letter
  | unused

fn field_at(actual: Image, expected: Image, at: Address) -> Field {
  bit = (actual[at] ^ expected[at]).leading_zeros()
  if at == inode_bitmap { return :inode_bit(bit) }
  if block_bitmap <= at < block_bitmap + block_count / 8 {
    return :block_bit(8 * (at - block_bitmap) + bit)
  }

  if layout.inode_at(at) is some(inode) {
    return match at % inode_size {
      0 => :kind(inode)
      1 => :links(inode)
      else => :pointer(inode, at % inode_size - 2)
    }
  }

  // The inodes come before any data, so by now both volumes agree on who owns the block.
  if block_of(at) < layout.first_data_block { return :unused }
  owner = layout.owner(expected, block_of(at)) else return :unused
  offset = at % block_size
  if expected[kind_at(owner)] != directory_kind {
    return if offset == 0 { :letter } else { :unused }
  }

  slot = offset / entry_size
  if offset % entry_size == 0 { return :entry_name(slot) }
  if expected[at - 1] == 0 { :free_entry_inode(slot) } else { :entry_inode(slot) }
}

// Returns which bits of its byte a field has.
fn Field.mask(self) -> u8 {
  if self is :inode_bit(item) | :block_bit(item) { layout.bit_of(item) } else { 0xff }
}

fn Field.title(self) -> Text {
  match self {
    :inode_bit(inode) => "the bit for inode {inode}"
    :block_bit(block) => "the bit for block {block.hex(1)}"
    :kind(inode) => "inode {inode}'s kind"
    :links(inode) => "inode {inode}'s link count"
    :pointer(inode, index) => "inode {inode}'s {if index == 0 { "first" } else { "second" }} block"
    :entry_name(slot) => "the name in slot {slot}"
    :entry_inode(slot) | :free_entry_inode(slot) => "the inode in slot {slot}"
    :letter => "a file's data"
    :unused => "a byte that isn't in use"
  }
}

fn Field.value(self, byte: u8) -> Text {
  match self {
    :inode_bit(_) | :block_bit(_) => if byte & @mask() == 0 { "free" } else { "in use" }
    :kind(_) => view.kind_text(byte)
    :links(_) => Int(byte).with_noun("link")
    :pointer(_, _) => if byte == 0 { "no block" } else { "block {Int(byte).hex(1)}" }
    :entry_name(_) => if byte == 0 { "a free slot" } else { view.name_text(byte) }
    :entry_inode(_) => "inode {byte}"
    :free_entry_inode(_) => if byte == 0 { "a free slot" } else { "inode {byte}" }
    :letter | :unused => {
      if byte == 0 { "nothing" } else if byte.is_letter() { "{Char(byte)}" } else { "?" }
    }
  }
}

fn Field.rule(self) -> Str {
  match self {
    :inode_bit(_) => "create and mkdir take the lowest free inode. Losing its last name frees it."
    :block_bit(_) => "mkdir and append take the lowest free block. truncate or removal frees it."
    :kind(_) => "create makes a file (01), mkdir a directory (02), and a free inode is 00."
    :links(_) => "A link count is how many entries name the inode, counting . and .. too."
    :pointer(_, _) =>
      "An inode lists its blocks in order. Each was the lowest free when it was taken."
    :entry_name(_) => "After . and .., a new name takes the lowest free slot, even in a rename."
    :entry_inode(0) => "The entry . holds the directory's own inode."
    :entry_inode(1) => "The entry .. holds the parent's inode, and changes if the directory moves."
    :entry_inode(_) =>
      "create and mkdir give a name a new inode. link and rename reuse the old one."
    :free_entry_inode(_) =>
      "A slot with no name has no inode either. Removing a name zeroes both bytes."
    :letter => "append puts its letter in the first byte of the new block."
    :unused => "Whatever isn't in use is zero, and whatever is freed is zeroed."
  }
}
