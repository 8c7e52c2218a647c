// Where everything is on the volume, which has 16 blocks of 16 bytes. In hex, the first digit of an
// address is its block, and the second is its offset in that block.
//
//   block 0        the inode bitmap, with inode 0 in the top bit of the first byte
//   block 1        the block bitmap, in the same order
//   blocks 2, 3    eight inodes, each with a kind, a link count and two block numbers
//   blocks 4 to f  data: a directory's eight entries of name and inode, or a file's letter
//
// Whatever isn't in use is zero.

pub const block_size = 16
pub const block_count = 16
pub const volume_size = block_size * block_count
pub const first_data_block = 4

pub const inode_bitmap = 0x00
pub const block_bitmap = 0x10
pub const inode_table = 0x20

pub const inode_count = 8
pub const inode_size = 4
pub const blocks_per_file = 2
pub const root = 0

pub const entry_size = 2
pub const slot_count = block_size / entry_size

// A directory's first two slots name itself and its parent. A name is one byte, so ".." is stored
// as a colon, which also has two dots.
pub const dot = u8('.')
pub const dot_dot = u8(':')
pub const first_name_slot = 2

// Any bytes at all, such as a student's prediction. They needn't be a sound file system.
pub type Image = [u8; volume_size]

pub type Address = Int where 0 <= it < volume_size
pub type Block = Int where 0 <= it < block_count
pub type Inode = Int where 0 <= it < inode_count
pub type Slot = Int where 0 <= it < slot_count
pub type BlockIndex = Int where 0 <= it < blocks_per_file

// A slot of a directory, numbered as 8 times the directory's inode plus the slot.
pub const place_count = inode_count * slot_count
pub type Place = Int where 0 <= it < place_count

pub type Name = u8 where 'a' <= it <= 'z'
pub type Letter = u8 where 'A' <= it <= 'Z'

// The values of an inode's first byte.
pub const free_kind = u8(0)
pub const file_kind = u8(1)
pub const directory_kind = u8(2)

pub fn block_at(block: Block) -> Address { block * block_size }
pub fn block_of(address: Address) -> Block { address / block_size }

pub fn kind_at(inode: Inode) -> Address { inode_table + inode * inode_size }
pub fn links_at(inode: Inode) -> Address { kind_at(inode) + 1 }
pub fn pointer_at(inode: Inode, index: BlockIndex) -> Address { kind_at(inode) + 2 + index }

// Returns the inode that a byte is part of, if it's in the inode table.
pub fn inode_at(address: Address) -> Inode? {
  Inode.of((address - inode_table).floor_div(inode_size))
}

// Returns the first inode that points to a data block.
pub fn owner(bytes: Image, block: Block) -> Inode? {
  for inode in 0..inode_count {
    for index in 0..blocks_per_file {
      if bytes[pointer_at(inode, index)] == block { return inode }
    }
  }

  none
}

// Returns the address of an entry's name, which is followed by its inode.
pub fn entry_at(block: Block, slot: Slot) -> Address { block_at(block) + slot * entry_size }

// Returns the mask for an item in its byte of a bitmap.
pub fn bit_of(item: Size) -> u8 { u8(0x80) >> (item % 8) }

// Returns the lowest item that's free in a bitmap of 16, whose top bit is item 0.
pub fn first_free(bitmap: u16) -> Int? {
  claim (result is none) == (bitmap == 0xffff)
  claim if result is some(item) { 0 <= item < 16 and not is_set(bitmap, item) }
  claim if result is some(item) {
    every lower in 0..item { is_set(bitmap, lower) }
  }

  if bitmap == 0xffff { none } else { (~bitmap).leading_zeros() }
}

spec fn is_set(bitmap: u16, item: Int) -> Bool {
  0 <= item < 16 and (bitmap >> (15 - item)) & 1 == 1
}

expect first_free(0) == 0
expect first_free(0b1101_1000_0000_0000) == 2
expect first_free(0xfffe) == 15
expect first_free(0xffff) is none
