// The file system's raw structures, and the operations that change them. An operation names inodes
// and entries directly, as a kernel's do once it has looked up a path.
import ./bits
import ./layout {
  Address, Block, BlockIndex, Image, Inode, Letter, Name, bit_of, block_at, block_bitmap, block_of,
  blocks_per_file, directory_kind, dot, dot_dot, entry_at, file_kind, first_data_block,
  first_name_slot, inode_bitmap, inode_count, inode_size, kind_at, links_at, pointer_at, root,
  slot_count,
}

// Only this module writes to a Volume, so one is always a sound file system.
pub type Volume { pub readonly bytes: Image }

// An entry that's yet to be made.
pub data NewEntry { directory: Inode, name: Name }

// An Address here is that of an entry that's in use.
pub type Operation =
  | create(NewEntry)
  | mkdir(NewEntry)
  | append(Inode, Letter)
  | truncate(Inode)
  | link(Inode, NewEntry)
  | unlink(Address)
  | rmdir(Address)
  | rename(Address, NewEntry)

pub table Refusal | reason: Str {
  exists          | "the new name is already taken"
  is_directory    | "that's a directory, and this call needs a file"
  not_directory   | "that's a file, and this call needs a directory"
  not_empty       | "the directory isn't empty"
  inside_itself   | "a directory can't be moved inside itself"
  directory_full  | "the directory has no free slot for the new name"
  file_full       | "the file already has its two blocks"
  no_free_inode   | "there's no free inode"
  no_free_block   | "there's no free block"
}

// Returns a volume with nothing on it but an empty root directory.
pub fn Volume.new() -> Volume {
  var volume = Volume { bytes: [0; layout.volume_size] }
  for block in 0..first_data_block { volume.mark_used(block_bitmap, block) }
  volume.make_directory(root, first_data_block, parent: root)
  volume
}

pub fn Volume.kind(self, inode: Inode) -> u8 { @bytes[kind_at(inode)] }
pub fn Volume.is_file(self, inode: Inode) -> Bool { @kind(inode) == file_kind }
pub fn Volume.is_directory(self, inode: Inode) -> Bool { @kind(inode) == directory_kind }

// Returns a set of bits, with inode 0 in the lowest.
pub fn Volume.inodes_of_kind(self, kind: u8) -> u8 { bits.set_of(inode => @kind(inode) == kind) }

// Returns 0 if the inode has no such block. A directory has exactly one.
pub fn Volume.block(self, inode: Inode, index: BlockIndex = 0) -> Block {
  @bytes[pointer_at(inode, index)]
}

pub fn Volume.inode_in(self, entry: Address) -> Inode { @bytes[entry + 1] }

// Returns the directory that an entry is in, which the first entry in its block names.
pub fn Volume.directory_of(self, entry: Address) -> Inode {
  @inode_in(entry_at(block_of(entry), 0))
}

pub fn Volume.parent(self, directory: Inode) -> Inode { @inode_in(entry_at(@block(directory), 1)) }

pub fn Volume.find_entry(self, directory: Inode, name: u8) -> Address? {
  block = @block(directory)
  for slot in first_name_slot..slot_count {
    if @bytes[entry_at(block, slot)] == name { return entry_at(block, slot) }
  }

  none
}

// Visits every entry that's in use, apart from . and ..
pub inline fn Volume.each_entry(self, visit: fn(Address)) {
  bits.each_item(@inodes_of_kind(directory_kind), directory => {
    block = @block(directory)
    used = bits.set_of(slot => slot >= first_name_slot and @bytes[entry_at(block, slot)] != 0)
    bits.each_item(used, slot => visit(entry_at(block, slot)))
  })
}

pub fn Volume.first_free_entry(self, directory: Inode) -> Address? { @find_entry(directory, 0) }

pub fn Volume.first_free_block(self) -> Block? { layout.first_free(@bytes.load_be16(block_bitmap)) }

fn Volume.first_free_inode(self) -> Inode? {
  Inode.of(try layout.first_free(@bytes.load_be16(inode_bitmap)))
}

pub fn Volume.removal_of(self, entry: Address) -> Operation {
  if @is_file(@inode_in(entry)) { :unlink(entry) } else { :rmdir(entry) }
}

// Each operation makes all of its checks before its first write.
pub fn Volume.apply(edit self, operation: Operation) {
  claim if fails { @bytes == old @bytes }

  match operation {
    :create(new) => @create(new)
    :mkdir(new) => @mkdir(new)
    :append(file, letter) => @append(file, letter)
    :truncate(file) => @truncate(file)
    :link(file, new) => @link(file, new)
    :unlink(entry) => @unlink(entry)
    :rmdir(entry) => @rmdir(entry)
    :rename(entry, new) => @rename(entry, new)
  }
}

fn Volume.create(edit self, new: NewEntry) {
  entry = @place_for(new)
  file = @first_free_inode() else fail Refusal.no_free_inode
  @mark_used(inode_bitmap, file)
  @bytes[kind_at(file)] = file_kind
  @add_entry(entry, new.name, file)
}

fn Volume.mkdir(edit self, new: NewEntry) {
  entry = @place_for(new)
  directory = @first_free_inode() else fail Refusal.no_free_inode
  block = @first_free_block() else fail Refusal.no_free_block
  @make_directory(directory, block, parent: new.directory)
  @add_entry(entry, new.name, directory)
}

fn Volume.append(edit self, file: Inode, letter: Letter) {
  if @is_directory(file) { fail Refusal.is_directory }
  if @block(file, blocks_per_file - 1) != 0 { fail Refusal.file_full }
  block = @first_free_block() else fail Refusal.no_free_block
  @add_block(file, block)
  @bytes[block_at(block)] = letter
}

fn Volume.truncate(edit self, file: Inode) {
  if @is_directory(file) { fail Refusal.is_directory }
  @free_blocks(file)
}

fn Volume.link(edit self, file: Inode, new: NewEntry) {
  if @is_directory(file) { fail Refusal.is_directory }
  entry = @place_for(new)
  @add_entry(entry, new.name, file)
}

fn Volume.unlink(edit self, entry: Address) {
  file = @inode_in(entry)
  if @is_directory(file) { fail Refusal.is_directory }
  @remove_entry(entry)
  if @bytes[links_at(file)] == 0 { @free_inode(file) }
}

fn Volume.rmdir(edit self, entry: Address) {
  directory = @inode_in(entry)
  if not @is_directory(directory) { fail Refusal.not_directory }
  block = @block(directory)
  for slot in first_name_slot..slot_count {
    if @bytes[entry_at(block, slot)] != 0 { fail Refusal.not_empty }
  }

  @remove_entry(entry)
  @remove_entry(entry_at(block, 1))
  @free_inode(directory)
}

// The new entry is added before the old one is removed, so it never reuses that slot.
fn Volume.rename(edit self, entry: Address, new: NewEntry) {
  inode = @inode_in(entry)
  new_entry = @place_for(new)
  if @is_directory(inode) {
    if @is_within(new.directory, inode) { fail Refusal.inside_itself }
    parent_entry = entry_at(@block(inode), 1)
    @remove_entry(parent_entry)
    @add_entry(parent_entry, dot_dot, new.directory)
  }

  @add_entry(new_entry, new.name, inode)
  @remove_entry(entry)
}

fn Volume.is_within(self, directory: Inode, ancestor: Inode) -> Bool {
  var at = directory
  while at != ancestor and at != root { at = @parent(at) }
  at == ancestor
}

fn Volume.place_for(self, new: NewEntry) -> Address {
  if @find_entry(new.directory, new.name) is not none { fail Refusal.exists }
  @first_free_entry(new.directory) else fail Refusal.directory_full
}

fn Volume.make_directory(edit self, directory: Inode, block: Block, parent: Inode) {
  @mark_used(inode_bitmap, directory)
  @bytes[kind_at(directory)] = directory_kind
  @add_block(directory, block)
  @add_entry(entry_at(block, 0), dot, directory)
  @add_entry(entry_at(block, 1), dot_dot, parent)
}

fn Volume.add_entry(edit self, entry: Address, name: u8, inode: Inode) {
  @bytes[entry] = name
  @bytes[entry + 1] = u8(inode)
  @bytes[links_at(inode)] += 1
}

fn Volume.remove_entry(edit self, entry: Address) {
  @bytes[links_at(@inode_in(entry))] -= 1
  @erase(entry, layout.entry_size)
}

fn Volume.add_block(edit self, inode: Inode, block: Block) {
  @mark_used(block_bitmap, block)
  index = if @block(inode) == 0 { 0 } else { 1 }
  @bytes[pointer_at(inode, index)] = u8(block)
}

fn Volume.free_blocks(edit self, inode: Inode) {
  for index in 0..blocks_per_file {
    block = @block(inode, index)
    if block == 0 { break }
    @mark_free(block_bitmap, block)
    @erase(block_at(block), layout.block_size)
    @bytes[pointer_at(inode, index)] = 0
  }
}

fn Volume.free_inode(edit self, inode: Inode) {
  @free_blocks(inode)
  @mark_free(inode_bitmap, inode)
  @erase(kind_at(inode), inode_size)
}

fn Volume.mark_used(edit self, bitmap: Address, item: Size) {
  @bytes[bitmap + item / 8] |= bit_of(item)
}

fn Volume.mark_free(edit self, bitmap: Address, item: Size) {
  @bytes[bitmap + item / 8] &= ~bit_of(item)
}

fn Volume.erase(edit self, start: Address, size: Size) { @bytes[start..start + size].fill(0) }
