// The file system's raw structures, and the operations that change them. An operation names inodes
// and entries directly, as a kernel's do once it has looked up a path.
import ./bits
import ./contents { Contents, Entry }
import ./layout {
  Address, Block, BlockIndex, Image, Inode, Letter, Name, Place, block_bitmap, block_of, block_size,
  blocks_per_file, directory_kind, dot, dot_dot, entry_at, entry_size, file_kind, first_data_block,
  first_name_slot, free_kind, inode_bitmap, inode_count, kind_at, links_at, pointer_at, root,
  slot_count,
}
import ./storage {
  add_block, add_entry, add_inode, byte_at, contents_of, first_free, is_in_step, remove_blocks,
  remove_entry, remove_inode,
}

pub type Volume { pub readonly bytes: Image }
  // A volume is always a sound file system.
  claim contents_of(@bytes).is_sound() and is_in_step(@bytes)

pub inline spec fn Volume.contents(self) -> Contents { contents_of(@bytes) }

pub inline spec fn Volume.place_at(self, entry: Int) -> Place? {
  storage.place_at(@contents(), entry)
}

// So a claim about what a volume holds is one about every byte of it.
pub proof fn contents_decide_the_bytes(one: Volume, other: Volume) {
  require one.contents() == other.contents()
  claim one.bytes == other.bytes

  storage.contents_decide_the_bytes(one.bytes, other.bytes)
}

// An entry that's yet to be made.
pub data NewEntry { directory: Inode, name: Name }

// An Address here is that of an entry that's in use.
pub type Operation =
  | create(NewEntry)
  | mkdir(NewEntry)
  | append(Inode, Letter)
  | truncate(Inode)
  | link(Inode, NewEntry)
  | unlink(Address)
  | rmdir(Address)
  | rename(Address, NewEntry)

pub table Refusal | reason: Str {
  exists          | "the new name is already taken"
  is_directory    | "that's a directory, and this call needs a file"
  not_directory   | "that's a file, and this call needs a directory"
  not_empty       | "the directory isn't empty"
  inside_itself   | "a directory can't be moved inside itself"
  directory_full  | "the directory has no free slot for the new name"
  file_full       | "the file already has its two blocks"
  no_free_inode   | "there's no free inode"
  no_free_block   | "there's no free block"
}

// Returns a volume with nothing on it but an empty root directory.
pub fn Volume.new() -> Volume {
  var bytes = storage.blank()
  make_directory(edit bytes, root, first_data_block, parent: root)
  Volume { bytes }
}

pub fn Volume.kind(self, inode: Inode) -> u8 { @bytes[kind_at(inode)] }
pub fn Volume.is_file(self, inode: Inode) -> Bool { @kind(inode) == file_kind }
pub fn Volume.is_directory(self, inode: Inode) -> Bool { @kind(inode) == directory_kind }

// Returns a set of bits, with inode 0 in the lowest.
pub fn Volume.inodes_of_kind(self, kind: u8) -> u8 { bits.set_of(inode => @kind(inode) == kind) }

// Returns 0 if the inode has no such block. A directory has exactly one.
pub fn Volume.block(self, inode: Inode, index: BlockIndex = 0) -> Block {
  @bytes[pointer_at(inode, index)]
}

pub fn Volume.inode_in(self, entry: Address) -> Inode { @bytes[entry + 1] }

// Returns the directory that an entry is in, which the first entry in its block names.
pub fn Volume.directory_of_entry(self, entry: Address) -> Inode {
  @inode_in(entry_at(block_of(entry), 0))
}

pub fn Volume.parent(self, directory: Inode) -> Inode {
  claim if @is_directory(directory) {
    result == @contents().parent(directory) and @is_directory(result)
  }

  proof if @is_directory(directory) { slot_is_stored(self, directory, 1) }
  @inode_in(entry_at(@block(directory), 1))
}

// Says where to find a directory's entry.
pub proof fn slot_is_stored(volume: Volume, directory: Inode, slot: layout.Slot) {
  spec place = directory * slot_count + slot
  spec at = entry_at(volume.block(directory), slot)

  require volume.is_directory(directory)

  claim volume.place_at(at) == place
  claim volume.contents().entries[place]
    == Entry { name: volume.bytes[at], inode: volume.bytes[at + 1] }
}

pub fn Volume.find_entry(self, directory: Inode, name: u8) -> Address? {
  spec place = @contents().find(directory, name)
  claim if @is_directory(directory) { (result is none) == (place is none) }
  claim if @is_directory(directory) and result is some(entry) { @place_at(entry) == place }

  block = @block(directory)
  for slot in first_name_slot..slot_count {
    invariant if @is_directory(directory) {
      every lower in directory * slot_count + first_name_slot..directory * slot_count + slot {
        @contents().entries[lower].name != name
      }
    }

    proof if @is_directory(directory) { slot_is_stored(self, directory, slot) }
    if @bytes[entry_at(block, slot)] == name { return entry_at(block, slot) }
  }

  none
}

// Returns the address of a place in a directory.
pub inline fn Volume.entry_in(self, place: Place) -> Address {
  claim if @is_directory(place / slot_count) {
    @contents().entries[place] == Entry { name: @bytes[result], inode: byte_at(@bytes, result + 1) }
  }

  entry_at(@block(place / slot_count), place % slot_count)
}

pub inline fn Volume.find_place(self, directory: Inode, name: u8) -> Place? {
  claim if @is_directory(directory) { result == @contents().find(directory, name) }

  directory * slot_count + (try @find_entry(directory, name)) % block_size / entry_size
}

// Visits every entry that's in use, apart from . and ..
pub inline fn Volume.each_entry(self, visit: fn(Address)) {
  bits.each_item(@inodes_of_kind(directory_kind), directory => {
    block = @block(directory)
    used = bits.set_of(slot => slot >= first_name_slot and @bytes[entry_at(block, slot)] != 0)
    bits.each_item(used, slot => visit(entry_at(block, slot)))
  })
}

pub fn Volume.first_free_entry(self, directory: Inode) -> Address? { @find_entry(directory, 0) }

pub fn Volume.first_free_block(self) -> Block? {
  claim result == @contents().free_block()

  first_free(@bytes, block_bitmap)
}

fn Volume.first_free_inode(self) -> Inode? {
  claim result == @contents().free_inode()

  Inode.of(try first_free(@bytes, inode_bitmap))
}

pub fn Volume.removal_of(self, entry: Address) -> Operation {
  if @is_file(@inode_in(entry)) { :unlink(entry) } else { :rmdir(entry) }
}

// Whether an operation's inodes and entries are in use, as they are once a path has been looked up.
pub fn Volume.has_operands(self, operation: Operation) -> Bool {
  match operation {
    :create(new) | :mkdir(new) => @is_directory(new.directory)
    :append(inode, _) | :truncate(inode) => @kind(inode) != free_kind
    :link(inode, new) => @kind(inode) != free_kind and @is_directory(new.directory)
    :unlink(entry) | :rmdir(entry) => @has_entry(entry)
    :rename(entry, new) => @has_entry(entry) and @is_directory(new.directory)
  }
}

pub fn Volume.has_entry(self, entry: Address) -> Bool {
  claim result == (@place_at(entry) is some(place) and @contents().is_named(place))

  proof if @place_at(entry) is some(place) { slot_is_stored(self, place / slot_count, 0) }

  directory = Inode.of(@bytes[entry_at(block_of(entry), 0) + 1]) else return false
  slot = entry % block_size / entry_size
  proof if @is_directory(directory) { slot_is_stored(self, directory, slot) }
  @is_directory(directory)
    and entry == entry_at(@block(directory), slot)
    and slot >= first_name_slot
    and @bytes[entry] != 0
}

// What an operation leaves, or none if it isn't legal.
pub spec fn Volume.contents_after(self, operation: Operation) -> Contents? {
  held = @contents()
  match operation {
    :create(new) => held.create(new.directory, new.name)
    :mkdir(new) => held.mkdir(new.directory, new.name)
    :append(file, letter) => held.append(file, letter)
    :truncate(file) => held.truncate(file)
    :link(file, new) => held.link(file, new.directory, new.name)
    :unlink(entry) => held.unlink(try @place_at(entry))
    :rmdir(entry) => held.rmdir(try @place_at(entry))
    :rename(entry, new) => held.rename(try @place_at(entry), new.directory, new.name)
  }
}

spec fn Volume.does(self, before: Volume, is_done: Bool, expected: Contents?) -> Bool {
  if is_done { @contents() == expected } else { expected is none and @bytes == before.bytes }
}

// Each operation makes all of its checks before its first write.
pub fn Volume.apply(edit self, operation: Operation) {
  require @has_operands(operation)
  claim never panics
  claim terminates
  claim if fails { @bytes == old @bytes }
  claim (old self).contents_after(operation) == if succeeds { @contents() } else { none }

  match operation {
    :create(new) => @create(new)
    :mkdir(new) => @mkdir(new)
    :append(file, letter) => @append(file, letter)
    :truncate(file) => @truncate(file)
    :link(file, new) => @link(file, new)
    :unlink(entry) => @unlink(entry)
    :rmdir(entry) => @rmdir(entry)
    :rename(entry, new) => @rename(entry, new)
  }
}

fn Volume.create(edit self, new: NewEntry) {
  proved require @has_operands(:create(new))
  claim @does(old self, succeeds, (old self).contents_after(:create(new)))

  spec before = @contents()
  entry = @place_for(new)
  file = @first_free_inode() else fail Refusal.no_free_inode
  add_inode(edit @bytes, file, file_kind)
  add_entry(edit @bytes, entry, new.name, file)
  proof contents.create_is_sound(before, new.directory, new.name, contents_of(@bytes))
}

fn Volume.mkdir(edit self, new: NewEntry) {
  proved require @has_operands(:mkdir(new))
  claim @does(old self, succeeds, (old self).contents_after(:mkdir(new)))

  spec before = @contents()
  entry = @place_for(new)
  directory = @first_free_inode() else fail Refusal.no_free_inode
  block = @first_free_block() else fail Refusal.no_free_block
  make_directory(edit @bytes, directory, block, parent: new.directory)
  add_entry(edit @bytes, entry, new.name, directory)
  proof contents.mkdir_is_sound(before, new.directory, new.name, contents_of(@bytes))
}

fn Volume.append(edit self, file: Inode, letter: Letter) {
  proved require @has_operands(:append(file, letter))
  claim @does(old self, succeeds, (old self).contents_after(:append(file, letter)))

  spec before = @contents()
  if @is_directory(file) { fail Refusal.is_directory }
  if @block(file, blocks_per_file - 1) != 0 { fail Refusal.file_full }
  block = @first_free_block() else fail Refusal.no_free_block
  add_block(edit @bytes, file, block, letter)
  proof contents.append_is_sound(before, file, letter, contents_of(@bytes))
}

fn Volume.truncate(edit self, file: Inode) {
  proved require @has_operands(:truncate(file))
  claim @does(old self, succeeds, (old self).contents_after(:truncate(file)))

  spec before = @contents()
  if @is_directory(file) { fail Refusal.is_directory }
  remove_blocks(edit @bytes, file)
  proof contents.truncate_is_sound(before, file, contents_of(@bytes))
}

fn Volume.link(edit self, file: Inode, new: NewEntry) {
  proved require @has_operands(:link(file, new))
  claim @does(old self, succeeds, (old self).contents_after(:link(file, new)))

  spec before = @contents()
  if @is_directory(file) { fail Refusal.is_directory }
  entry = @place_for(new)
  add_entry(edit @bytes, entry, new.name, file)
  proof contents.link_is_sound(before, file, new.directory, new.name, contents_of(@bytes))
}

fn Volume.unlink(edit self, entry: Address) {
  proved require @has_operands(:unlink(entry))
  claim @does(old self, succeeds, (old self).contents_after(:unlink(entry)))

  spec before = @contents()
  spec place = @place_at(entry) else never
  file = @inode_in(entry)
  if @is_directory(file) { fail Refusal.is_directory }
  remove_entry(edit @bytes, entry)
  proof contents.file_links_are_names(before, place, contents_of(@bytes))
  if @bytes[links_at(file)] == 0 {
    remove_blocks(edit @bytes, file)
    remove_inode(edit @bytes, file)
  }

  proof contents.unlink_is_sound(before, place, contents_of(@bytes))
}

fn Volume.rmdir(edit self, entry: Address) {
  proved require @has_operands(:rmdir(entry))
  claim @does(old self, succeeds, (old self).contents_after(:rmdir(entry)))

  spec before = @contents()
  spec place = @place_at(entry) else never
  directory = @inode_in(entry)
  if not @is_directory(directory) { fail Refusal.not_directory }
  if not @is_empty(directory) { fail Refusal.not_empty }

  block = @block(directory)
  proof slot_is_stored(self, directory, 0)
  proof slot_is_stored(self, directory, 1)
  remove_entry(edit @bytes, entry)
  remove_entry(edit @bytes, entry_at(block, 1))
  remove_entry(edit @bytes, entry_at(block, 0))
  proof contents.empty_directory_has_no_other_links(before, place, contents_of(@bytes))
  remove_blocks(edit @bytes, directory)
  remove_inode(edit @bytes, directory)
  proof contents.rmdir_is_sound(before, place, contents_of(@bytes))
}

// The new entry is added before the old one is removed, so it never reuses that slot.
fn Volume.rename(edit self, entry: Address, new: NewEntry) {
  proved require @has_operands(:rename(entry, new))
  claim @does(old self, succeeds, (old self).contents_after(:rename(entry, new)))

  spec before = @contents()
  spec place = @place_at(entry) else never
  inode = @inode_in(entry)
  new_entry = @place_for(new)
  if @is_directory(inode) {
    if @is_within(new.directory, inode) { fail Refusal.inside_itself }
    parent_entry = entry_at(@block(inode), 1)
    remove_entry(edit @bytes, parent_entry)
    add_entry(edit @bytes, parent_entry, dot_dot, new.directory)
  }

  add_entry(edit @bytes, new_entry, new.name, inode)
  remove_entry(edit @bytes, entry)
  proof contents.rename_is_sound(before, place, new.directory, new.name, contents_of(@bytes))
}

fn Volume.is_empty(self, directory: Inode) -> Bool {
  spec start = directory * slot_count
  proved require @is_directory(directory)
  claim result == not any inside in start..start + slot_count { @contents().is_named(inside) }

  block = @block(directory)
  for slot in first_name_slot..slot_count {
    proof slot_is_stored(self, directory, slot)
    if @bytes[entry_at(block, slot)] != 0 { return false }
  }

  true
}

fn Volume.is_within(self, directory: Inode, ancestor: Inode) -> Bool {
  proved require @is_directory(directory)
  claim result == @contents().is_within(directory, ancestor)

  var at = directory
  spec var passed: u8 = 0
  while at != ancestor and at != root {
    invariant @is_directory(at) and @contents().is_within(directory, at)
    decreases u8.max_value() - passed
    invariant not has_bit(passed, root)
      and not has_bit(passed, ancestor)
      and (at == directory or has_bit(passed, directory))
    invariant every inode in 0..inode_count {
      if has_bit(passed, inode) {
        @contents().is_directory(inode)
          and (@contents().parent(inode) == at or has_bit(passed, @contents().parent(inode)))
      }
    }

    prove if has_bit(passed, at) { @contents().has_parents(passed) }
    prove not has_bit(passed, at)
    spec passed |= u8(1) << at
    at = @parent(at)
  }

  prove at == ancestor
    or (@contents().has_parents(passed | 1)
      and has_bit(passed | 1, directory)
      and not has_bit(passed | 1, ancestor))
  at == ancestor
}

fn Volume.place_for(self, new: NewEntry) -> Address {
  proved require @is_directory(new.directory)
  claim succeeds == (@contents().place_for(new.directory, new.name) is not none)
  claim if succeeds {
    @place_at(result) == @contents().place_for(new.directory, new.name)
  }

  if @find_entry(new.directory, new.name) is not none { fail Refusal.exists }
  @first_free_entry(new.directory) else fail Refusal.directory_full
}

fn make_directory(edit bytes: Image, directory: Inode, block: Block, parent: Inode) {
  spec was = contents_of(old bytes)
  proved require is_in_step(bytes),
    was.nodes[directory].kind == free_kind,
    not was.uses_block(block)
  claim is_in_step(bytes)
  claim contents_of(bytes) == was.with_directory(directory, block, parent)

  add_inode(edit bytes, directory, directory_kind)
  add_block(edit bytes, directory, block, 0)
  prove storage.is_stored_at(contents_of(bytes), directory * slot_count, entry_at(block, 0))
  add_entry(edit bytes, entry_at(block, 0), dot, directory)
  prove storage.is_stored_at(contents_of(bytes), directory * slot_count + 1, entry_at(block, 1))
  add_entry(edit bytes, entry_at(block, 1), dot_dot, parent)
}
