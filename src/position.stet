// A volume as the search sees it: a few words of bits that say what's in use, and which of that can
// stay as it is until the goal is reached.
//
// It has no names or letters, since neither affects where anything is put. A new entry is taken to
// get the name that the goal has in its slot, if that name is free, and a new block the goal's
// letter. Any answer can be relabeled to do that, so no length is missed.
import ./bits { has, is_in, items }
import ./contents { Contents, Node }
import ./layout {
  Block, BlockIndex, Inode, Place, block_at, block_count, directory_kind, file_kind,
  first_name_slot, free_kind, inode_count, place_count, root, slot_count,
}
import ./proofs/board { Board, Record, Spot, Tree }
import ./volume { Volume }

part proofs/position, proofs/moves, proofs/compare

// These are sets, with item 0 in the lowest bit.
pub type Places = u64
pub type Inodes = u8
pub type Blocks = u16

// Every place but those of . and ..
pub const name_places: Places = 0xfcfc_fcfc_fcfc_fcfc

// The bitmaps and the inode table.
pub const reserved_blocks: Blocks = (1 << layout.first_data_block) - 1

// What's in use on a volume. Its link counts and its . and .. entries follow from this.
pub data Shape {
  // Word n has bit n of the inode in each place. A free place has 0, as no name leads to the root.
  inode_bits: [Places; 3] = [0; 3],

  // Each inode has a byte, with its first block in the low half and its second in the high half.
  pointers: u64 = 0,
  blocks: Blocks = reserved_blocks,
  files: Inodes = 0,
  directories: Inodes = 0,
}

fn Shape.of(volume: Volume) -> Shape {
  claim result.shows(volume.contents())

  var shape = Shape {}
  proof nothing_is_in_use(shape)
  for inode in 0..inode_count { shape.add_inode(volume, inode) }

  directories = shape.directories
  for directory in items(directories) {
    invariant shape.shows_inodes(volume.contents(), inode_count) and _rest.is_within(directories)
    invariant every place in 0..place_count {
      shape.at(place)
        == if is_in(_rest.left, place / slot_count) {
          0
        } else {
          volume.contents().named_inode(place)
        }
    }

    shape.add_names(volume, directory)
  }

  shape
}

// A free slot has inode 0, so adding it changes nothing.
inline fn Shape.add_names(edit self, volume: Volume, directory: Inode) {
  spec was = old self
  proved require volume.is_directory(directory),
    every place in 0..place_count { place / slot_count != directory or @at(place) == 0 }
  claim self == Shape { ..was, inode_bits: @inode_bits }
  claim every place in 0..place_count {
    @at(place)
      == if place / slot_count == directory {
        volume.contents().named_inode(place)
      } else {
        was.at(place)
      }
  }

  for name in directory * slot_count + first_name_slot..directory * slot_count + slot_count {
    invariant every place in 0..place_count {
      @at(place)
        == if place / slot_count == directory and place < name {
          volume.contents().named_inode(place)
        } else {
          (old self).at(place)
        }
    }

    @toggle_name(name, volume.inode_in(volume.entry_in(name)))
  }
}

inline fn Shape.add_inode(edit self, volume: Volume, inode: Inode) {
  proved require @shows_inodes(volume.contents(), inode)
  claim @shows_inodes(volume.contents(), inode + 1) and @inode_bits == old @inode_bits

  @files |= u8(volume.is_file(inode)) << inode
  @directories |= u8(volume.is_directory(inode)) << inode
  @add_block(inode, volume.block(inode, 0))
  @add_block(inode, volume.block(inode, 1))
}

pub fn Shape.inodes(self) -> Inodes { @files | @directories }

pub fn Shape.names(self) -> Places {
  claim every place in 0..place_count { is_in(result, place) == (@at(place) != 0) }

  @inode_bits[0] | @inode_bits[1] | @inode_bits[2]
}

pub inline fn Shape.names_of(self, inode: Inode) -> Places {
  claim every place in 0..place_count {
    is_in(result, place) == (inode != root and @at(place) == inode)
  }

  var names = @names()

  // Each word is flipped where the inode has a 0.
  for n in 0..3 { names &= @inode_bits[n] ^ (u64(inode >> n & 1) -% 1) }
  names
}

pub inline fn Shape.inode_in(self, place: Place) -> Inode {
  claim result == @at(place)

  Int(
    (@inode_bits[0] >> place & 1)
      | (@inode_bits[1] >> place & 1) << 1
      | (@inode_bits[2] >> place & 1) << 2
  )
}

pub fn Shape.pointers_of(self, inode: Inode) -> u8 {
  claim result & 15 == @first(inode) and result >> 4 == @second(inode)
  claim result == @first(inode) + 16 * @second(inode)

  u8.wrap(@pointers >> (8 * inode))
}

pub inline fn Shape.blocks_of(self, inode: Inode) -> Blocks {
  claim every block in 0..block_count {
    is_in(result, block) == (block != 0 and (block == @first(inode) or block == @second(inode)))
  }

  pointers = @pointers_of(inode)
  (u16(1) << (pointers & 15) | u16(1) << (pointers >> 4)) & ~u16(1)  // A pointer of 0 is none.
}

inline fn Shape.toggle_name(edit self, place: Place, inode: Inode) {
  claim every other in 0..place_count { other == place or @at(other) == (old self).at(other) }
  claim if (old self).at(place) == 0 { @at(place) == inode }
  claim if (old self).at(place) == inode { @at(place) == 0 }

  for n in 0..3 { @inode_bits[n] ^= u64(inode >> n & 1) << place }
}

// Adding block 0, which stands for none, changes nothing.
inline fn Shape.add_block(edit self, inode: Inode, block: Block) {
  spec was = old self
  claim if was.second(inode) == 0 {
    (@first(inode), @second(inode))
      == if was.first(inode) == 0 { (block, 0) } else { (was.first(inode), block) }
  }

  claim every other in 0..inode_count {
    other == inode or (@first(other) == was.first(other) and @second(other) == was.second(other))
  }

  claim every other in 0..block_count {
    is_in(@blocks, other) == (other == block or is_in(was.blocks, other))
  }

  half = if @pointers_of(inode) == 0 { 0 } else { 4 }
  @pointers |= u64(block) << (8 * inode + half)
  @blocks |= u16(1) << block
}

inline fn Shape.clear_pointers(edit self, inode: Inode) {
  claim every other in 0..inode_count {
    @first(other) == (if other == inode { 0 } else { (old self).first(other) })
      and @second(other) == if other == inode { 0 } else { (old self).second(other) }
  }

  @pointers &= ~(u64(0xff) << (8 * inode))
}

inline fn Shape.free_inode(self) -> Inode {
  claim not is_in(@inodes(), result) and every lower in 0..result { is_in(@inodes(), lower) }

  (~@inodes()).trailing_zeros()
}

inline fn Shape.free_block(self) -> Block {
  claim not is_in(@blocks, result) and every lower in 0..result { is_in(@blocks, lower) }

  (~@blocks).trailing_zeros()
}

// Returns the lowest free slot of each directory that has one.
pub fn Shape.next_places(self) -> Places {
  claim every place in 0..place_count { is_in(result, place) == @is_next(place) }

  var next: Places = 0
  for directory in items(@directories) {
    invariant _rest.is_within(@directories)
    invariant every place in 0..place_count {
      is_in(next, place) == (@is_next(place) and not is_in(_rest.left, place / slot_count))
    }

    next |= bits.only_lowest(places_in(directory) & ~@names())
  }

  next
}

fn Shape.is_within(self, directory: Inode, ancestor: Inode) -> Bool {
  proved require @is_nested(), is_in(@directories, directory)
  claim result == @is_below(directory, ancestor)

  var at = directory
  spec var passed: u8 = 0
  while at != ancestor and at != root {
    invariant is_in(@directories, at) and @is_below(directory, at)
    invariant @leads_up_to(passed, at)
      and not has_bit(passed, ancestor)
      and (at == directory or has_bit(passed, directory))

    proof bits.lowest(@names_of(at))
    spec passed |= u8(1) << at
    at = directory_of(@names_of(at).trailing_zeros())
  }

  prove at == ancestor
    or (@has_parents(passed | 1)
      and has_bit(passed | 1, directory)
      and not has_bit(passed | 1, ancestor))
  at == ancestor
}

pub fn directory_of(place: Place) -> Inode { place / slot_count }

pub fn places_in(directory: Inode) -> Places {
  claim every place in 0..place_count {
    is_in(result, place)
      == (place / slot_count == directory and place % slot_count >= first_name_slot)
  }

  (name_places & 0xff) << (slot_count * directory)
}

// What stays the same through a search.
pub data Goal {
  shape: Shape,
  names: [Places; inode_count] = [0; inode_count],  // These are the shape's names for each inode.

  // For each entry at the start, the other slot of its directory that needs its name, as a bit.
  waiting_for: [u8; inode_count * slot_count] = [0; inode_count * slot_count],
}

// With no call to spare, links and renames only go where the goal has their inode.
pub inline fn Goal.places_for(self, inode: Inode, is_tight: Bool) -> Places {
  claim if not is_tight {
    every place in 0..place_count {
      is_in(result, place) == (place % slot_count >= first_name_slot)
    }
  }

  if is_tight { @names[inode] } else { name_places }
}

inline fn Goal.waiter_for(self, place: Place) -> Places {
  claim every waiter in 0..place_count { is_in(result, waiter) == @waits_for(waiter, place) }

  u64(@waiting_for[place]) << (slot_count * directory_of(place))
}

pub type Position {
  pub readonly shape: Shape,

  // These are as the goal has them. An inode never changes its kind, nor a directory its block. A
  // name needs its directory and its inode to be kept too, and a block all of its file's others.
  pub readonly kept_names: Places = 0,
  pub readonly kept_blocks: Blocks = 0,
  pub readonly kept_inodes: Inodes = 0,

  // The files that are kept, but have a block that isn't.
  pub readonly spoiled: Inodes = 0,

  // How many more names each kept inode has than it should, and all the names of the others.
  pub readonly extra_links: u8 = 0,

  // The places that can't have their name yet, because another entry of that directory has it.
  pub readonly waiting: Places = 0,
}

// Returns where a search starts, and what it's for.
pub fn compare(from: Volume, to: Volume) -> (Position, Goal) {
  claim result.0.is_valid(result.1)
    and result.0.board(result.1).tracks(from.contents(), to.contents())

  spec held = from.contents()
  spec end = to.contents()
  var position = Position { shape: Shape.of(from) }, goal = Goal.of(to)
  for inode in 0..inode_count { position.compare_inode(from, to, goal, inode) }

  proof nothing_waits(goal)
  names = position.shape.names()
  for place in items(names) {
    invariant position.has_compared_names(held, end, goal, _rest.left) and _rest.is_within(names)

    position.compare_name(from, to, edit goal, place)
  }

  proof comparison_is_right(position, goal, held, end)
  (position, goal)
}

inline fn Goal.of(volume: Volume) -> Goal {
  claim result.shape.shows(volume.contents()) and result.has_its_names()
  claim every holder in 0..place_count { result.waiting_for[holder] == 0 }

  var goal = Goal { shape: Shape.of(volume) }
  for inode in 0..inode_count { goal.names[inode] = goal.shape.names_of(inode) }
  goal
}

inline fn Position.compare_inode(edit self, from: Volume, to: Volume, goal: Goal, inode: Inode) {
  spec held = from.contents()
  spec end = to.contents()
  proved require @shape.shows(held),
    goal.has_its_names(),
    @has_compared_inodes(held, end, goal.shape, inode)
  claim @has_compared_inodes(held, end, goal.shape, inode + 1)
  claim @shape == old @shape and @kept_names == old @kept_names and @waiting == old @waiting

  proof bits.lowest(@shape.names_of(inode))
  if from.kind(inode) == free_kind { return }
  links = @shape.names_of(inode).count_ones()
  if from.kind(inode) != to.kind(inode)
      or (from.is_directory(inode) and from.block(inode) != to.block(inode)) {
    @extra_links += u8(links)
    return
  }

  @kept_inodes |= u8(1) << inode
  @extra_links += u8(max(links - goal.names[inode].count_ones(), 0))
  if has_right_blocks(from, to, inode) {
    @kept_blocks |= @shape.blocks_of(inode)
  } else {
    @spoiled |= u8(1) << inode
  }
}

inline fn has_right_blocks(from: Volume, to: Volume, inode: Inode) -> Bool {
  proved require can_stay(from.contents(), to.contents(), inode)
  claim result == is_intact(from.contents(), to.contents(), inode)

  has_right_block(from, to, inode, 0) and has_right_block(from, to, inode, 1)
}

inline fn has_right_block(from: Volume, to: Volume, inode: Inode, index: BlockIndex) -> Bool {
  block = from.block(inode, index)
  at = block_at(block)
  block == 0 or (block == to.block(inode, index) and from.bytes[at] == to.bytes[at])
}

inline fn Position.compare_name(
  edit self,
  from: Volume,
  to: Volume,
  edit goal: Goal,
  place: Place,
) {
  spec held = from.contents()
  spec end = to.contents()
  spec was = old self
  proved require held.is_named(place),
    every inode in 0..inode_count { is_in(@kept_inodes, inode) == can_stay(held, end, inode) }
  proved require every waiter in 0..place_count { not goal.waits_for(waiter, place) }
  claim self == Position { ..was, kept_names: @kept_names, waiting: @waiting }
    and goal.shape == old goal.shape
    and goal.names == old goal.names
  claim every other in 0..place_count {
    is_in(@kept_names, other)
      == (is_in(was.kept_names, other) or (other == place and is_right(held, end, place)))
  }

  claim every waiter in 0..place_count {
    is_new = can_stay(held, end, place / slot_count) and held.has_name_for(place, end, waiter)
    is_in(@waiting, waiter) == (is_in(was.waiting, waiter) or is_new)
      and every holder in 0..place_count {
        goal.waits_for(waiter, holder)
          == if holder == place { is_new } else { (old goal).waits_for(waiter, holder) }
      }
  }

  if not has(@kept_inodes, directory_of(place)) { return }
  entry = from.entry_in(place)
  wanted = to.find_place(directory_of(place), from.bytes[entry]) else return
  inode = from.inode_in(entry)
  if wanted != place {
    @waiting |= u64(1) << wanted
    goal.set_waiter(place, wanted)
  } else if inode == to.inode_in(to.entry_in(place)) and has(@kept_inodes, inode) {
    @kept_names |= u64(1) << place
  }
}

inline fn Goal.set_waiter(edit self, place: Place, waiter: Place) {
  proved require waiter / slot_count == place / slot_count
  claim every other in 0..place_count { @waits_for(other, place) == (other == waiter) }
  claim every other in 0..place_count {
    every holder in 0..place_count {
      holder == place or @waits_for(other, holder) == (old self).waits_for(other, holder)
    }
  }

  @waiting_for[place] = u8(1) << (waiter % slot_count)
}

// Returns the places that can't get their right names while these entries stay.
pub inline fn Position.blocked_by(self, goal: Goal, entries: Places) -> Places {
  proved require goal.is_valid()
  claim @blocks_only(goal, entries, result)

  var blocked = entries
  for place in items(entries) {
    invariant @blocks_only(goal, entries, blocked) and _rest.is_within(entries)

    blocked |= @waiting & goal.waiter_for(place)
  }

  blocked
}

// An operation, without the name or the letter that it writes.
pub type Move =
  | create(to: Place)
  | mkdir(to: Place)
  | append(Inode)
  | truncate(Inode)
  | link(Inode, to: Place)
  | remove(Place)
  | rename(Place, to: Place)

pub spec fn Move.new_place(self) -> Place? {
  if self is :create(to) | :mkdir(to) | :link(_, to) | :rename(_, to) { to } else { none }
}

pub spec fn Move.old_place(self) -> Place? {
  if self is :remove(from) | :rename(from, _) { from } else { none }
}

pub inline fn Shape.has_free_inode(self) -> Bool { ~@inodes() != 0 }
pub inline fn Shape.has_free_block(self) -> Bool { ~@blocks != 0 }

pub inline fn Shape.can_append(self, file: Inode) -> Bool {
  @has_free_block() and @pointers_of(file) >> 4 == 0
}

// A file counts as empty, since it has no entries.
pub inline fn Shape.is_empty(self, inode: Inode) -> Bool { @names() & places_in(inode) == 0 }

pub inline fn Shape.is_inside(self, place: Place, inode: Inode) -> Bool {
  proved require @is_nested(), is_in(@directories, directory_of(place))
  claim result == @is_below(directory_of(place), inode)

  proof if @is_empty(inode) { nothing_is_below(self, directory_of(place), inode) }
  if @is_empty(inode) {
    directory_of(place) == inode
  } else {
    @is_within(directory_of(place), inode)
  }
}

pub inline fn Position.after(self, goal: Goal, move: Move) -> Position {
  proved require @can_make(goal, move)
  claim result.follows(self, goal, move)

  match move {
    :create(to) => @after_create(goal, to)
    :mkdir(to) => @after_mkdir(goal, to)
    :append(file) => @after_append(goal, file)
    :truncate(file) => @after_truncate(goal, file)
    :link(file, to) => @after_link(goal, file, to)
    :remove(from) => @after_remove(goal, from)
    :rename(from, to) => @after_rename(goal, from, to)
  }
}

inline fn Position.after_create(self, goal: Goal, to: Place) -> Position {
  proved require @can_make(goal, :create(to))
  claim result.follows(self, goal, :create(to))

  proof extra_links_after(self, goal, :create(to))
  file = @shape.free_inode()
  prove file == @board(goal).now.subject(:create(to))
  var next = self
  next.shape.files |= u8(1) << file
  next.kept_inodes |= goal.shape.files & u8(1) << file
  next.extra_links += u8(not has(next.kept_inodes, file))
  proof record_changes(self, next, goal, file, Record { kind: file_kind })
  next.add_name(goal, to, file)
  next
}

inline fn Position.after_mkdir(self, goal: Goal, to: Place) -> Position {
  proved require @can_make(goal, :mkdir(to))
  claim result.follows(self, goal, :mkdir(to))

  proof extra_links_after(self, goal, :mkdir(to))
  (directory, block) = (@shape.free_inode(), @shape.free_block())
  prove directory == @board(goal).now.subject(:mkdir(to)) and block == @board(goal).now.free_block()
  var next = self
  next.shape.directories |= u8(1) << directory
  next.shape.add_block(directory, block)
  if has(goal.shape.directories, directory) and goal.shape.pointers_of(directory) == block {
    next.kept_inodes |= u8(1) << directory
    next.kept_blocks |= u16(1) << block
  } else {
    next.extra_links += 1
  }

  prove is_in(next.kept_inodes, directory)
    == (goal.tree().records[directory] == Record { kind: directory_kind, first: block })
  prove next.shape.record(directory, is_in(next.spoiled, directory))
    == Record { kind: directory_kind, first: block }
  prove every other in 0..inode_count {
    other == directory or is_in(next.kept_inodes, other) == @board(goal).keeps(other)
  }

  prove @board(goal).now.records[directory] == Record {} and not is_in(@kept_blocks, block)
  prove every other in 0..block_count {
    is_in(next.kept_blocks, other)
      == if other == block {
        is_in(next.kept_inodes, directory)
      } else {
        is_in(@kept_blocks, other)
      }
  }

  proof record_changes(self, next, goal, directory, Record { kind: directory_kind, first: block })
  next.add_name(goal, to, directory)
  next
}

inline fn Position.after_append(self, goal: Goal, file: Inode) -> Position {
  proved require @can_make(goal, :append(file))
  claim result.follows(self, goal, :append(file))

  proof extra_links_after(self, goal, :append(file))
  block = @shape.free_block()
  prove block == @board(goal).now.free_block()
  var next = self
  next.shape.add_block(file, block)
  pointers = goal.shape.pointers_of(file)
  wanted = if @shape.pointers_of(file) == 0 { pointers & 15 } else { pointers >> 4 }
  if has(@kept_inodes & ~@spoiled, file) and block == wanted {
    next.kept_blocks |= u16(1) << block
  } else {
    next.spoiled |= @kept_inodes & u8(1) << file
    next.kept_blocks &= ~@shape.blocks_of(file)
  }

  proof record_changes(self, next, goal, file, @board(goal).after(:append(file)).now.records[file])
  next
}

inline fn Position.after_truncate(self, _goal: Goal, file: Inode) -> Position {
  proved require @can_make(_goal, :truncate(file))
  claim result.follows(self, _goal, :truncate(file))

  proof extra_links_after(self, _goal, :truncate(file))
  var next = self
  next.remove_blocks(file)
  proof record_changes(self, next, _goal, file, Record { kind: file_kind })
  next
}

inline fn Position.after_link(self, goal: Goal, file: Inode, to: Place) -> Position {
  proved require @can_make(goal, :link(file, to))
  claim result.follows(self, goal, :link(file, to))

  proof extra_links_after(self, goal, :link(file, to))
  proof links_are_counted(self, goal, file)
  var next = self
  next.add_name(goal, to, file)
  next.extra_links += u8(@shape.names_of(file).count_ones() >= @links_wanted(goal, file))
  next
}

inline fn Position.after_remove(self, goal: Goal, from: Place) -> Position {
  proved require @can_make(goal, :remove(from))
  claim result.follows(self, goal, :remove(from))

  inode = @shape.inode_in(from)
  proof extra_links_after(self, goal, :remove(from))
  proof links_are_counted(self, goal, inode)
  links = @shape.names_of(inode).count_ones()
  var next = self
  next.remove_name(goal, from, inode)
  next.extra_links -= u8(links > @links_wanted(goal, inode))
  if links > 1 { return next }

  spec unnamed = next
  next.shape.files &= ~(u8(1) << inode)
  next.shape.directories &= ~(u8(1) << inode)
  next.kept_inodes &= ~(u8(1) << inode)
  next.remove_blocks(inode)
  proof record_changes(unnamed, next, goal, inode, Record {})
  next
}

inline fn Position.after_rename(self, goal: Goal, from: Place, to: Place) -> Position {
  proved require @can_make(goal, :rename(from, to))
  claim result.follows(self, goal, :rename(from, to))

  proof extra_links_after(self, goal, :rename(from, to))
  inode = @shape.inode_in(from)
  var next = self
  next.add_name(goal, to, inode)
  next.remove_name(goal, from, inode)
  next
}

inline fn Position.links_wanted(self, goal: Goal, inode: Inode) -> Int {
  if has(@kept_inodes, inode) { goal.names[inode].count_ones() } else { 0 }
}

inline fn Position.remove_blocks(edit self, inode: Inode) {
  blocks = @shape.blocks_of(inode)
  @shape.clear_pointers(inode)
  @shape.blocks &= ~blocks
  @kept_blocks &= ~blocks
  @spoiled &= ~(u8(1) << inode)
}

inline fn Position.add_name(edit self, goal: Goal, place: Place, inode: Inode) {
  spec before = (old self).board(goal)
  proved require @has_right_sets(goal), before.now.spots[place] == Spot {}, inode != root
  claim @board(goal) == before.with_name(place, inode)
    and @has_right_sets(goal)
    and @extra_links == old @extra_links

  spec was = self
  @shape.toggle_name(place, inode)
  can_stay = has(@kept_inodes, inode) & has(@kept_inodes, directory_of(place))
  @kept_names |= u64(can_stay) << place & goal.names[inode] & ~@waiting
  proof spot_changes(
    was,
    self,
    goal,
    place,
    was.board(goal).with_name(place, inode).now.spots[place],
  )
}

inline fn Position.remove_name(edit self, goal: Goal, place: Place, inode: Inode) {
  spec before = (old self).board(goal)
  proved require @has_right_sets(goal), before.now.spots[place].inode == inode
  claim @board(goal) == before.with_spot(place, Spot {})
    and @has_right_sets(goal)
    and @extra_links == old @extra_links

  spec was = self
  @shape.toggle_name(place, inode)
  @kept_names &= ~(u64(1) << place)
  @waiting &= ~goal.waiter_for(place)
  proof spot_changes(was, self, goal, place, Spot {})
}
