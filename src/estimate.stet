// Counts the calls that a position is sure to need to reach its goal. The search skips whatever
// this rules out, so it must never count too many.
//
// Besides what has to be added and removed, it counts gaps. An inode, a block or a slot is always
// the lowest that's free. So if one is free both now and at the goal, and a higher one has to be
// taken, then something has to fill that gap for a while.
import ./position { Goal, Inodes, Places, Position, name_places }

pub inline fn calls_needed(from: Position, goal: Goal) -> Int {
  direct_calls(from, goal) + detours(from, goal)
}

// Counts the calls that it would take if anything could be put anywhere. It's 0 only at the goal.
// No call does two of these jobs: a rename adds a name, but leaves the number of links as it was.
pub inline fn direct_calls(from: Position, goal: Goal) -> Int {
  names = (goal.shape.names() & ~from.kept_names).count_ones()
  blocks = new_blocks(from, goal).count_ones()
  appends = blocks - (goal.shape.directories & ~from.kept_inodes).count_ones()
  names + from.extra_links + appends + from.spoiled.count_ones()
}

// Every name that's added for a while costs a call, and an inode that's made for a while another.
inline fn detours(from: Position, goal: Goal) -> Int {
  new_inodes = goal.shape.inodes() & ~from.kept_inodes
  inode_gaps = count_gaps(from.shape.inodes() | goal.shape.inodes(), new_inodes)
  block_gaps = count_gaps(from.shape.blocks | goal.shape.blocks, new_blocks(from, goal))

  // A gap in the blocks takes an append or a mkdir, and a mkdir may fill a gap in the inodes too.
  max(count_slot_gaps(from, goal), inode_gaps) + max(block_gaps, inode_gaps)
}

inline fn new_blocks(from: Position, goal: Goal) -> u16 {
  goal.shape.blocks & ~from.kept_blocks & 0xfff0
}

// Counts the items that aren't used, below the highest that's new.
inline fn count_gaps(used: u32, new: u32) -> Int {
  (~used & ((u32(1) << new.bit_width()) - 1)).count_ones()
}

inline fn count_slot_gaps(from: Position, goal: Goal) -> Int {
  var below = goal.shape.names() & ~from.kept_names
  below |= below >> 1 & name_places
  below |= below >> 2 & name_places
  below |= below >> 2 & name_places
  used = goal.shape.names() | from.shape.names() & places_in_all(from.kept_inodes)
  (below & ~used).count_ones()
}

inline fn places_in_all(directories: Inodes) -> Places {
  own_bits = (u64(directories) * 0x0101_0101_0101_0101) & 0x8040_2010_0804_0201
  ((own_bits + 0x7f7f_7f7f_7f7f_7f7f) >> 7 & 0x0101_0101_0101_0101) * 0xfc
}
