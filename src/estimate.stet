// Counts the calls that a position is sure to need to reach its goal. The search skips whatever
// this rules out, so it must never count too many.
//
// Besides what has to be added and removed, it counts gaps. An inode, a block or a slot is always
// the lowest that's free. So if one is free both now and at the goal, and a higher one has to be
// taken, then something has to fill that gap for a while.
import ./bits { each_item, has }
import ./position { Goal, Inodes, Places, Position, name_places }

pub inline fn calls_needed(from: Position, goal: Goal) -> Int {
  direct_calls(from, goal) + detours(from, goal)
}

// Counts the calls that it would take if anything could be put anywhere. It's 0 only at the goal.
// No call does two of these jobs: a rename adds a name, but leaves the number of links as it was.
pub inline fn direct_calls(from: Position, goal: Goal) -> Int {
  names = (goal.shape.names() & ~from.kept_names).count_ones()
  blocks = new_blocks(from, goal).count_ones()
  appends = blocks - (goal.shape.directories & ~from.kept_inodes).count_ones()
  names + from.extra_links + appends + from.spoiled.count_ones()
}

// Counts two sorts of calls beyond the direct ones.
inline fn detours(from: Position, goal: Goal) -> Int {
  new_inodes = goal.shape.inodes() & ~from.kept_inodes
  inode_gaps = count_gaps(from.shape.inodes() | goal.shape.inodes(), new_inodes)
  block_gaps = count_gaps(from.shape.blocks | goal.shape.blocks, new_blocks(from, goal))

  // An inode that's made for a while takes a call to free it. A gap in the blocks takes either an
  // append or such an inode, as a directory.
  fillers = max(block_gaps, inode_gaps)

  // A name that's added for a while costs a call, and so does emptying or remaking a file that
  // isn't spoiled. One name may fill a gap in the slots, and also make an inode or end a deadlock.
  has_spare_file = from.spoiled | from.shape.files & ~from.kept_inodes != 0
  others = max(count_slot_gaps(from, goal), inode_gaps + count_deadlocks(from, goal))
  fillers + max(others, Int(block_gaps > 0 and not has_spare_file))
}

// An inode that has no extra link only loses a wrong name by a rename to a right one, unless it
// takes a detour. So there's a detour for each inode that's in its own way, as when a name has to
// change in its slot, and one more if some of the others are all in each other's way.
inline fn count_deadlocks(from: Position, goal: Goal) -> Int {
  var count = 0, unseen = from.shape.names() & ~from.kept_names, moving: Places = 0
  while unseen != 0 {
    inode = from.shape.inode_in(unseen.trailing_zeros())
    (wrong, missing) = (unseen & from.shape.names_of(inode), goal.names[inode] & ~from.kept_names)
    unseen &= ~wrong

    // A spoiled file can be removed and made again, for the price of a truncate and a rename.
    if not has(from.kept_inodes & ~from.spoiled, inode) { continue }
    if wrong.count_ones() > missing.count_ones() { continue }
    if missing & ~from.blocked_by(goal, wrong) == 0 { count += 1 } else { moving |= wrong }
  }

  while moving.count_ones() > 1 {
    (before, open) = (moving, ~from.kept_names & ~from.blocked_by(goal, moving))
    each_item(before, place => {
      if goal.names[from.shape.inode_in(place)] & open != 0 { moving &= ~(u64(1) << place) }
    })

    if moving == before { return count + 1 }
  }

  count
}

inline fn new_blocks(from: Position, goal: Goal) -> u16 {
  goal.shape.blocks & ~from.kept_blocks & ~position.reserved_blocks
}

// Counts the items that aren't used, below the highest that's new.
inline fn count_gaps(used: u32, new: u32) -> Int {
  (~used & ((u32(1) << new.bit_width()) - 1)).count_ones()
}

// Counts the gaps in all directories at once, by spreading each missing name down its own byte.
inline fn count_slot_gaps(from: Position, goal: Goal) -> Int {
  var below = goal.shape.names() & ~from.kept_names
  below |= below >> 1 & name_places
  below |= below >> 2 & name_places
  below |= below >> 2 & name_places
  used = goal.shape.names() | from.shape.names() & places_in_all(from.kept_inodes)
  (below & ~used).count_ones()
}

// Gives each directory's bit a byte of its own, and then fills the bytes that aren't zero.
inline fn places_in_all(directories: Inodes) -> Places {
  own_bits = (u64(directories) * 0x0101_0101_0101_0101) & 0x8040_2010_0804_0201
  ((own_bits + 0x7f7f_7f7f_7f7f_7f7f) >> 7 & 0x0101_0101_0101_0101) * 0xfc
}
