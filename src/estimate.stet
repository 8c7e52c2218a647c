// Counts the calls that a position is sure to need to reach its goal. The search skips whatever
// this rules out, so it must never count too many.
//
// Besides what has to be added and removed, it counts gaps. An inode, a block or a slot is always
// the lowest that's free. So if one is free both now and at the goal, and a higher one has to be
// taken, then something has to fill that gap for a while.
import ./bits { has, is_in, items, size_is_count }
import ./layout {
  Inode, block_count, file_kind, first_name_slot, free_kind, inode_count, place_count, root,
  slot_count,
}
import ./position { Goal, Inodes, Places, Position, name_places }
import ./proofs/board { Board, takes_the_calls_needed }

part proofs/estimate

pub inline fn calls_needed(from: Position, goal: Goal) -> Int {
  proved require from.is_valid(goal)
  claim not from.board(goal).can_solve(result - 1)

  direct_calls(from, goal) + detours(from, goal)
}

// Counts the calls that it would take if anything could be put anywhere. It's 0 only at the goal.
// No call does two of these jobs: a rename adds a name, but leaves the number of links as it was.
pub inline fn direct_calls(from: Position, goal: Goal) -> Int {
  proved require from.is_valid(goal)
  claim result == from.board(goal).direct_calls()

  proof direct_calls_are_counted(from, goal)
  names = (goal.shape.names() & ~from.kept_names).count_ones()
  blocks = new_blocks(from, goal).count_ones()
  appends = blocks - (goal.shape.directories & ~from.kept_inodes).count_ones()
  names + from.extra_links + appends + from.spoiled.count_ones()
}

// Counts two sorts of calls beyond the direct ones.
inline fn detours(from: Position, goal: Goal) -> Int {
  proved require from.is_valid(goal)
  claim not from.board(goal).can_solve(from.board(goal).direct_calls() + result - 1)

  new_inodes = goal.shape.inodes() & ~from.kept_inodes
  (inodes, blocks) =
    (from.shape.inodes() | goal.shape.inodes(), from.shape.blocks | goal.shape.blocks)
  (unused_inodes, unused_blocks) = (gaps(inodes, new_inodes), gaps(blocks, new_blocks(from, goal)))
  (inode_gaps, block_gaps) = (unused_inodes.count_ones(), unused_blocks.count_ones())
  proof inode_gaps_are_counted(from, goal, unused_inodes, inodes, new_inodes)
  proof block_gaps_are_counted(from, goal, unused_blocks, blocks, new_blocks(from, goal))
  proof spare_file_is_seen(from, goal)

  // An inode that's made for a while takes a call to free it. A gap in the blocks takes either an
  // append or such an inode, as a directory.
  fillers = max(block_gaps, inode_gaps)

  // A name that's added for a while costs a call, and so does emptying or remaking a file that
  // isn't spoiled. One name may fill a gap in the slots, and also make an inode or end a deadlock.
  has_spare_file = from.spoiled | from.shape.files & ~from.kept_inodes != 0
  others = max(count_slot_gaps(from, goal), inode_gaps + count_deadlocks(from, goal))
  fillers + max(others, Int(block_gaps > 0 and not has_spare_file))
}

// An inode that has no extra link only loses a wrong name by a rename to a right one, unless it
// takes a detour. So there's a detour for each inode that's in its own way, as when a name has to
// change in its slot, and one more if some of the others are all in each other's way.
inline fn count_deadlocks(from: Position, goal: Goal) -> Int {
  proved require from.is_valid(goal)
  claim not from.board(goal).can_solve(from.board(goal).calls_needed(result) - 1)

  var count = 0, unseen = from.shape.names() & ~from.kept_names, moving: Places = 0
  spec var found = List<u8>()
  while unseen != 0 {
    invariant from.board(goal).has_deadlocks(found) and found.size == count
    invariant are_wrong_names(from, unseen) and are_apart(from, unseen, found)
    invariant have_to_move(from, goal, moving, found) and share_no_inode(from, moving, unseen)

    proof bits.lowest(unseen)
    inode = from.shape.inode_in(unseen.trailing_zeros())
    (wrong, missing) = (unseen & from.shape.names_of(inode), goal.names[inode] & ~from.kept_names)
    prove is_in(wrong, unseen.trailing_zeros())
    unseen &= ~wrong

    // A spoiled file can be removed and made again, for the price of a truncate and a rename.
    if not has(from.kept_inodes & ~from.spoiled, inode) { continue }
    if wrong.count_ones() > missing.count_ones() { continue }
    proof has_to_move(from, goal, inode, wrong)
    blocked = from.blocked_by(goal, wrong)
    if missing & ~blocked == 0 {
      proof is_another_deadlock(from, goal, wrong, blocked, found)
      spec found += [inodes_in(from, wrong)]
      count += 1
    } else {
      moving |= wrong
    }
  }

  count + Int(are_deadlocked(from, goal, moving, proof_only(found)))
}

// Lets each entry that has somewhere to go move away, and says whether any are left.
inline fn are_deadlocked(
  from: Position,
  goal: Goal,
  entries: Places,
  found: ProofOnly<List<u8>>,
) -> Bool {
  proved require from.is_valid(goal),
    from.board(goal).has_deadlocks(found),
    have_to_move(from, goal, entries, found)
  claim not from.board(goal).can_solve(from.board(goal).calls_needed(found.size + Int(result)) - 1)

  var moving = entries
  while moving.count_ones() > 1 {
    // They all have to move, so if none of them can, they're one more deadlock.
    invariant have_to_move(from, goal, moving, found)

    blocked = from.blocked_by(goal, moving)
    stuck = unable_to_move(from, goal, moving, ~from.kept_names & ~blocked)
    if stuck == moving {
      proof is_another_deadlock(from, goal, moving, blocked, found)
      proof takes_more(from.board(goal), found + [inodes_in(from, moving)])
      return true
    }

    moving = stuck
  }

  false
}

inline fn unable_to_move(from: Position, goal: Goal, entries: Places, open: Places) -> Places {
  claim every place in 0..place_count {
    if is_in(result, place) {
      is_in(entries, place) and goal.names[from.shape.at(place)] & open == 0
    }
  }

  var stuck = entries
  for entry in items(entries) {
    invariant every place in 0..place_count {
      if is_in(stuck, place) {
        is_in(entries, place)
          and (is_in(_rest.left, place) or goal.names[from.shape.at(place)] & open == 0)
      }
    }

    if goal.names[from.shape.inode_in(entry)] & open != 0 { stuck &= ~(u64(1) << entry) }
  }

  stuck
}

inline fn new_blocks(from: Position, goal: Goal) -> u16 {
  claim if from.is_valid(goal) {
    every block in 0..64 {
      is_in(result, block) == (block < block_count and from.board(goal).needs_block(block))
    }
  }

  goal.shape.blocks & ~from.kept_blocks & ~position.reserved_blocks
}

// Returns the items that aren't used, below the highest that's new.
inline fn gaps(used: u16, new: u16) -> u32 {
  claim are_gaps(result, used, new)

  below = (u32(1) << new.bit_width()) - 1
  prove every item in 0..64 {
    is_in(below, item) == any higher in 0..16 { higher >= item and is_in(new, higher) }
  }

  ~u32(used) & below
}

inline fn count_slot_gaps(from: Position, goal: Goal) -> Int {
  proved require from.is_valid(goal)
  claim result == from.board(goal).slot_gaps()

  below = at_or_below(goal.shape.names() & ~from.kept_names)
  used = goal.shape.names() | from.shape.names() & places_in_all(from.kept_inodes)
  prove every place in 0..place_count {
    is_in(goal.shape.names() & ~from.kept_names, place) == from.board(goal).is_missing(place)
  }

  proof size_is_count(
    below & ~used,
    range_list(0, place_count),
    place => from.board(goal).is_slot_gap(place),
  )
  (below & ~used).count_ones()
}

// Works on all directories at once, by spreading each name down its own byte.
inline fn at_or_below(names: Places) -> Places {
  proved require every place in 0..place_count {
    place % slot_count >= first_name_slot or not is_in(names, place)
  }

  claim every place in 0..place_count {
    is_in(result, place)
      == (place % slot_count >= first_name_slot and any higher in 0..place_count {
        higher >= place and higher / slot_count == place / slot_count and is_in(names, higher)
      })
  }

  spread_down(spread_down(spread_down(names, 1), 2), 2)
}

inline fn spread_down(names: Places, slots: Int) -> Places {
  require 1 <= slots <= first_name_slot
  claim every place in 0..place_count {
    is_in(result, place)
      == (is_in(names, place)
        or (place % slot_count >= first_name_slot and is_in(names, place + slots)))
  }

  names | names >> slots & name_places
}

// Gives each directory's bit a byte of its own, and then fills the bytes that aren't zero.
inline fn places_in_all(directories: Inodes) -> Places {
  claim every place in 0..place_count {
    is_in(result, place)
      == (place % slot_count >= first_name_slot and is_in(directories, place / slot_count))
  }

  own_bits = (u64(directories) * 0x0101_0101_0101_0101) & 0x8040_2010_0804_0201
  ((own_bits + 0x7f7f_7f7f_7f7f_7f7f) >> 7 & 0x0101_0101_0101_0101) * 0xfc
}
