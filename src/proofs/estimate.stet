// The estimate's sums of bits are the board's counts.
part of estimate

proof fn direct_calls_are_counted(from: Position, goal: Goal) {
  spec board = from.board(goal)

  require from.is_valid(goal)

  claim (goal.shape.names() & ~from.kept_names).count_ones() == board.missing_names()
  claim new_blocks(from, goal).count_ones() == board.new_blocks()
  claim (goal.shape.directories & ~from.kept_inodes).count_ones() == board.new_directories()
  claim from.spoiled.count_ones() == board.spoiled_files()

  now = from.board(goal)
  size_is_count(
    goal.shape.names() & ~from.kept_names,
    range_list(0, place_count),
    place => now.is_missing(place),
  )
  size_is_count(new_blocks(from, goal), range_list(0, block_count), block => now.needs_block(block))
  size_is_count(
    goal.shape.directories & ~from.kept_inodes,
    range_list(0, inode_count),
    inode => now.needs_directory(inode),
  )
  size_is_count(from.spoiled, range_list(0, inode_count), inode => now.is_spoiled(inode))
}

proof fn inode_gaps_are_counted(from: Position, goal: Goal, gaps: u32, used: u8, new: u8) {
  require from.is_valid(goal), are_gaps(gaps, used, new)
  require used == from.shape.inodes() | goal.shape.inodes(),
    new == goal.shape.inodes() & ~from.kept_inodes
  claim gaps.count_ones() == from.board(goal).inode_gaps()

  board = from.board(goal)
  prove every inode in 0..inode_count { is_in(new, inode) == board.needs_inode(inode) }
  prove every inode in 0..inode_count {
    is_in(used, inode)
      == (board.now.kind(inode) != free_kind or board.goal.kind(inode) != free_kind)
  }

  size_is_count(gaps, range_list(0, inode_count), inode => board.is_inode_gap(inode))
}

proof fn block_gaps_are_counted(from: Position, goal: Goal, gaps: u32, used: u16, new: u16) {
  require from.is_valid(goal), are_gaps(gaps, used, new)
  require used == from.shape.blocks | goal.shape.blocks, new == new_blocks(from, goal)
  claim gaps.count_ones() == from.board(goal).block_gaps()

  board = from.board(goal)
  prove every block in 0..block_count {
    is_in(used, block) == (board.now.uses_block(block) or board.goal.uses_block(block))
  }

  size_is_count(gaps, range_list(0, block_count), block => board.is_block_gap(block))
}

spec fn are_gaps(gaps: u32, used: u16, new: u16) -> Bool {
  every item in 0..64 {
    is_in(gaps, item)
      == (not is_in(used, item) and any higher in 0..16 { higher >= item and is_in(new, higher) })
  }
}

proof fn spare_file_is_seen(from: Position, goal: Goal) {
  require from.is_valid(goal)
  claim (from.spoiled | from.shape.files & ~from.kept_inodes != 0)
    == from.board(goal).has_spare_file()

  spare = from.spoiled | from.shape.files & ~from.kept_inodes
  bits.lowest(spare)
  prove every inode in 0..inode_count {
    is_in(spare, inode)
      == (from.board(goal).now.kind(inode) == file_kind and not from.board(goal).is_intact(inode))
  }
}

// Deadlocks

// Whether these are wrong names, and have all of the wrong names of their inodes.
spec fn are_wrong_names(from: Position, places: Places) -> Bool {
  every place in 0..place_count {
    if is_in(places, place) {
      from.shape.at(place) != root
        and not is_in(from.kept_names, place)
        and every other in 0..place_count {
          from.shape.at(other) != from.shape.at(place)
            or is_in(from.kept_names, other)
            or is_in(places, other)
        }
    }
  }
}

// Whether these entries' inodes have to move, and are in none of the deadlocks found so far.
spec fn have_to_move(from: Position, goal: Goal, entries: Places, found: [u8]) -> Bool {
  are_apart(from, entries, found) and every place in 0..place_count {
    if is_in(entries, place) { from.board(goal).has_to_move(from.shape.at(place)) }
  }
}

spec fn are_apart(from: Position, entries: Places, found: [u8]) -> Bool {
  every at in 0..found.size {
    every place in 0..place_count {
      not (is_in(entries, place) and has_bit(found[at], from.shape.at(place)))
    }
  }
}

spec fn share_no_inode(from: Position, entries: Places, others: Places) -> Bool {
  every place in 0..place_count {
    every other in 0..place_count {
      not (is_in(entries, place) and is_in(others, other))
        or from.shape.at(place) != from.shape.at(other)
    }
  }
}

spec fn inodes_in(from: Position, entries: Places) -> u8 {
  bits.set_where(inode => any place in 0..place_count {
    is_in(entries, place) and from.shape.at(place) == inode
  })
}

// An inode that has no more wrong names than it lacks right ones has no extra link.
proof fn has_to_move(from: Position, goal: Goal, inode: Inode, wrong: Places) {
  require from.is_valid(goal), from.board(goal).is_intact(inode), wrong != 0
  require every place in 0..place_count {
    is_in(wrong, place) == is_in(from.shape.names_of(inode) & ~from.kept_names, place)
  }

  require wrong.count_ones() <= (goal.names[inode] & ~from.kept_names).count_ones()
  claim from.board(goal).has_to_move(inode)

  names = from.shape.names_of(inode)
  position.links_are_counted(from, goal, inode)
  bits.same_items(wrong, names & ~from.kept_names)
  bits.same_items(names & from.kept_names, goal.names[inode] & from.kept_names)
  bits.size_in_parts(names, from.kept_names)
  bits.size_in_parts(goal.names[inode], from.kept_names)

  // The names that are kept are the same on both sides.
  prove from.board(goal).now.links(inode) <= goal.tree().links(inode)
  prove is_in(names & ~from.kept_names, wrong.trailing_zeros())
}

proof fn is_another_deadlock(
  from: Position,
  goal: Goal,
  entries: Places,
  blocked: Places,
  found: [u8],
) {
  require from.is_valid(goal), from.board(goal).has_deadlocks(found), entries != 0
  require have_to_move(from, goal, entries, found), from.blocks_only(goal, entries, blocked)
  require every place in 0..place_count {
    if is_in(entries, place) {
      goal.names[from.shape.at(place)] & ~from.kept_names & ~blocked == 0
    }
  }

  claim from.board(goal).has_deadlocks(found + [inodes_in(from, entries)])

  (board, inodes) = (from.board(goal), inodes_in(from, entries))
  prove has_bit(inodes, from.shape.at(entries.trailing_zeros()))
  prove every place in 0..place_count {
    if board.is_missing(place) and has_bit(inodes, board.goal.spots[place].inode) {
      is_in(blocked, place)
    }
  } by {
    prove is_in(goal.names[goal.shape.at(place)] & ~from.kept_names & ~blocked, place)
  }

  prove board.is_deadlock(inodes)
  prove every at in 0..found.size { found[at] & inodes == 0 }
}

proof fn takes_more(board: Board, found: [u8]) {
  require board.is_valid(), board.has_deadlocks(found)
  claim not board.can_solve(board.calls_needed(found.size) - 1)

  takes_the_calls_needed(board, found, board.calls_needed(found.size) - 1)
}
