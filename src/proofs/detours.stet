// Why a board also takes the detours that the estimate counts. Again no move lowers the whole count
// by more than one: a move that fills a gap or ends a deadlock does none of the direct jobs.
part of board

pub spec fn Board.is_inode_gap(self, inode: Int) -> Bool {
  @now.kind(inode) == free_kind
    and @goal.kind(inode) == free_kind
    and any higher in 0..inode_count { higher >= inode and @needs_inode(higher) }
}

pub spec fn Board.is_block_gap(self, block: Int) -> Bool {
  not @now.uses_block(block)
    and not @goal.uses_block(block)
    and any higher in 0..block_count { higher >= block and @needs_block(higher) }
}

pub spec fn Board.is_slot_gap(self, place: Int) -> Bool {
  0 <= place < place_count
    and place % slot_count >= first_name_slot
    and @goal.spots[place].inode == 0
    and (@now.spots[place].inode == 0 or not @keeps(place / slot_count))
    and any higher in 0..place_count {
      higher >= place and higher / slot_count == place / slot_count and @is_missing(higher)
    }
}

pub spec fn Board.inode_gaps(self) -> Int {
  range_list(0, inode_count).count(inode => @is_inode_gap(inode))
}

pub spec fn Board.block_gaps(self) -> Int {
  range_list(0, block_count).count(block => @is_block_gap(block))
}

pub spec fn Board.slot_gaps(self) -> Int {
  range_list(0, place_count).count(place => @is_slot_gap(place))
}

pub spec fn Board.has_spare_file(self) -> Bool {
  any inode in 0..inode_count { @now.kind(inode) == file_kind and not @is_intact(inode) }
}

pub spec fn Board.calls_needed(self, deadlocks: Int) -> Int {
  others = max(@slot_gaps(), @inode_gaps() + deadlocks)
  @direct_calls()
    + max(@block_gaps(), @inode_gaps())
    + max(others, Int(@block_gaps() > 0 and not @has_spare_file()))
}

// Whether this inode has a wrong name, which only a rename to a right one removes for free.
pub spec fn Board.has_to_move(self, inode: Int) -> Bool {
  inode != root
    and @is_intact(inode)
    and @now.links(inode) <= @goal.links(inode)
    and any place in 0..place_count {
      @now.spots[place].inode == inode and not @now.spots[place].is_kept
    }
}

// Whether one of these inodes is in a place, or has the name that it needs.
pub spec fn Board.is_blocked(self, place: Int, by_inodes: u8) -> Bool {
  any holder in 0..place_count {
    has_bit(by_inodes, @now.spots[holder].inode)
      and (holder == place or @now.spots[holder].holds_up == place)
  }
}

// Whether these inodes all have to move, and are in the way of every place that they could go.
pub spec fn Board.is_deadlock(self, inodes: u8) -> Bool {
  inodes != 0
    and (every inode in 0..inode_count {
      if has_bit(inodes, inode) { @has_to_move(inode) }
    })
    and every place in 0..place_count {
      if @is_missing(place) and has_bit(inodes, @goal.spots[place].inode) {
        @is_blocked(place, inodes)
      }
    }
}

// Whether these are deadlocks, and no inode is in two of them.
pub spec fn Board.has_deadlocks(self, deadlocks: [u8]) -> Bool {
  every at in 0..deadlocks.size {
    @is_deadlock(deadlocks[at])
      and every other in 0..deadlocks.size { other == at or deadlocks[at] & deadlocks[other] == 0 }
  }
}

pub proof fn takes_the_calls_needed(board: Board, deadlocks: [u8], moves: Int) {
  require board.is_valid(), board.has_deadlocks(deadlocks)
  claim if board.can_solve(moves) { board.calls_needed(deadlocks.size) <= moves }
  decreases moves

  if board.is_solved() { solved_needs_no_calls(board, deadlocks) }
  if moves > 0 {
    prove every move: Move {
      if board.now.allows(move) and board.after(move).can_solve(moves - 1) {
        board.calls_needed(deadlocks.size) <= moves
      }
    } by {
      left = board.deadlocks_left(move, deadlocks)
      stays_valid(board, move)
      deadlocks_after(board, move, deadlocks)
      calls_needed_after(board, move, deadlocks.size, left.size)
      takes_the_calls_needed(board.after(move), left, moves - 1)
    }
  }
}

proof fn solved_needs_no_calls(board: Board, deadlocks: [u8]) {
  require board.is_valid(), board.is_solved(), board.has_deadlocks(deadlocks)
  claim board.calls_needed(deadlocks.size) == 0

  solved_has_no_direct_calls(board)
  if deadlocks.size > 0 { prove has_bit(deadlocks[0], deadlocks[0].trailing_zeros()) }
  prove deadlocks.size == 0
  prove board.inode_gaps() == 0
  prove board.block_gaps() == 0
  prove board.slot_gaps() == 0
}

// Whether a move puts its inode somewhere wrong, takes a name from it that it needs, or spoils it.
spec fn Board.can_end_deadlock(self, move: Move) -> Bool {
  match move {
    :link(_, _) | :rename(_, _) => @adds_name(move, false)
    :remove(_) | :append(_) => @gain(move) <= 0 and @is_intact(@now.subject(move))
    else => false
  }
}

spec fn Board.deadlocks_left(self, move: Move, deadlocks: [u8]) -> [u8] {
  at = deadlocks.find_where(inodes => has_bit(inodes, @now.subject(move))) else return deadlocks
  if @can_end_deadlock(move) { deadlocks.without(at) } else { deadlocks }
}

proof fn deadlocks_after(board: Board, move: Move, deadlocks: [u8]) {
  spec left = board.deadlocks_left(move, deadlocks)

  require board.is_valid(), board.now.has_room_for(move), board.has_deadlocks(deadlocks)

  claim board.after(move).has_deadlocks(left)
  claim left.size >= deadlocks.size - Int(board.can_end_deadlock(move))

  subject = board.now.subject(move)
  prove every at in 0..deadlocks.size {
    if not (board.can_end_deadlock(move) and has_bit(deadlocks[at], subject)) {
      board.after(move).is_deadlock(deadlocks[at])
    }
  } by {
    deadlock_stays(board, move, deadlocks[at])
  }
}

proof fn deadlock_stays(board: Board, move: Move, inodes: u8) {
  require board.is_valid(), board.now.has_room_for(move), board.is_deadlock(inodes)
  require not (board.can_end_deadlock(move) and has_bit(inodes, board.now.subject(move)))
  claim board.after(move).is_deadlock(inodes)

  leaves_the_rest(board, move)
  prove not has_bit(inodes, root)
  if has_bit(inodes, board.now.subject(move)) {
    prove board.has_to_move(board.now.subject(move))
    prove move is :append(_) | :truncate(_)
    prove board.after(move).is_intact(board.now.subject(move))
  }

  prove every inode in 0..inode_count {
    if has_bit(inodes, inode) { board.after(move).has_to_move(inode) }
  }
}

proof fn calls_needed_after(board: Board, move: Move, deadlocks: Int, left: Int) {
  require board.is_valid(), board.now.has_room_for(move)
  require left >= max(deadlocks - Int(board.can_end_deadlock(move)), 0)
  claim board.after(move).calls_needed(left) >= board.calls_needed(deadlocks) - 1

  (inode, next) = (board.now.subject(move), board.after(move))
  direct_calls_after(board, move)
  inode_gaps_after(board, move)
  block_gaps_after(board, move)
  slot_gaps_after(board, move)
  leaves_the_rest(board, move)
  prove if move is :append(_) and not board.is_intact(inode) { board.has_spare_file() }
  prove board.gain(move) < 0 or not next.has_spare_file() or board.has_spare_file()
}

proof fn inode_gaps_after(board: Board, move: Move) {
  require board.is_valid(), board.now.has_room_for(move)
  claim board.after(move).inode_gaps()
    >= board.inode_gaps() - Int(move is :create(_) | :mkdir(_) and board.gain(move) < 0)

  next = board.after(move)
  leaves_the_rest(board, move)
  count_after(
    inode_count,
    inode => board.is_inode_gap(inode),
    inode => next.is_inode_gap(inode),
    board.now.subject(move),
  )
}

proof fn block_gaps_after(board: Board, move: Move) {
  require board.is_valid(), board.now.has_room_for(move)
  claim board.after(move).block_gaps()
    >= board.block_gaps() - Int(
      move is :append(_) | :mkdir(_) and not board.after(move).is_intact(board.now.subject(move))
    )

  (next, taken) = (board.after(move), board.now.free_block() else 0)
  leaves_the_rest(board, move)
  subject = board.now.subject(move)
  prove every block in 0..block_count {
    if block != taken and next.now.records[subject].has_block(block) {
      board.now.records[subject].has_block(block)
        and (board.is_intact(subject) or not next.is_intact(subject))
    }
  }

  prove every block in 0..block_count {
    block == taken or not next.keeps_block(block) or board.keeps_block(block)
  }

  count_after(
    block_count,
    block => board.is_block_gap(block),
    block => next.is_block_gap(block),
    taken,
  )
}

proof fn slot_gaps_after(board: Board, move: Move) {
  require board.is_valid(), board.now.has_room_for(move)
  claim board.after(move).slot_gaps() >= board.slot_gaps() - Int(board.adds_name(move, false))

  (next, to) = (board.after(move), move.new_place() else 0)
  leaves_the_rest(board, move)
  prove every place in 0..place_count {
    place == to or not board.is_slot_gap(place) or next.is_slot_gap(place)
  } by {
    cases move
  }

  count_after(place_count, place => board.is_slot_gap(place), place => next.is_slot_gap(place), to)
  cases move
}
