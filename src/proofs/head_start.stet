// Why the search can give up when, with no call to spare, a create, a mkdir or an append leads
// nowhere. Such a move gives a head start: it only takes what the goal has there. A board with a
// head start can copy any answer of the other's, and skip the moves that it has already made.
part of board

// Whether this has all that the other has, and anything more that it has can stay. An inode that
// has an extra name has no wrong one, which could have been renamed to it.
spec fn Board.is_ahead_of(self, other: Board) -> Bool {
  @goal == other.goal and @is_ahead_in_records(other) and @is_ahead_in_spots(other)
}

spec fn Board.is_ahead_in_records(self, other: Board) -> Bool {
  every inode in 0..inode_count {
    (record, behind) = (@now.records[inode], other.now.records[inode])
    record == behind
      or (@is_intact(inode)
        and (behind.kind == free_kind
          or (record.kind == file_kind
            and behind.second == 0
            and (behind == Record { kind: file_kind }
              or behind == Record { ..record, second: 0 }))))
  }
}

spec fn Board.is_ahead_in_spots(self, other: Board) -> Bool {
  every place in 0..place_count {
    spot = @now.spots[place]
    spot == other.now.spots[place]
      or (other.now.spots[place].inode == 0
        and spot.is_kept
        and spot.holds_up is none
        and other.has_only_right_names(spot.inode))
  }
}

spec fn Board.has_only_right_names(self, inode: Int) -> Bool {
  every place in 0..place_count {
    @now.spots[place].inode != inode or @now.spots[place].is_kept
  }
}

spec fn Board.differs_from(self, other: Board) -> Bool {
  (any inode in 0..inode_count { @now.records[inode] != other.now.records[inode] })
    or any place in 0..place_count { @now.spots[place] != other.now.spots[place] }
}

pub proof fn can_go_first(board: Board, move: Move) {
  spec moves = board.direct_calls()

  require board.is_valid(), board.now.has_room_for(move), board.gain(move) > 0
  require move is :create(_) | :mkdir(_) | :append(_)

  claim if board.can_solve(moves) { board.after(move).can_solve(moves - 1) }

  next = board.after(move)
  stays_valid(board, move)
  prove next.now.records[board.now.subject(move)] != board.now.records[board.now.subject(move)]
  head_start_saves_a_move(next, board, board.direct_calls())
}

proof fn head_start_saves_a_move(ahead: Board, behind: Board, moves: Int) {
  require ahead.is_valid(),
    behind.is_valid(),
    ahead.is_ahead_of(behind),
    behind.direct_calls() >= moves
  claim if behind.can_solve(moves) { ahead.can_solve(moves - Int(ahead.differs_from(behind))) }
  decreases moves

  if not ahead.differs_from(behind) { return }

  prove not behind.is_solved()
  if moves <= 0 { return }
  prove every move: Move {
    if behind.now.allows(move) and behind.after(move).can_solve(moves - 1) {
      ahead.can_solve(moves - 1)
    }
  } by {
    next = behind.after(move)
    stays_valid(behind, move)
    direct_calls_after(behind, move)
    takes_its_direct_calls(next, moves - 1)

    // There's no call to spare, so every move of an answer does one of the direct jobs.
    prove behind.gain(move) == 1 by { cases move }
    if ahead.copy_of(behind, move) is some(same) {
      copy_is_allowed(ahead, behind, move, same)
      copy_stays_ahead(ahead, behind, move, same)
      head_start_saves_a_move(ahead.after(same), next, moves - 1)
    } else {
      skipping_stays_ahead(ahead, behind, move)
      head_start_saves_a_move(ahead, next, moves - 1)
      more_moves_will_do(ahead, moves - 2, moves - 1)
    }
  }
}

// Returns the move that does the same job here as this one does on the other board, or none if
// that job is done. A file that's already been made only needs a link.
spec fn Board.copy_of(self, behind: Board, move: Move) -> Move? {
  inode = behind.now.subject(move)
  if move.new_place() is some(to) and @now.spots[to].inode != 0 { return none }
  if @now.records[inode] == behind.now.records[inode] { return move }
  match move {
    :create(to) => :link(inode, to)
    :append(_) => none
    else => move
  }
}

// What a move has to be like to do one of the direct jobs.
proof fn gaining_move(board: Board, move: Move) {
  spec inode = board.now.subject(move)
  spec next = board.after(move)

  require board.is_valid(), board.now.has_room_for(move), board.gain(move) == 1

  claim if move.new_place() is some(to) {
    next.now.spots[to] == Spot { inode, is_kept: true }
      and board.goal.spots[to].inode == inode
      and not board.is_held_up(to)
      and board.keeps(to / slot_count)
      and next.keeps(inode)
  }

  claim if move.old_place() is some(from) { not board.now.spots[from].is_kept }
  claim if move is :create(_) | :mkdir(_) | :append(_) { next.is_intact(inode) }
  claim if move is :truncate(_) { board.is_spoiled(inode) }
  claim if move is :remove(_) and not next.now.has_name(inode) { not board.is_intact(inode) }
}

proof fn skipping_stays_ahead(ahead: Board, behind: Board, move: Move) {
  require ahead.is_valid(), behind.is_valid(), ahead.is_ahead_of(behind)
  require behind.now.has_room_for(move), behind.gain(move) == 1, ahead.copy_of(behind, move) is none
  claim ahead.is_ahead_of(behind.after(move))

  gaining_move(behind, move)
  leaves_the_rest(behind, move)
  prove move is not :rename(_, _)
  prove ahead.is_ahead_in_records(behind.after(move)) by { cases move }
}

proof fn copy_is_allowed(ahead: Board, behind: Board, move: Move, same: Move) {
  require ahead.is_valid(), behind.is_valid(), ahead.is_ahead_of(behind)
  require behind.now.allows(move), behind.gain(move) == 1, ahead.copy_of(behind, move) == same
  claim ahead.now.allows(same) and ahead.now.subject(same) == behind.now.subject(move)
  claim if move is :mkdir(_) | :append(_) { ahead.now.free_block() == behind.now.free_block() }

  inode = behind.now.subject(move)
  gaining_move(behind, move)
  leaves_the_rest(behind, move)
  prove if move.new_place() is some(to) { ahead.now.is_next(to) }
  prove if move is :mkdir(_) { ahead.now.kind(inode) == free_kind } by {
    prove if ahead.now.kind(inode) != free_kind { ahead.now.has_name(inode) }
  }

  prove if move is :create(_) | :mkdir(_) and ahead.now.kind(inode) == free_kind {
    ahead.now.free_inode() == inode
  }

  if move is :mkdir(_) | :append(_) {
    block = behind.now.free_block() else return
    prove ahead.goal.records[inode].has_block(block) by { cases move }
    prove not ahead.now.uses_block(block)
    prove every lower in 0..block { ahead.now.uses_block(lower) }
  }

  if move is :rename(_, _) {
    prove every place in 0..place_count {
      ahead.now.spots[place] == behind.now.spots[place]
        or behind.now.kind(ahead.now.spots[place].inode) != directory_kind
    } by {
      prove if behind.now.kind(ahead.now.spots[place].inode) != free_kind
          and ahead.now.spots[place].inode != 0 {
        behind.now.has_name(ahead.now.spots[place].inode)
      }
    }

    prove every set: u8 {
      if behind.now.has_parents(set) { ahead.now.has_parents(set) }
    }
  }

  if move is :remove(from) and behind.now.kind(inode) == directory_kind {
    prove not behind.after(move).now.has_name(inode)
    prove not ahead.keeps(inode)
  }

  cases move
}

proof fn copy_stays_ahead(ahead: Board, behind: Board, move: Move, same: Move) {
  require ahead.is_valid(), behind.is_valid(), ahead.is_ahead_of(behind), ahead.differs_from(behind)
  require behind.now.allows(move), behind.gain(move) == 1, ahead.copy_of(behind, move) == same
  claim ahead.after(same).is_ahead_of(behind.after(move))
    and ahead.after(same).differs_from(behind.after(move))

  (inode, still_ahead, next) = (behind.now.subject(move), ahead.after(same), behind.after(move))
  copy_is_allowed(ahead, behind, move, same)
  gaining_move(behind, move)
  leaves_the_rest(behind, move)
  leaves_the_rest(ahead, same)
  prove same.new_place() == move.new_place() and same.old_place() == move.old_place()
  if move.new_place() is some(to) {
    prove still_ahead.now.spots[to] == next.now.spots[to] by { cases move }
  }

  prove still_ahead.is_ahead_in_spots(next)
  if move is :remove(_) {
    prove still_ahead.now.has_name(inode) == next.now.has_name(inode)
  }

  prove still_ahead.is_ahead_in_records(next) by { cases move }
  prove if ahead.now.records[inode] != behind.now.records[inode] {
    still_ahead.differs_from(next)
  } by {
    cases move
  }
}
