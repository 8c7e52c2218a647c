// What the estimate counts, and why a board takes at least that many moves: the count is 0 when the
// board is solved, and no move lowers it by more than one.
part of board

// The direct calls

pub spec fn Board.is_missing(self, place: Int) -> Bool {
  0 <= place < place_count and @goal.spots[place].inode != 0 and not @now.spots[place].is_kept
}

pub spec fn Board.needs_block(self, block: Int) -> Bool {
  block >= first_data_block and @goal.uses_block(block) and not @keeps_block(block)
}

pub spec fn Board.needs_inode(self, inode: Int) -> Bool {
  @goal.kind(inode) != free_kind and not @keeps(inode)
}

pub spec fn Board.needs_directory(self, inode: Int) -> Bool {
  @goal.kind(inode) == directory_kind and not @keeps(inode)
}

pub spec fn Board.is_spoiled(self, inode: Int) -> Bool {
  0 <= inode < inode_count and @now.records[inode].is_spoiled
}

pub spec fn Board.extra_links_of(self, inode: Int) -> Int {
  max(@now.links(inode) - @links_wanted(inode), 0)
}

pub spec fn Board.missing_names(self) -> Int {
  range_list(0, place_count).count(place => @is_missing(place))
}

pub spec fn Board.new_blocks(self) -> Int {
  range_list(0, block_count).count(block => @needs_block(block))
}

pub spec fn Board.new_directories(self) -> Int {
  range_list(0, inode_count).count(inode => @needs_directory(inode))
}

pub spec fn Board.spoiled_files(self) -> Int {
  range_list(0, inode_count).count(inode => @is_spoiled(inode))
}

pub spec fn Board.extra_links(self) -> Int {
  range_list(0, inode_count).sum(inode => @extra_links_of(inode))
}

pub spec fn Board.direct_calls(self) -> Int {
  @missing_names() + @extra_links() + @new_blocks() - @new_directories() + @spoiled_files()
}

// Whether a move adds a name that can't stay, or one that can.
pub spec fn Board.adds_name(self, move: Move, is_kept: Bool) -> Bool {
  move.new_place() is some(to) and @after(move).now.spots[to].is_kept == is_kept
}

// The most that a move can take off the direct calls. It's 1 only if the move does one of their
// jobs.
pub spec fn Board.gain(self, move: Move) -> Int {
  (inode, next, named) = (@now.subject(move), @after(move), Int(@adds_name(move, true)))
  match move {
    :create(_) | :mkdir(_) => if next.keeps(inode) { named } else { -1 }
    :append(_) => if not @is_intact(inode) { 0 } else if next.is_intact(inode) { 1 } else { -1 }
    :truncate(_) => Int(@is_spoiled(inode))
    :link(_, _) => named - Int(@now.links(inode) >= @links_wanted(inode))
    :remove(from) => Int(
      @now.links(inode) > @links_wanted(inode) or (@is_spoiled(inode) and not next.keeps(inode))
    ) - Int(@now.spots[from].is_kept)
    :rename(from, _) => named - Int(@now.spots[from].is_kept)
  }
}

pub proof fn direct_calls_after(board: Board, move: Move) {
  require board.is_valid(), board.now.has_room_for(move)
  claim board.after(move).direct_calls() >= board.direct_calls() - board.gain(move)

  (inode, next) = (board.now.subject(move), board.after(move))
  leaves_the_rest(board, move)
  missing_names_after(board, move)
  appends_after(board, move)
  sum_differs_at(
    range_list(0, inode_count),
    inode,
    other => board.extra_links_of(other),
    other => next.extra_links_of(other),
  )
  count_after(inode_count, other => board.is_spoiled(other), other => next.is_spoiled(other), inode)
  prove if board.now.kind(inode) == free_kind { board.now.links(inode) == 0 }
  prove if inode != root and board.goal.kind(inode) != free_kind { board.goal.links(inode) > 0 }
  prove if move is :remove(_) and not next.now.has_name(inode) { next.now.links(inode) == 0 }
  cases move
}

proof fn missing_names_after(board: Board, move: Move) {
  require board.is_valid(), board.now.has_room_for(move)
  claim board.after(move).missing_names()
    >= board.missing_names()
      - Int(board.adds_name(move, true))
      + Int(move.old_place() is some(from) and board.now.spots[from].is_kept)

  next = board.after(move)
  (to, from) = (move.new_place() else 0, move.old_place() else 0)
  count_after(
    place_count,
    place => board.is_missing(place),
    place => board.is_missing(place) and (place != to or next.is_missing(to)),
    to,
  )
  count_after(
    place_count,
    place => board.is_missing(place) and (place != to or next.is_missing(to)),
    place => next.is_missing(place),
    from,
  )
}

// A directory and its block are kept or lost together, so only an append changes this.
proof fn appends_after(board: Board, move: Move) {
  spec next = board.after(move)

  require board.is_valid(), board.now.has_room_for(move)

  claim next.new_blocks() - next.new_directories()
    >= board.new_blocks()
      - board.new_directories()
      - Int(move is :append(file) and next.is_intact(file))

  (inode, after) = (board.now.subject(move), board.after(move))
  leaves_the_rest(board, move)
  block = if move is :remove(_) {
    board.now.records[inode].first
  } else {
    board.now.free_block() else 0
  }

  count_after(
    block_count,
    other => board.needs_block(other),
    other => after.needs_block(other),
    block,
  )
  count_after(
    inode_count,
    other => after.needs_directory(other),
    other => board.needs_directory(other),
    inode,
  )
}

pub proof fn solved_has_no_direct_calls(board: Board) {
  require board.is_valid(), board.is_solved()
  claim board.direct_calls() == 0

  prove every inode in 0..inode_count { board.now.links(inode) == board.goal.links(inode) } by {
    prove board.now.spots.map(spot => spot.inode) == board.goal.spots.map(spot => spot.inode)
    prove board.now.spots.map(spot => spot.inode).count(each => each == inode)
      == board.now.spots.count(spot => spot.inode == inode)
    prove board.goal.spots.map(spot => spot.inode).count(each => each == inode)
      == board.goal.spots.count(spot => spot.inode == inode)
  }

  prove every inode in 0..inode_count { board.extra_links_of(inode) == 0 }
  prove board.extra_links() == 0
  prove board.missing_names() == 0
  prove board.new_blocks() == 0
  prove board.new_directories() == 0
  prove board.spoiled_files() == 0
}

pub proof fn takes_its_direct_calls(board: Board, moves: Int) {
  require board.is_valid()
  claim if board.can_solve(moves) { board.direct_calls() <= moves }
  decreases moves

  if board.is_solved() { solved_has_no_direct_calls(board) }
  if moves > 0 {
    prove every move: Move {
      if board.now.allows(move) and board.after(move).can_solve(moves - 1) {
        board.direct_calls() <= moves
      }
    } by {
      stays_valid(board, move)
      direct_calls_after(board, move)
      takes_its_direct_calls(board.after(move), moves - 1)
    }
  }
}

// If whatever passed one test passes another, apart from one item, only that can lower the count.
proof fn count_after(size: Int, before: fn(Int) -> Bool, after: fn(Int) -> Bool, changed: Int) {
  require every item in 0..size { item == changed or not before(item) or after(item) }
  claim range_list(0, size).count(after)
    >= range_list(0, size).count(before)
      + if 0 <= changed < size { Int(after(changed)) - Int(before(changed)) } else { 0 }
  decreases size

  if size > 0 { count_after(size - 1, before, after, changed) }
}
