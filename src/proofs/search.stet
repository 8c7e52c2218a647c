// What the search has ruled out at each point, and why its cuts lose nothing.
part of search

// Whether no answer has been found yet, and all that's remembered is true.
spec fn Search.is_open(self, goal: Goal) -> Bool {
  @trail.is_empty()
    and every from, allowance in @too_few { not from.board(goal).can_solve(allowance) }
}

spec fn Search.has_settled(self, turn: Turn, goal: Goal) -> Bool {
  if @trail.is_empty() {
    @is_open(goal) and not turn.from.board(goal).can_solve(turn.allowance)
  } else {
    @trail.size <= turn.allowance
  }
}

// A smaller allowance has always been ruled out already.
spec fn Turn.is_valid(self, goal: Goal) -> Bool {
  start = @from.board(goal)
  @from.is_valid(goal)
    and @allowance != 0
    and @is_tight == (start.direct_calls() == @allowance)
    and not start.can_solve(@allowance - 1)
}

inline spec fn Turn.now(self, goal: Goal) -> Tree { @from.board(goal).now }

spec fn Turn.has_next_places(self, goal: Goal, places: Places) -> Bool {
  every place in 0..place_count { is_in(places, place) == @now(goal).is_next(place) }
}

spec fn Turn.fails_with(self, goal: Goal, move: Move) -> Bool {
  not (@now(goal).allows(move) and @from.board(goal).after(move).can_solve(@allowance - 1))
}

// Each of these says that some moves all fail, apart from those that are left to try.

spec fn Turn.new_inodes_fail(self, goal: Goal, left: Places) -> Bool {
  every to in 0..place_count {
    is_in(left, to) or (@fails_with(goal, :create(to)) and @fails_with(goal, :mkdir(to)))
  }
}

spec fn Turn.files_fail(self, goal: Goal, left: u64) -> Bool {
  every file in 0..inode_count {
    is_in(left, file)
      or (@fails_with(goal, :append(file))
        and @fails_with(goal, :truncate(file))
        and @links_fail(goal, file, 0))
  }
}

spec fn Turn.links_fail(self, goal: Goal, file: Inode, left: Places) -> Bool {
  every to in 0..place_count { is_in(left, to) or @fails_with(goal, :link(file, to)) }
}

spec fn Turn.names_fail(self, goal: Goal, left: Places) -> Bool {
  every from in 0..place_count {
    is_in(left, from) or (@fails_with(goal, :remove(from)) and @renames_fail(goal, from, 0))
  }
}

spec fn Turn.renames_fail(self, goal: Goal, from: Place, left: Places) -> Bool {
  every to in 0..place_count { is_in(left, to) or @fails_with(goal, :rename(from, to)) }
}

proof fn every_move_fails(turn: Turn, goal: Goal) {
  require turn.is_valid(goal),
    turn.new_inodes_fail(goal, 0),
    turn.files_fail(goal, 0),
    turn.names_fail(goal, 0)
  claim not turn.from.board(goal).can_solve(turn.allowance)

  prove every move: Move { turn.fails_with(goal, move) } by { cases move }
}

proof fn before_a_move(turn: Turn, goal: Goal, move: Move) {
  spec start = turn.from.board(goal)
  spec next = start.after(move)

  require turn.is_valid(goal), start.now.allows(move)

  claim not next.can_solve(turn.allowance - 2)
  claim if next.direct_calls() >= turn.allowance { turn.fails_with(goal, move) }
  claim if turn.is_tight
      and can_go_first(move)
      and next.direct_calls() < turn.allowance
      and turn.fails_with(goal, move) {
    not start.can_solve(turn.allowance)
  }

  before = turn.from.board(goal)
  board.stays_valid(before, move)
  board.direct_calls_after(before, move)
  board.takes_its_direct_calls(before.after(move), turn.allowance - 1)
  if can_go_first(move) and before.gain(move) > 0 { board.can_go_first(before, move) }
}

// With no call to spare, a name has to go where the goal has its inode.
proof fn stray_name_fails(turn: Turn, goal: Goal, move: Move, to: Place) {
  spec start = turn.from.board(goal)

  require turn.is_valid(goal), move.new_place() == to

  claim if turn.is_tight and start.goal.spots[to].inode != start.now.subject(move) {
    turn.fails_with(goal, move)
  }

  if not turn.now(goal).allows(move) { return }
  before_a_move(turn, goal, move)
  board.direct_calls_after(turn.from.board(goal), move)
}

proof fn other_links_fail(turn: Turn, goal: Goal, file: Inode, places: Places) {
  require turn.is_valid(goal), turn.has_next_places(goal, places)
  claim turn.links_fail(goal, file, places & goal.places_for(file, turn.is_tight))

  prove every to in 0..place_count {
    is_in(places & goal.places_for(file, turn.is_tight), to)
      or turn.fails_with(goal, :link(file, to))
  } by {
    stray_name_fails(turn, goal, :link(file, to), to)
  }
}

proof fn other_renames_fail(turn: Turn, goal: Goal, from: Place, places: Places) {
  spec offered = places & goal.places_for(turn.from.shape.at(from), turn.is_tight)

  require turn.is_valid(goal), turn.has_next_places(goal, places)

  claim turn.renames_fail(goal, from, offered)

  prove every to in 0..place_count {
    is_in(places & goal.places_for(turn.from.shape.at(from), turn.is_tight), to)
      or turn.fails_with(goal, :rename(from, to))
  } by {
    stray_name_fails(turn, goal, :rename(from, to), to)
  }
}

proof fn no_calls_without_moves(start: Board, from: Volume, to: Volume, count: Int) {
  require start.is_valid(), start.tracks(from.contents(), to.contents()), not start.can_solve(count)
  claim not can_be_done(from, to, count)

  prove every made: List<Call> {
    if calls.replay(from, made) == to { made.size > count }
  } by {
    board.calls_are_moves(start, from, made, to)
    if made.size <= count { board.more_moves_will_do(start, made.size, count) }
  }
}
