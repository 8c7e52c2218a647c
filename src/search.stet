// Finds the shortest sequence of calls that turns one volume into another.
//
// This is iterative deepening A*: a depth-first search with a growing allowance of calls, which
// gives up on a position as soon as its differences from the goal need more calls than are left.
// Of several shortest answers it finds the first, in the order that it tries the moves.
import ./bits { is_in, items }
import ./call_paths { call_for }
import ./calls { Call, can_be_done }
import ./estimate { calls_needed, direct_calls }
import ./labels
import ./layout { Inode, Place, inode_count, place_count }
import ./position { Goal, Move, Places, Position }
import ./proofs/board { Board, Tree }
import ./volume { Volume }

part proofs/search

// Returns none if it takes more than `limit` calls.
pub fn shortest(from: Volume, goal: Volume, limit: Size) -> List<Call>? {
  claim if result is some(found) { found.size <= limit and calls.replay(from, found) == goal }
  claim not can_be_done(from, goal, (result?.size else limit + 1) - 1)

  found = to_calls(from, try shortest_moves(from, goal, limit), goal)
  if found.size > limit or not calls.explains(from, found, goal) {
    panic("the search only finds right answers")
  }

  found
}

pub fn can_reach(from: Volume, goal: Volume, limit: Size) -> Bool {
  claim result or not can_be_done(from, goal, limit)

  shortest_moves(from, goal, limit) is not none
}

fn shortest_moves(from: Volume, to: Volume, limit: Size) -> List<Move>? {
  claim not can_be_done(from, to, (result?.size else limit + 1) - 1)

  (start, goal) = position.compare(from, to)
  moves = solve(start, goal, limit)
  proof no_calls_without_moves(start.board(goal), from, to, (moves?.size else limit + 1) - 1)
  moves
}

fn solve(start: Position, goal: Goal, limit: Size) -> List<Move>? {
  proved require start.is_valid(goal)
  claim not start.board(goal).can_solve((result?.size else limit + 1) - 1)

  var search = Search {}
  fewest = direct_calls(start, goal)
  proof board.takes_its_direct_calls(start.board(goal), min(fewest - 1, limit))
  for allowance in fewest..limit + 1 {
    // Every smaller allowance has been ruled out.
    invariant search.is_open(goal) and not start.board(goal).can_solve(min(allowance - 1, limit))

    if search.can_finish(start, goal, allowance) {
      search.trail.reverse()
      proof board.more_moves_will_do(start.board(goal), search.trail.size - 1, allowance - 1)
      return search.trail
    }
  }

  none
}

type Search {
  // The moves of the answer, once one is found, with the last move first.
  trail: List<Move> = [],

  // For positions that were hard to rule out, the largest allowance that wasn't enough. Calls often
  // commute, so most positions are reached many times.
  too_few: Map<Position, Int> = Map(),
  visits: Int = 0,
}

// A position that's ruled out in fewer visits is cheaper to search again than to remember.
const visits_worth_saving = 2

// The allowance has to cover the position's direct calls, so only the goal comes with none.
simd fn Search.can_finish(edit self, from: Position, goal: Goal, allowance: Int) -> Bool {
  spec start = from.board(goal)
  proved require @is_open(goal),
    from.is_valid(goal),
    start.direct_calls() <= allowance,
    not start.can_solve(allowance - 1)
  claim if result {
    @trail.size <= allowance
  } else {
    @is_open(goal) and not start.can_solve(allowance)
  }

  if allowance == 0 { return true }
  needed = calls_needed(from, goal)
  if needed > allowance { return false }

  @visits += 1
  if not @too_few.is_empty() and @too_few.get(from) is some(too_few) and allowance <= too_few {
    proof board.more_moves_will_do(from.board(goal), allowance, too_few)
    return false
  }

  first_visit = @visits
  @try_moves(Turn { from, allowance, is_tight: direct_calls(from, goal) == allowance }, goal)

  // The moves may have stopped early without an answer, so only the trail can tell.
  is_found = not @trail.is_empty()
  if not is_found and @visits - first_visit >= visits_worth_saving { @too_few[from] = allowance }
  is_found
}

// A position whose moves are being tried. It's tight if there's no call to spare.
data Turn { from: Position, allowance: Int, is_tight: Bool }

// Tries each legal move until one settles the turn. The order decides which of several shortest
// answers a hint comes from.
inline fn Search.try_moves(edit self, turn: Turn, goal: Goal) {
  proved require @is_open(goal), turn.is_valid(goal)
  claim @has_settled(turn, goal)

  places = turn.from.shape.next_places()
  if @try_new_inodes(turn, goal, places)
      or @try_files(turn, goal, places)
      or @try_names(turn, goal, places) {
    return
  }

  proof every_move_fails(turn, goal)
}

inline fn Search.try_new_inodes(edit self, turn: Turn, goal: Goal, places: Places) -> Bool {
  proved require @is_open(goal), turn.is_valid(goal), turn.has_next_places(goal, places)
  claim if result {
    @has_settled(turn, goal)
  } else {
    @is_open(goal) and turn.new_inodes_fail(goal, 0)
  }

  proof position.shape_reads_alike(turn.from, goal)
  shape = turn.from.shape
  if not shape.has_free_inode() { return false }
  for to in items(places) {
    invariant @is_open(goal) and _rest.is_within(places) and turn.new_inodes_fail(goal, _rest.left)

    if @settles(turn, goal, :create(to)) { return true }
    if shape.has_free_block() and @settles(turn, goal, :mkdir(to)) { return true }
  }

  false
}

inline fn Search.try_files(edit self, turn: Turn, goal: Goal, places: Places) -> Bool {
  proved require @is_open(goal), turn.is_valid(goal), turn.has_next_places(goal, places)
  claim if result { @has_settled(turn, goal) } else { @is_open(goal) and turn.files_fail(goal, 0) }

  proof position.shape_reads_alike(turn.from, goal)
  shape = turn.from.shape
  for file in items(shape.files) {
    invariant @is_open(goal) and _rest.is_within(shape.files) and turn.files_fail(goal, _rest.left)

    if shape.can_append(file) and @settles(turn, goal, :append(file)) { return true }
    if shape.pointers_of(file) != 0 and @settles(turn, goal, :truncate(file)) { return true }
    if @try_links(turn, goal, file, places) { return true }
  }

  false
}

inline fn Search.try_links(edit self, turn: Turn, goal: Goal, file: Inode, places: Places) -> Bool {
  proved require @is_open(goal),
    turn.is_valid(goal),
    turn.has_next_places(goal, places),
    turn.now(goal).kind(file) == layout.file_kind
  claim if result {
    @has_settled(turn, goal)
  } else {
    @is_open(goal) and turn.links_fail(goal, file, 0)
  }

  proof other_links_fail(turn, goal, file, places)
  for to in items(places & goal.places_for(file, turn.is_tight)) {
    invariant @is_open(goal) and _rest.is_within(places) and turn.links_fail(goal, file, _rest.left)

    if @settles(turn, goal, :link(file, to)) { return true }
  }

  false
}

inline fn Search.try_names(edit self, turn: Turn, goal: Goal, places: Places) -> Bool {
  proved require @is_open(goal), turn.is_valid(goal), turn.has_next_places(goal, places)
  claim if result { @has_settled(turn, goal) } else { @is_open(goal) and turn.names_fail(goal, 0) }

  proof position.shape_reads_alike(turn.from, goal)
  shape = turn.from.shape
  for from in items(shape.names()) {
    invariant @is_open(goal)
      and _rest.is_within(shape.names())
      and turn.names_fail(goal, _rest.left)

    if shape.is_empty(shape.inode_in(from)) and @settles(turn, goal, :remove(from)) { return true }
    if @try_renames(turn, goal, from, places) { return true }
  }

  false
}

inline fn Search.try_renames(
  edit self,
  turn: Turn,
  goal: Goal,
  from: Place,
  places: Places,
) -> Bool {
  proved require @is_open(goal),
    turn.is_valid(goal),
    turn.has_next_places(goal, places),
    turn.now(goal).spots[from].inode != 0
  claim if result {
    @has_settled(turn, goal)
  } else {
    @is_open(goal) and turn.renames_fail(goal, from, 0)
  }

  proof position.shape_reads_alike(turn.from, goal)
  proof other_renames_fail(turn, goal, from, places)
  inode = turn.from.shape.inode_in(from)
  for to in items(places & goal.places_for(inode, turn.is_tight)) {
    invariant @is_open(goal)
      and _rest.is_within(places)
      and turn.renames_fail(goal, from, _rest.left)

    if turn.from.shape.is_inside(to, inode) { continue }
    if @settles(turn, goal, :rename(from, to)) { return true }
  }

  false
}

// Returns true if the move starts an answer, or shows that there's none.
inline fn Search.settles(edit self, turn: Turn, goal: Goal, move: Move) -> Bool {
  proved require @is_open(goal), turn.is_valid(goal), turn.now(goal).allows(move)
  claim if result {
    @has_settled(turn, goal)
  } else {
    @is_open(goal) and turn.fails_with(goal, move)
  }

  proof before_a_move(turn, goal, move)
  next = turn.from.after(goal, move)
  if direct_calls(next, goal) >= turn.allowance { return false }
  if @can_finish(next, goal, turn.allowance - 1) {
    @trail.push(move)
    return true
  }

  turn.is_tight and can_go_first(move)
}

// With no call to spare, these only take what's theirs at the goal. That's never in another call's
// way, so if there's no answer that starts with one, there's none at all.
fn can_go_first(move: Move) -> Bool { move is :create(_) | :mkdir(_) | :append(_) }

fn to_calls(from: Volume, moves: [Move], goal: Volume) -> List<Call> {
  claim result.size == moves.size

  var current = from, found = List<Call>()
  found.reserve(moves.size)
  for move in moves {
    operation = labels.operation_for(move, current, goal)
    found.push(call_for(operation, current))
    current.apply(operation) catch _ { panic("the search only makes legal moves") }
  }

  found
}
