// Finds the shortest sequence of calls that turns one volume into another.
//
// This is iterative deepening A*: a depth-first search with a growing allowance of calls, which
// gives up on a position as soon as its differences from the goal need more calls than are left.
// Of several shortest answers it finds the first, in the order that it tries the moves.
import ./bits { items }
import ./calls { Call }
import ./estimate { calls_needed, direct_calls }
import ./labels
import ./position { Goal, Move, Places, Position }
import ./volume { Volume }

// Returns none if it takes more than `limit` calls.
pub fn shortest(from: Volume, goal: Volume, limit: Size) -> List<Call>? {
  claim if result is some(found) { found.size <= limit and calls.replay(from, found) == goal }

  found = to_calls(from, try shortest_moves(from, goal, limit), goal)
  if found.size > limit or not calls.explains(from, found, goal) {
    panic("the search only finds right answers")
  }

  found
}

pub fn can_reach(from: Volume, goal: Volume, limit: Size) -> Bool {
  shortest_moves(from, goal, limit) is not none
}

fn shortest_moves(from: Volume, to: Volume, limit: Size) -> List<Move>? {
  (start, goal) = position.compare(from, to)
  var search = Search {}
  for allowance in direct_calls(start, goal)..=limit {
    if search.can_finish(start, goal, allowance) {
      search.trail.reverse()
      return search.trail
    }
  }

  none
}

type Search {
  // The moves of the answer, once one is found, with the last move first.
  trail: List<Move> = [],

  // For positions that were hard to rule out, the largest allowance that wasn't enough. Calls often
  // commute, so most positions are reached many times.
  too_few: Map<Position, Int> = Map(),
  visits: Int = 0,
}

// A position that's ruled out in fewer visits is cheaper to search again than to remember.
const visits_worth_saving = 2

// The allowance has to cover the position's direct calls, so only the goal comes with none.
simd fn Search.can_finish(edit self, from: Position, goal: Goal, allowance: Int) -> Bool {
  if allowance == 0 { return true }
  if calls_needed(from, goal) > allowance { return false }
  @visits += 1
  if not @too_few.is_empty() and allowance <= (@too_few.get(from) else 0) { return false }

  first_visit = @visits
  @try_moves(Turn { from, allowance, is_tight: direct_calls(from, goal) == allowance }, goal)

  // The moves may have stopped early without an answer, so only the trail can tell.
  is_found = not @trail.is_empty()
  if not is_found and @visits - first_visit >= visits_worth_saving { @too_few[from] = allowance }
  is_found
}

// A position whose moves are being tried. It's tight if there's no call to spare.
data Turn { from: Position, allowance: Int, is_tight: Bool }

// Tries each legal move until one settles the turn. The order decides which of several shortest
// answers a hint comes from.
inline fn Search.try_moves(edit self, turn: Turn, goal: Goal) {
  places = turn.from.shape.next_places()
  _ = @try_new_inodes(turn, goal, places)
    or @try_files(turn, goal, places)
    or @try_names(turn, goal, places)
}

inline fn Search.try_new_inodes(edit self, turn: Turn, goal: Goal, places: Places) -> Bool {
  shape = turn.from.shape
  if not shape.has_free_inode() { return false }
  for to in items(places) {
    if @settles(turn, goal, :create(to)) { return true }
    if shape.has_free_block() and @settles(turn, goal, :mkdir(to)) { return true }
  }

  false
}

inline fn Search.try_files(edit self, turn: Turn, goal: Goal, places: Places) -> Bool {
  shape = turn.from.shape
  for file in items(shape.files) {
    if shape.can_append(file) and @settles(turn, goal, :append(file)) { return true }
    if shape.pointers_of(file) != 0 and @settles(turn, goal, :truncate(file)) { return true }
    for to in items(places & goal.places_for(file, turn.is_tight)) {
      if @settles(turn, goal, :link(file, to)) { return true }
    }
  }

  false
}

inline fn Search.try_names(edit self, turn: Turn, goal: Goal, places: Places) -> Bool {
  shape = turn.from.shape
  for from in items(shape.names()) {
    inode = shape.inode_in(from)
    if shape.is_empty(inode) and @settles(turn, goal, :remove(from)) { return true }
    for to in items(places & goal.places_for(inode, turn.is_tight)) {
      if not shape.is_inside(to, inode) and @settles(turn, goal, :rename(from, to)) { return true }
    }
  }

  false
}

// Returns true if the move starts an answer, or shows that there's none.
inline fn Search.settles(edit self, turn: Turn, goal: Goal, move: Move) -> Bool {
  next = turn.from.after(goal, move)
  if direct_calls(next, goal) >= turn.allowance { return false }
  if @can_finish(next, goal, turn.allowance - 1) {
    @trail.push(move)
    return true
  }

  turn.is_tight and can_go_first(move)
}

// With no call to spare, these only take what's theirs at the goal. That's never in another call's
// way, so if there's no answer that starts with one, there's none at all.
fn can_go_first(move: Move) -> Bool { move is :create(_) | :mkdir(_) | :append(_) }

fn to_calls(from: Volume, moves: [Move], goal: Volume) -> List<Call> {
  var current = from, found = List<Call>()
  found.reserve(moves.size)
  for move in moves {
    operation = labels.operation_for(move, current, goal)
    found.push(Call.of(operation, current))
    current.apply(operation) catch _ { panic("the search only makes legal moves") }
  }

  found
}
