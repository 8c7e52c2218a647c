// Finds the shortest sequence of calls that turns one volume into another.
//
// This is iterative deepening A*: a depth-first search with a growing allowance of calls, which
// gives up on a position as soon as its differences from the goal need more calls than are left.
// Of several shortest answers it finds the first, in the order that a position offers its moves.
import ./calls { Call }
import ./estimate { calls_needed, direct_calls }
import ./labels
import ./position { Goal, Move, Position }
import ./volume { Volume }

// Returns none if it takes more than `limit` calls.
pub fn shortest(from: Volume, goal: Volume, limit: Size) -> List<Call>? {
  claim if result is some(found) { found.size <= limit and calls.replay(from, found) == goal }

  found = to_calls(from, try shortest_moves(from, goal, limit), goal)
  if found.size > limit or not calls.explains(from, found, goal) {
    panic("the search only finds right answers")
  }

  found
}

pub fn can_reach(from: Volume, goal: Volume, limit: Size) -> Bool {
  shortest_moves(from, goal, limit) is not none
}

fn shortest_moves(from: Volume, to: Volume, limit: Size) -> List<Move>? {
  (start, goal) = position.compare(from, to)
  var search = Search {}
  for allowance in direct_calls(start, goal)..=limit {
    if search.can_finish(start, goal, allowance) {
      search.trail.reverse()
      return search.trail
    }
  }

  none
}

type Search {
  // The moves of the answer, once one is found, with the last move first.
  trail: List<Move> = [],

  // For positions that were hard to rule out, the largest allowance that wasn't enough. Calls often
  // commute, so most positions are reached many times.
  too_few: Map<Position, Int> = Map(),
  visits: Int = 0,
}

// A position that's ruled out in fewer visits is cheaper to search again than to remember.
const visits_worth_saving = 2

// The allowance has to cover the position's direct calls, so only the goal comes with none.
simd fn Search.can_finish(edit self, from: Position, goal: Goal, allowance: Int) -> Bool {
  if allowance == 0 { return true }
  if calls_needed(from, goal) > allowance { return false }
  @visits += 1
  if not @too_few.is_empty() and allowance <= (@too_few.get(from) else 0) { return false }

  first_visit = @visits
  is_tight = direct_calls(from, goal) == allowance
  _ = from.any_move(goal, is_tight, (move, next) => {
    if direct_calls(next, goal) >= allowance { return false }
    if @can_finish(next, goal, allowance - 1) {
      @trail.push(move)
      return true
    }

    is_tight and can_go_first(move)
  })

  // The moves may have stopped early without an answer, so only the trail can tell.
  is_found = not @trail.is_empty()
  if not is_found and @visits - first_visit >= visits_worth_saving { @too_few[from] = allowance }
  is_found
}

// With no call to spare, these only take what's theirs at the goal. That's never in another call's
// way, so if there's no answer that starts with one, there's none at all.
fn can_go_first(move: Move) -> Bool { move is :create(_) | :mkdir(_) | :append(_) }

fn to_calls(from: Volume, moves: [Move], goal: Volume) -> List<Call> {
  var current = from, found = List<Call>()
  found.reserve(moves.size)
  for move in moves {
    operation = labels.operation_for(move, current, goal)
    found.push(Call.of(operation, current))
    current.apply(operation) catch _ { panic("the search only makes legal moves") }
  }

  found
}
