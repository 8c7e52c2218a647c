// Finds the shortest sequence of calls that turns one volume into another.
//
// This is iterative deepening A*: a depth-first search with a growing allowance of calls, which
// gives up on a position as soon as its differences from the goal need more calls than are left.
// Of several shortest answers it finds the first, in the order that a position offers its moves.
import ./calls { Call }
import ./estimate { calls_needed, direct_calls }
import ./labels
import ./position { Goal, Move, Position }
import ./volume { Volume }

// Returns none if it takes more than `limit` calls.
pub fn shortest(from: Volume, goal: Volume, limit: Size) -> List<Call>? {
  tested claim if result is some(found) {
    found.size <= limit and calls.replay(from, found) == goal
  }

  found = to_calls(from, try shortest_moves(from, goal, limit), goal)
  if found.size > limit or not calls.explains(from, found, goal) {
    panic("the search only finds right answers")
  }

  found
}

pub fn can_reach(from: Volume, goal: Volume, limit: Size) -> Bool {
  shortest_moves(from, goal, limit) is not none
}

simd fn shortest_moves(from: Volume, to: Volume, limit: Size) -> List<Move>? {
  (start, goal) = position.compare(from, to)
  var search = Search {}
  for allowance in calls_needed(start, goal)..=limit {
    if search.can_finish(start, goal, allowance) {
      search.trail.reverse()
      return search.trail
    }
  }

  none
}

type Search {
  // The moves of the answer, once one is found, with the last move first.
  trail: List<Move> = [],

  // For each position that has been searched, the largest allowance that wasn't enough. Calls
  // often commute, so most positions are reached many times.
  too_few: Map<Position, Int> = Map(),
}

// The allowance has to cover the position's estimate, so only the goal comes with none.
simd fn Search.can_finish(edit self, from: Position, goal: Goal, allowance: Int) -> Bool {
  if allowance == 0 { return true }
  if allowance <= (@too_few.get(from) else 0) { return false }

  is_found = from.any_move(goal, (move, next) => {
    if direct_calls(next, goal) >= allowance or calls_needed(next, goal) >= allowance {
      return false
    }

    if not @can_finish(next, goal, allowance - 1) { return false }
    @trail.push(move)
    true
  })

  if not is_found { @too_few[from] = allowance }
  is_found
}

fn to_calls(from: Volume, moves: [Move], goal: Volume) -> List<Call> {
  var current = from, found = List<Call>()
  for move in moves {
    operation = labels.operation_for(move, current, goal)
    found.push(Call.of(operation, current))
    current.apply(operation) catch _ { panic("the search only makes legal moves") }
  }

  found
}
