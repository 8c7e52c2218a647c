// A student's calls so far, in a puzzle that asks which calls were made.
import ./calls { Call, can_be_done }
import ./puzzle { Puzzle, max_calls }
import ./search
import ./volume { Volume }

pub type Attempt {
  pub readonly puzzle: Puzzle,
  pub readonly made: List<Call>,
  pub readonly current: Volume,

  // What the search has said about positions on the way here, with the earliest first.
  routes: List<Route> = [],
}
  claim @puzzle.is_minimal()
  claim calls.replay(@puzzle.before, @made) == @current
  claim every route in @routes { route.is_right(@puzzle, @made) }

// An older route is only of use after that many undos, and can be found again.
const routes_kept = 8

// The shortest way to finish after the first `start` calls, or none if it's out of reach.
type Route { start: Size, rest: List<Call>? }

spec fn Route.is_right(self, puzzle: Puzzle, made: [Call]) -> Bool {
  if @start > made.size { return false }
  from = calls.replay(puzzle.before, made[..@start]) else return false
  match @rest {
    some(rest) => is_shortest(from, rest, puzzle.after)
    none => not can_be_done(from, puzzle.after, max_calls)
  }
}

pub spec fn is_shortest(from: Volume, more: [Call], end: Volume) -> Bool {
  calls.replay(from, more) == end
    and more.size <= max_calls
    and not can_be_done(from, end, more.size - 1)
}

// Each part of a shortest answer is one too.
proof fn rest_is_shortest(from: Volume, more: [Call], end: Volume, made: Int, reached: Volume) {
  require is_shortest(from, more, end),
    0 <= made <= more.size,
    calls.replay(from, more[..made]) == reached
  claim is_shortest(reached, more[made..], end)

  calls.replay_joined(from, more[..made], more[made..])
  prove every other: List<Call> {
    if calls.replay(reached, other) == end { other.size >= more.size - made }
  } by {
    calls.replay_joined(from, more[..made], other)
  }
}

pub fn Attempt.new(take puzzle: Puzzle) -> Attempt {
  proved require puzzle.is_minimal()
  claim result.puzzle == old puzzle and result.made.is_empty()

  Attempt { current: puzzle.before, made: [], puzzle }
}

// Makes all of the calls, or none if any of them isn't legal.
pub fn Attempt.make(edit self, more: [Call]) {
  claim succeeds == (calls.replay(@puzzle.before, old @made + more) is not none)
  claim @made == if succeeds { old @made + more } else { old @made }
  claim @puzzle == old @puzzle
  claim if fails { identical(self, old self) }

  proof calls.replay_joined(@puzzle.before, @made, more)
  @current = calls.run_all(@current, more)
  @made.extend(more)
}

// Takes back the last call, and returns it.
pub fn Attempt.undo(edit self) -> Call? {
  claim match result {
    some(call) => old @made == @made + [call]
    none => (old @made).is_empty() and @made.is_empty()
  }

  claim @puzzle == old @puzzle

  last = try @made.pop()
  count = @made.size
  @routes.retain(route => route.start <= count)
  @current = calls.run_all(@puzzle.before, @made) catch _ { panic("these calls were legal") }
  last
}

// The hidden calls play no part in this.
pub fn Attempt.is_solved(self) -> Bool {
  claim result
    == (calls.replay(@puzzle.before, @made) is some(end) and end.bytes == @puzzle.after.bytes)

  @current.bytes == @puzzle.after.bytes
}

pub type Hint = finish_with([Call]) | take_back(Call)

// Whether a hint gives a shortest answer from here, or steps back because there's none in reach.
pub spec fn Attempt.is_good_hint(self, hint: Hint) -> Bool {
  match hint {
    :finish_with(more) => is_shortest(@current, more, @puzzle.after)
    :take_back(call) => @made.last() == call and not can_be_done(@current, @puzzle.after, max_calls)
  }
}

// Following the hints ends. Steps back can't go past the start, and once a hint has given an
// answer, every later one gives an answer that's a call shorter.
pub proof fn hints_count_down(attempt: Attempt, more: [Call], next: Attempt, hint: Hint) {
  require attempt.is_good_hint(:finish_with(more)), not more.is_empty()
  require next.puzzle == attempt.puzzle,
    next.made == attempt.made + more[..1],
    next.is_good_hint(hint)
  claim hint is :finish_with(rest) and rest.size == more.size - 1

  rest_is_shortest(attempt.current, more, attempt.puzzle.after, 1, next.current)
}

// Gets ready to give a hint, by searching unless an earlier search has the answer. It's apart from
// `hint` because that lends the route's calls, and a method that edits would have to copy them.
pub fn Attempt.find_route(edit self) {
  claim @is_on_route() and @made == old @made and @puzzle == old @puzzle

  if @is_on_route() { return }
  rest = search.shortest(@current, @puzzle.after, max_calls)
  if @routes.size == routes_kept { _ = @routes.remove(0) }
  @routes.push(Route { start: @made.size, rest })
}

// Returns the shortest way to finish from here. If that's beyond the search's reach, it says to
// step back toward the start, which never is.
pub fn Attempt.hint(self) -> Hint {
  proved require @is_on_route()
  claim never panics
  claim @is_good_hint(result)

  route = @routes[@routes.size - 1]
  proof {
    calls.replay_joined(@puzzle.before, @made[..route.start], @made[route.start..])
    if route.rest is some(rest)
        and calls.replay(@puzzle.before, @made[..route.start]) is some(from) {
      rest_is_shortest(from, rest, @puzzle.after, @made.size - route.start, @current)
    }
  }

  if route.rest is some(rest) { return :finish_with(rest[@made.size - route.start..]) }
  :take_back(@made.last() else panic("the start is never more than max_calls from the end"))
}

// The search finds the first of the shortest answers, so from anywhere along one it would only find
// the rest of that one again.
pub fn Attempt.is_on_route(self) -> Bool {
  route = @routes.last() else return false
  since = @made[route.start..]
  match route.rest {
    some(rest) => since.size <= rest.size and since == rest[..since.size]
    none => since.is_empty()
  }
}
