import random
import ./explain_game { ExplainGame }
import ./predict_game { PredictGame }
import ./problem { GameKind }
import ./puzzle { CallCount }
import ./scramble { scramble }
import ./volume { Volume }

const moved = "explain create /a => rename /a /b"
const created = "predict => create /a"

fn mark_for(line: Str, answer: Str) -> Text { judge(Problem.parse(line), answer).text() }

test "other calls are right, and so are more" {
  expect mark_for(moved, " rename a b") == "right"
  expect mark_for(moved, "link /a /b; unlink /a") == "right, in 2 calls, though 1 would do"
  expect mark_for(created, "00 c0; 24 01; 25 01; 44 'a'; 45 01") == "right"
}

test "an answer is judged by where it ends" {
  expect mark_for(moved, "rename /a /b; create /c").starts_with("wrong\n    The first mismatch")
  expect mark_for(created, "00 c0; 24 01 01; 44 'a' 01; ff 01").starts_with("wrong\n")
  expect mark_for(moved, "rename /a /b; unlink /a")
    == "refused: `unlink /a` isn't legal here: there's no /a."
}

test "a command is refused as an unknown word" {
  word = each("hint", "check", "answer", "undo", "quit")
  expect mark_for(moved, word) == "refused: there's no call named `{word}`."
  expect mark_for(created, word)
    == "refused: `{word}` isn't an address, which is a hex number from 00 to ff."
}

test "a blank is no answer, but a line with no steps is wrong" {
  line = each(moved, created)
  expect mark_for(line, each("", " \t", "\u{a0}")) == "no answer"
  expect mark_for(line, ";").starts_with("wrong\n")
}

// Returns a seed's puzzle, or one with random calls, which may be roundabout.
fn some_problem(kind: GameKind, count: CallCount, edit rng: random.Rng) -> Problem {
  if rng.chance(0.3) {
    return Problem.parse("{kind.name} --seed {rng.below(1_000_000)} --calls {count}")
  }

  loop {
    var current = Volume.new()
    setup = calls.line_of(scramble(edit current, rng.below(60), edit rng))
    hidden = calls.line_of(scramble(edit current, count, edit rng))
    return Problem.parse("{kind.name} {setup} => {hidden}") catch _ { continue }
  }
}

test "the key is right" (seed: u64, kind: GameKind, count: CallCount) {
  var rng = random.new(seed)
  drawn = some_problem(kind, count, edit rng)
  expect judge(drawn, drawn.key()) == :right(none)
}

// Works out a mark from what a student at a fresh prompt is told.
fn mark_at_prompt<G: Game>(take game: G, answer: Str) -> Mark {
  var conversation = session.start(game)
  reply = conversation.respond(answer)
  if reply.is_empty() { return :no_answer }
  if reply.strip_prefix("Nothing changed: ") is some(reason) { return :refused(reason) }
  if not reply.starts_with("Right!") {
    return :wrong(conversation.respond("check").trim_prefix("Not yet. "))
  }

  if not reply.contains("would do") { return :right(none) }
  :right(reply.trim_prefix("Right! You got the same bytes, ").cut('.').0)
}

type Step = key | start_of_key(u8) | calls | detour | write(u8, u8) | no_change | junk(Text)

fn Step.text(self, key: Str, before: Volume, edit rng: random.Rng) -> Text {
  var scratch = copy before
  match self {
    :key => key
    :start_of_key(size) => key.first_bytes(size)
    :calls => calls.line_of(scramble(edit scratch, rng.between(1, 3), edit rng))
    :detour => "create /q; unlink /q"
    :write(at, byte) => "{Int(at).hex(2)} {Int(byte).hex(2)}"
    :no_change => "ff 00"
    :junk(text) => text
  }
}

test "an answer gets the mark that the prompt would give it" (
  seed: u64,
  kind: GameKind,
  count: CallCount,
  steps: List<Step>,
) {
  var rng = random.new(seed)
  drawn = some_problem(kind, count, edit rng)
  (puzzle, key) = (drawn.puzzle, drawn.key())
  for step in steps {
    text = step.text(key, puzzle.before, edit rng)
    for answer in ["{text};", "{text}; {key}", "{key};{text}"] {
      expect judge(drawn, answer) == match kind {
        :explain => mark_at_prompt(ExplainGame.new(puzzle), answer)
        :predict => mark_at_prompt(PredictGame.new(puzzle), answer)
      }
    }
  }
}
