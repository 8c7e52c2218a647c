// The puzzle in which a student sees the volume before and after, and names the calls.
import ./attempt { Attempt }
import ./call_syntax { parse_steps }
import ./calls { Call, Verb }
import ./contents { Contents }
import ./layout { Block, Inode, free_kind, root }
import ./mismatch
import ./mkdir_p { spell_out }
import ./puzzle { Puzzle, max_calls }
import ./rejected { Rejected }
import ./session { Game, Medium }
import ./view { Column }
import ./volume { Volume }

const list_of_calls = "The calls are {Verb.all.map(verb => verb.name).join(", ")}."
const sample = "mkdir /a; create /a/b; append /a/b X"
const sample_calls: List<Call> = spell_out(Volume.new(), parse_steps(sample))

// The sample is legal wherever there's no /a, and a root slot, two inodes and two blocks are free.
pub proof fn sample_is_legal(held: Contents, inodes: [Inode; 2], blocks: [Block; 2]) {
  require held.is_sound(), held.place_for(root, 'a') is not none
  require inodes[0] != inodes[1], every inode in inodes { held.nodes[inode].kind == free_kind }
  require blocks[0] != blocks[1], every block in blocks { not held.uses_block(block) }
  claim are_legal(sample_calls, held)

  directory = held.free_inode() else return
  after_mkdir = held.mkdir(root, 'a') else return
  prove calls.inode_of(after_mkdir, ['a']) == directory
  prove after_mkdir.find(directory, 0) is not none
  prove after_mkdir.create(directory, 'b') is not none

  after_create = after_mkdir.create(directory, 'b') else return
  prove calls.inode_of(after_create, ['a']) == directory
  prove calls.inode_of(after_create, ['a', 'b']) == after_mkdir.free_inode()
  prove every block in blocks {
    held.free_block() == block or not after_create.uses_block(block)
  }

  prove sample_calls[2].effect(after_create) is not none
}

spec fn are_legal(line: [Call], held: Contents) -> Bool {
  line.is_empty() or (line[0].effect(held) is some(next) and are_legal(line[1..], next))
}

pub type ExplainGame { attempt: Attempt }
  claim every method { @attempt.puzzle == old @attempt.puzzle }

pub fn ExplainGame.new(take puzzle: Puzzle) -> ExplainGame {
  proved require puzzle.is_minimal()

  ExplainGame { attempt: Attempt.new(puzzle) }
}

pub ExplainGame is Game {
  fn ask(self, medium: Medium, print: fn(Str)) {
    before = Column { title: "BEFORE", bytes: @attempt.puzzle.before.bytes }
    view.draw_lines([before, @after_column()], print)
    print(
      "\nWhich calls did that? It takes {@minimum().with_noun("call")}, and any that give these bytes are right."
    )
    print("Write them like `{sample}`{if medium is :prompt { ", or type `help`" } else { "" }}.")
    print(list_of_calls)
  }

  fn enter(edit self, line: Str) -> Bool fails Rejected {
    claim succeeds
      == (parse_steps(line) returns steps
        and spell_out(old @attempt.current, steps) returns more
        and calls.replay(@attempt.puzzle.before, old @attempt.made + more) is not none)
    claim if succeeds {
      @attempt.made == old @attempt.made + spell_out(old @attempt.current, parse_steps(line))
    }

    had = @attempt.made.size
    @attempt.make(spell_out(@attempt.current, parse_steps(line)))
    had < @minimum() <= @attempt.made.size
  }

  fn undo(edit self) -> Text? { @attempt.undo().map(call => call.text()) }
  fn restart(edit self) { @attempt = Attempt.new(@attempt.puzzle) }

  fn is_solved(self) -> Bool {
    claim result == @attempt.is_solved()

    @attempt.is_solved()
  }

  fn progress(self) -> Text {
    blocks = mismatch.wrong_blocks(@attempt.current.bytes, @attempt.puzzle.after.bytes)
    "{@attempt.made.size.with_noun("call")} made. {blocks}"
  }

  fn work_so_far(self) -> Text {
    yours = Column { title: "YOURS", bytes: @attempt.current.bytes }
    made = if @attempt.made.is_empty() { "none yet" } else { calls.line_of(@attempt.made) }
    "{view.draw([yours, @after_column()])}\n\nYour calls: {made}"
  }

  fn solution(self) -> Text {
    "The hidden calls were: {calls.line_of(@attempt.puzzle.hidden)}"
  }

  fn praise(self) -> Text {
    if @attempt.made == @attempt.puzzle.hidden { return "Right! That's just what happened." }
    length = Game.detour(self) else "in as few calls as it can be done"
    "Right! You got the same bytes, {length}.\n{Game.solution(self)}"
  }

  fn detour(self) -> Text? {
    if @attempt.made.size == @minimum() { return none }
    "in {@attempt.made.size} calls, though {@minimum()} would do"
  }

  fn first_mistake(self) -> Text {
    (actual, expected) = (@attempt.current.bytes, @attempt.puzzle.after.bytes)
    at = mismatch.first_mismatch(actual, expected) else panic("the puzzle isn't solved")
    cause = match mismatch.last_change(
      @attempt.puzzle.before, @attempt.made, actual, expected, at,
    ) {
      some(position) =>
        "Your call {position + 1}, `{@attempt.made[position].text()}`, last changed it."
      none => "None of your calls changed it."
    }

    "{mismatch.describe(actual, expected, at)}\n{cause}"
  }

  fn hint(edit self, in_full: Bool) -> Text {
    @attempt.find_route()
    match @attempt.hint() {
      :finish_with(more) if in_full => "Try: {more[0].text()}"
      :finish_with(more) =>
        "{@distance(more)}\nThe next can be {more[0].verb().name}. Ask again to see it in full."
      :take_back(call) => "From here it would take more than {max_calls} calls, so take back `{call.text()}`.\nTry: undo"
    }
  }
}

fn ExplainGame.minimum(self) -> Int { @attempt.puzzle.hidden.size }

fn ExplainGame.after_column(self) -> Column {
  Column { title: "AFTER", bytes: @attempt.puzzle.after.bytes }
}

fn ExplainGame.distance(self, more: [Call]) -> Text {
  total = @attempt.made.size + more.size
  detour = if total > @minimum() { " That makes {total}, where {@minimum()} would do." } else { "" }
  "From here it takes {more.size.with_noun("more call")}.{detour}"
}
