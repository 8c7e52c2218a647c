// The conversation with a student, which is the same for each kind of puzzle.
import ./formatting
import ./rejected { Rejected }
import ./rules

// Where a puzzle is shown. There are no commands to type on paper.
pub type Medium = prompt | paper

pub trait Game {
  // Prints the puzzle and what to do about it, a line or a few at a time.
  ask(self, medium: Medium, print: fn(Str))

  // Adds a line to the student's answer, and returns whether that makes a whole answer.
  enter(edit self, line: Str) -> Bool fails Rejected
    claim if fails { identical(self, old self) }

  // Takes back the last thing that was entered, and returns it.
  undo(edit self) -> Text?

  restart(edit self)
  is_solved(self) -> Bool
  progress(self) -> Text
  work_so_far(self) -> Text
  solution(self) -> Text

  // These are only asked for once the puzzle is solved.
  praise(self) -> Text
    proved require @is_solved()

  // Says how long the answer is, if it could have been shorter.
  detour(self) -> Text?

  // These are only asked for while it isn't.
  first_mistake(self) -> Text

  // Gives a nudge, or the next step in full.
  hint(edit self, in_full: Bool) -> Text
}

table Command | purpose: Str {
  hint        | "get a nudge, and then the next step if you ask again"
  check       | "explain the first byte that you have wrong"
  mine        | "show the volume as you have it"
  show        | "show the puzzle again"
  undo        | "take back your last step"
  reset       | "start again"
  answer      | "give up, and see an answer"
  rules       | "say how the volume is laid out, and what each call does"
  help        | "list these commands"
  quit        | "stop"
}

pub type Session<G: Game> {
  pub readonly game: G,
  pub readonly is_over: Bool = false,

  // What the student has been told since their answer last changed.
  was_nudged: Bool = false,
  knows_mistake: Bool = true,  // An answer that hasn't been begun needs no explanation.
}

pub fn start<G: Game>(take game: G) -> Session<G> { Session { game } }

pub fn Session.respond(edit self, line: Str) -> Text {
  // Any line that isn't a command goes to the game, and one that's refused changes nothing.
  claim if Command.from_name(line.trim()) is none and not line.is_blank() {
    Session.enter(line: line) called
  }

  claim if Session.enter failed _ { identical(self, old self) }

  // A line that solves the puzzle gets its praise, and ends it.
  claim if not (old @game).is_solved() and @game.is_solved() {
    @is_over and result.ends_with(@game.praise())
  }

  if Command.from_name(line.trim()) is some(command) { return @obey(command) }
  if line.is_blank() { return "" }
  @enter(line) catch rejected { "Nothing changed: {rejected.message()}" }
}

fn Session.enter(edit self, line: Str) -> Text {
  is_whole = @game.enter(line)
  @after_change(is_whole)
}

// Ends the session, as when the input runs out.
pub fn Session.finish(edit self) -> Text {
  @is_over = true
  if @knows_mistake { "Not solved." } else { "Not solved. {@game.first_mistake()}" }
}

fn Session.obey(edit self, command: Command) -> Text {
  match command {
    :hint => @game.hint(in_full: replace(edit @was_nudged, true))
    :check => @explain_mistake()
    :mine => @game.work_so_far()
    :show => formatting.gather_lines(print => @game.ask(:prompt, print))
    :undo => {
      step = @game.undo() else return "There's nothing to take back."
      "Took back `{step}`. {@after_change(false)}"
    }
    :reset => {
      @game.restart()
      @after_change(false)
    }
    :answer => {
      @is_over = true
      @game.solution()
    }
    :rules => rules.text()
    :help => Command.all.map(each => "  {each.name.pad_end(8)}{each.purpose}").join("\n")
    :quit => @finish()
  }
}

fn Session.after_change(edit self, is_whole: Bool) -> Text {
  @was_nudged = false
  @knows_mistake = false
  if @game.is_solved() {
    @is_over = true
    return @game.praise()
  }

  if is_whole { @explain_mistake() } else { @game.progress() }
}

fn Session.explain_mistake(edit self) -> Text {
  @knows_mistake = true
  "Not yet. {@game.first_mistake()}"
}
