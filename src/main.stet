// whichcall explain|predict [--seed N] [--calls N]
// whichcall play SET K
// whichcall print|key SET
// whichcall mark SET FILE...
// whichcall rules
//
// Sets a puzzle, and reads the student's answer from standard input. It exits with 0 if the puzzle
// was solved, with 1 if it wasn't, and with 2 for bad options, a bad set, unreadable input or lost
// output.
import cli
import error
import io
import printf
import ./answer_sheet
import ./console
import ./games { Activity }
import ./own_output
import ./problem { GameKind, Problem }
import ./problem_set { BadLine }
import ./puzzle { CallCount }
import ./rules
import ./session { Game }
import ./streams

// Sets puzzles about what file system calls do to the bytes of a tiny volume.
type Command =
  | explain(Options)                  // see the blocks before and after, and name the calls
  | predict(Options)                  // see the blocks and the calls, and say what changes
  | play(set: cli.File, k: Int)       // play puzzle K of a problem set
  | print(set: cli.File)              // print a set's puzzles, to hand out
  | key(set: cli.File)                // print an answer to each of a set's puzzles
  | mark(set: cli.File, file: Files)  // mark students' answers to a set
  | rules                             // print how the volume is laid out, and what each call does

type Files = List<cli.File> where it.size > 0

data Options {
  seed: Int?,            // which puzzle to set, or else a random one
  calls: CallCount = 3,  // how many calls it takes
}

Command is cli.Cli
Options is cli.Cli { seed as "-s --seed N", calls as "-n --calls N" }

// A random puzzle's number is kept short, so that it's easy to pass on.
const random_seeds = 1_000_000

fn main() -> u8 {
  // Any code but 2 means that all that was printed has been written.
  claim if result != 2 {
    after Console.print(_) returned _ { streams.flush returned _ }
  }

  // The input is measured before anything is printed, since the output may be going to its file.
  claim before Stdin.stat_file() { Console.print never called and Stdout.write never called }

  {
    code = run()
    streams.flush()
    code
  } catch e {
    if e is BadLine(bad) {
      io.print_error("line {bad.number}: {bad.rejected.message()}")
      return 2
    }

    io.report(2, "whichcall: {e}")
  }
}

// Returns the exit code.
fn run() -> u8 {
  command = read_command() catch e { return cli.report(e) }
  is_solved = match command {
    :explain(options) => play_seed(:explain, options)
    :predict(options) => play_seed(:predict, options)
    :play(set, number) => play_from(problem_set.read(set.path()), number)
    :print(set) => {
      problem_set.print_handout(problem_set.read(set.path()))
      return 0
    }
    :key(set) => {
      for at, each in problem_set.read(set.path()) { Console.print("{at + 1}: {each.key()}") }
      return 0
    }
    :mark(set, files) => return mark_files(problem_set.read(set.path()), files)
    :rules => {
      Console.print(rules.text())
      return 0
    }
  }

  if is_solved { 0 } else { 1 }
}

// Setting up cli's parser takes about a tenth of a whole session, so the usual forms go without it.
fn read_command() -> Command {
  arguments = Env.args()
  if usual_command(arguments.map(argument => argument[..])) is some(command) { return command }

  // If cli printed the help itself, it would exit before main could check that it was written.
  cli.read<Command>("whichcall", prints_help: false)
}

// Reads a command such as `explain --seed 7 --calls 5`, and returns none for anything unusual.
fn usual_command(words: [Str]) -> Command? {
  if words.size % 2 == 0 { return none }
  var options = Options { seed: none }
  for at in 1..words.size by 2 {
    number = try Int.of(try words[at + 1].to_u64())
    match words[at] {
      "-s" | "--seed" => options.seed = number
      "-n" | "--calls" => options.calls = try CallCount.of(number)
      else => return none
    }
  }

  match words[0] {
    "explain" => :explain(options)
    "predict" => :predict(options)
    else => none
  }
}

fn play_seed(kind: GameKind, options: Options) -> Bool {
  seed = options.seed else Random.below(random_seeds)
  heading = "Puzzle --seed {seed} --calls {options.calls}\n"
  games.start(Problem.generate(kind, seed, options.calls), Playing { heading })
}

fn play_from(problems: [Problem], number: Int) -> Bool {
  if not 1 <= number <= problems.size {
    fail error.other("there's no puzzle {number} in a set of {problems.size}")
  }

  heading = problem_set.heading(number, problems)
  games.start(problems[number - 1], Playing { heading })
}

type Playing { heading: Str }

Playing is Activity {
  // Returns whether the student solved the puzzle.
  fn run<G: Game>(self, take game: G) -> Bool fails error.Error | io.Error {
    input = own_output.Input.open()
    Console.print(@heading)
    game.ask(:prompt, lines => Console.print(lines))
    var conversation = session.start(game)
    prompt = own_output.prompt()
    Stdout.write(prompt)
    console.read_lines(input, line => {
      reply = conversation.respond(line)
      if not reply.is_empty() { Console.print(reply) }
      if not conversation.is_over { Stdout.write(prompt) }
      not conversation.is_over
    })

    if not conversation.is_over { Console.print(conversation.finish()) }
    conversation.game.is_solved()
  }
}

// Returns the exit code.
fn mark_files(problems: [Problem], files: [cli.File]) -> u8 {
  var code: u8 = 0
  own_output.print_reports(files, file => {
    report = answer_sheet.report(problems, file.path()) catch _ {
      code = 2
      "can't be read"
    }

    "{printf.replace_control_chars(file.text())}: {report}"
  })

  code
}
