// An instructor's file of puzzles, which are numbered from 1.
import error
import io
import ./games { Activity }
import ./problem { Problem }
import ./rejected { Rejected }
import ./session { Game }
import ./text_file

pub data BadLine { number: Int, rejected: Rejected }

// Checks the whole set, and fails with the first `BadLine` if there is one.
pub fn read(path: Path) -> List<Problem> {
  var problems = List<Problem>()
  text_file.each_line(io.reader(path), (number, line) => {
    problems.push(Problem.parse(line) catch rejected { fail BadLine { number, rejected } })
  })

  if problems.is_empty() { fail error.other("the set has no puzzles") }
  problems
}

pub fn heading(number: Int, problems: [Problem]) -> Text { "Puzzle {number} of {problems.size}\n" }

// Prints every puzzle for answering on paper.
pub fn print_handout(problems: [Problem]) {
  for at, each in problems {
    Console.print(heading(at + 1, problems))
    games.start(each, Printing {})
    Console.print("")
  }

  Console.print("Put each answer on one line, after its puzzle's number and a colon.")
}

type Printing {}

Printing is Activity {
  fn run<G: Game>(self, take game: G) { game.ask(:paper, lines => Console.print(lines)) }
}
