// Reads a line of calls as it's written, with no volume to run them on.
import ./calls { Call, Names, Verb }
import ./layout { Letter, Name }
import ./rejected { Rejected }

// What can be written between semicolons.
pub type Step = call(Call) | mkdir_p(Names)

// Reads steps that are separated by semicolons.
pub fn parse_steps(line: Str) -> List<Step> {
  var parsed = List<Step>()
  for part in line.split(';') {
    if not part.is_blank() { parsed.push(parse_step(part)) }
  }

  parsed
}

// Reads a step such as `link /a /b/c`. C's `link("/a", "/b/c")` will do too.
fn parse_step(text: Str) -> Step {
  words = text.split_in(separators).filter(word => not word.is_empty())
  match words {
    ["mkdir", "-p", path] => :mkdir_p(parse_path(path))
    ["mkdir", "-p", ..] => fail Rejected { reason: "write that call as `mkdir -p PATH`" }
    else => :call(parse_call(words))
  }
}

fn parse_call(words: [Str]) -> Call {
  word = words.first() else ""
  verb = Verb.from_name(word) else fail Rejected { reason: "there's no call named `{word}`" }
  match (verb, words[1..]) {
    (:create, [path]) => :create(parse_path(path))
    (:mkdir, [path]) => :mkdir(parse_path(path))
    (:append, [path, letter]) => :append(parse_path(path), parse_letter(letter))
    (:truncate, [path]) => :truncate(parse_path(path))
    (:link, [from, to]) => :link(parse_path(from), parse_path(to))
    (:unlink, [path]) => :unlink(parse_path(path))
    (:rmdir, [path]) => :rmdir(parse_path(path))
    (:rename, [from, to]) => :rename(parse_path(from), parse_path(to))
    else => fail Rejected { reason: "write that call as `{verb.name} {verb.operands}`" }
  }
}

const separators = ascii_set(" \t(),\"'")

fn parse_path(text: Str) -> Names {
  var path = Names()
  for part in text.split('/') {
    if part.is_empty() { continue }
    name = Name.of(part[0]) else fail bad_path(text)
    if part.size > 1 { fail bad_path(text) }
    path.push(name)
  }

  path
}

fn bad_path(text: Str) -> Rejected {
  Rejected { reason: "`{text}` isn't a path: each name is one letter from a to z, as in /a/b" }
}

fn parse_letter(text: Str) -> Letter {
  if text.size == 1 and Letter.of(text[0]) is some(letter) { return letter }
  fail Rejected { reason: "`{text}` isn't one capital letter" }
}
