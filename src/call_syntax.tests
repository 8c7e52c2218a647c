import ./samples { calls_in, reason_for }

test "a call reads back as it's written" (call: Call) { expect calls_in(call.text()) == [call] }

test "C's punctuation, and missing or extra slashes, don't matter" {
  expect calls_in(each(`link("/a", "/b/c")`, "link a b/c", "  link\t//a/ /b//c "))
    == [:link(['a'], ['b', 'c'])]
  expect calls_in("append('/a', 'X');; rmdir b;") == [:append(['a'], 'X'), :rmdir(['b'])]
}

test "any text is read or rejected" (text: Text) {
  _ = calls_in(text) catch _ { [] }
}

test "a call that's badly written says how" {
  expect reason_for(parse_steps, "open /f") == "there's no call named `open`"
  expect reason_for(parse_steps, "()") == "there's no call named ``"
  expect reason_for(parse_steps, "link /f") == "write that call as `link OLD NEW`"
  expect reason_for(parse_steps, "append /f x") == "`x` isn't one capital letter"
  expect reason_for(parse_steps, "append /f XY") == "`XY` isn't one capital letter"

  path = each("/ab", "/A", "/d/..", "/é")
  expect reason_for(parse_steps, "create {path}")
    == "`{path}` isn't a path: each name is one letter from a to z, as in /a/b"
}

test "-p only comes straight after mkdir, before one path" {
  expect reason_for(parse_steps, each("mkdir -p", "mkdir -p /a /b", "mkdir -p -p /a"))
    == "write that call as `mkdir -p PATH`"
  expect reason_for(parse_steps, each("mkdir /a -p", "mkdir -P /a", "mkdir -pp /a"))
    == "write that call as `mkdir PATH`"
  expect reason_for(parse_steps, "rmdir -p /d") == "write that call as `rmdir PATH`"
  expect reason_for(parse_steps, "-p mkdir /a") == "there's no call named `-p`"
  expect reason_for(parse_steps, "mkdir -p /a/..") == bad_path("/a/..").reason
}
