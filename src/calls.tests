import ./samples { made_by }

test "a call reads back as it's written" (call: Call) { expect Call.parse(call.text()) == call }

test "C's punctuation, and missing or extra slashes, don't matter" {
  expect Call.parse(each(`link("/a", "/b/c")`, "link a b/c", "  link\t//a/ /b//c "))
    == :link(['a'], ['b', 'c'])
  expect parse_all("append('/a', 'X');; rmdir b;") == [:append(['a'], 'X'), :rmdir(['b'])]
}

test "any text is read or rejected" (text: Text) {
  _ = parse_all(text) catch _ { [] }
}

fn reason_for(line: Str) -> Text {
  _ = made_by("mkdir /d; create /d/e; create /f; {line}") catch e { return e.reason }
  "it was accepted"
}

test "a call that's badly written says how" {
  expect reason_for("open /f") == "there's no call named `open`"
  expect reason_for("()") == "there's no call named ``"
  expect reason_for("link /f") == "write that call as `link OLD NEW`"
  expect reason_for("append /f x") == "`x` isn't one capital letter"
  expect reason_for("append /f XY") == "`XY` isn't one capital letter"

  path = each("/ab", "/A", "/d/..", "/é")
  expect reason_for("create {path}")
    == "`{path}` isn't a path: each name is one letter from a to z, as in /a/b"
}

test "a call that isn't legal says why" {
  (call, reason) = each(
    ("unlink /x", "there's no /x"),
    ("create /d/x/y/z", "there's no /d/x"),
    ("create /f/a", "/f isn't a directory"),
    ("truncate /d/e/a/b", "/d/e isn't a directory"),
    ("rmdir /", "the root can't be made, moved or removed"),
    ("rename /f /f", "the new name is already taken"),
    ("link /d /x", "that's a directory, and this call needs a file"),
    ("rmdir /f", "that's a file, and this call needs a directory"),
    ("rmdir /d", "the directory isn't empty"),
    ("rename /d /d/x", "a directory can't be moved inside itself"),
  )

  expect reason_for(call) == "`{call}` isn't legal here: {reason}"
}

test "different calls can leave the same bytes" {
  expect made_by("create /a; rename /a /b") == made_by("create /z; link /z /b; unlink /z")
  expect made_by("create /a; rename /a /b") != made_by("create /b")
}
