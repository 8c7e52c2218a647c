import ./samples { calls_in, made_by, reason_for, run_on_tree }

test "a call reads back as it's written" (call: Call) { expect calls_in(call.text()) == [call] }

test "C's punctuation, and missing or extra slashes, don't matter" {
  expect calls_in(each(`link("/a", "/b/c")`, "link a b/c", "  link\t//a/ /b//c "))
    == [:link(['a'], ['b', 'c'])]
  expect calls_in("append('/a', 'X');; rmdir b;") == [:append(['a'], 'X'), :rmdir(['b'])]
}

test "any text is read or rejected" (text: Text) {
  _ = calls_in(text) catch _ { [] }
}

test "a call that's badly written says how" {
  expect reason_for(run_on_tree, "open /f") == "there's no call named `open`"
  expect reason_for(run_on_tree, "()") == "there's no call named ``"
  expect reason_for(run_on_tree, "link /f") == "write that call as `link OLD NEW`"
  expect reason_for(run_on_tree, "append /f x") == "`x` isn't one capital letter"
  expect reason_for(run_on_tree, "append /f XY") == "`XY` isn't one capital letter"

  path = each("/ab", "/A", "/d/..", "/é")
  expect reason_for(run_on_tree, "create {path}")
    == "`{path}` isn't a path: each name is one letter from a to z, as in /a/b"
}

test "a call that isn't legal says why" {
  (call, reason) = each(
    ("unlink /x", "there's no /x"),
    ("create /d/x/y/z", "there's no /d/x"),
    ("create /f/a", "/f isn't a directory"),
    ("truncate /d/e/a/b", "/d/e isn't a directory"),
    ("rmdir /", "the root can't be made, moved or removed"),
    ("rename /f /f", "the new name is already taken"),
    ("link /d /x", "that's a directory, and this call needs a file"),
    ("rmdir /f", "that's a file, and this call needs a directory"),
    ("rmdir /d", "the directory isn't empty"),
    ("rename /d /d/x", "a directory can't be moved inside itself"),
  )

  expect reason_for(run_on_tree, call) == "`{call}` isn't legal here: {reason}"
}

test "different calls can leave the same bytes" {
  expect made_by("create /a; rename /a /b") == made_by("create /z; link /z /b; unlink /z")
  expect made_by("create /a; rename /a /b") != made_by("create /b")
}

test "-p only comes straight after mkdir, before one path" {
  expect reason_for(run_on_tree, each("mkdir -p", "mkdir -p /a /b", "mkdir -p -p /a"))
    == "write that call as `mkdir -p PATH`"
  expect reason_for(run_on_tree, each("mkdir /a -p", "mkdir -P /a", "mkdir -pp /a"))
    == "write that call as `mkdir PATH`"
  expect reason_for(run_on_tree, "rmdir -p /d") == "write that call as `rmdir PATH`"
  expect reason_for(run_on_tree, "-p mkdir /a") == "there's no call named `-p`"
  expect reason_for(run_on_tree, "mkdir -p /a/..") == bad_path("/a/..").reason
}
