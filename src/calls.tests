import ./samples { calls_in, made_by, reason_for, run_on_tree }

test "a call reads back as it's written" (call: Call) { expect calls_in(call.text()) == [call] }

test "C's punctuation, and missing or extra slashes, don't matter" {
  expect calls_in(each(`link("/a", "/b/c")`, "link a b/c", "  link\t//a/ /b//c "))
    == [:link(['a'], ['b', 'c'])]
  expect calls_in("append('/a', 'X');; rmdir b;") == [:append(['a'], 'X'), :rmdir(['b'])]
}

test "any text is read or rejected" (text: Text) {
  _ = calls_in(text) catch _ { [] }
}

test "a call that's badly written says how" {
  expect reason_for(run_on_tree, "open /f") == "there's no call named `open`"
  expect reason_for(run_on_tree, "()") == "there's no call named ``"
  expect reason_for(run_on_tree, "link /f") == "write that call as `link OLD NEW`"
  expect reason_for(run_on_tree, "append /f x") == "`x` isn't one capital letter"
  expect reason_for(run_on_tree, "append /f XY") == "`XY` isn't one capital letter"

  path = each("/ab", "/A", "/d/..", "/é")
  expect reason_for(run_on_tree, "create {path}")
    == "`{path}` isn't a path: each name is one letter from a to z, as in /a/b"
}

test "a call that isn't legal says why" {
  (call, reason) = each(
    ("unlink /x", "there's no /x"),
    ("create /d/x/y/z", "there's no /d/x"),
    ("create /f/a", "/f isn't a directory"),
    ("truncate /d/e/a/b", "/d/e isn't a directory"),
    ("rmdir /", "the root can't be made, moved or removed"),
    ("rename /f /f", "the new name is already taken"),
    ("link /d /x", "that's a directory, and this call needs a file"),
    ("rmdir /f", "that's a file, and this call needs a directory"),
    ("rmdir /d", "the directory isn't empty"),
    ("rename /d /d/x", "a directory can't be moved inside itself"),
  )

  expect reason_for(run_on_tree, call) == "`{call}` isn't legal here: {reason}"
}

test "different calls can leave the same bytes" {
  expect made_by("create /a; rename /a /b") == made_by("create /z; link /z /b; unlink /z")
  expect made_by("create /a; rename /a /b") != made_by("create /b")
}

fn spelled(line: Str) -> Text { line_of(parse_all(line, made_by("mkdir /d; create /d/e"))) }

test "mkdir -p stands for a mkdir of each directory that's missing" {
  expect spelled(each("mkdir -p /a/b", " mkdir\t-p  a//b/", `mkdir("-p", "/a/b")`))
    == "mkdir /a; mkdir /a/b"
  expect spelled("mkdir -p /d/d/d") == "mkdir /d/d; mkdir /d/d/d"
  expect spelled(each("mkdir -p /", "mkdir -p /d")) == ""
}

test "what's missing depends on the earlier steps in the line" {
  expect spelled("unlink /d/e; mkdir -p /d/e; mkdir -p /d/e/f; rename /d /c; mkdir -p /d; rmdir /d")
    == "unlink /d/e; mkdir /d/e; mkdir /d/e/f; rename /d /c; mkdir /d; rmdir /d"
}

test "-p only comes straight after mkdir, before one path" {
  expect reason_for(run_on_tree, each("mkdir -p", "mkdir -p /a /b", "mkdir -p -p /a"))
    == "write that call as `mkdir -p PATH`"
  expect reason_for(run_on_tree, each("mkdir /a -p", "mkdir -P /a", "mkdir -pp /a"))
    == "write that call as `mkdir PATH`"
  expect reason_for(run_on_tree, "rmdir -p /d") == "write that call as `rmdir PATH`"
  expect reason_for(run_on_tree, "-p mkdir /a") == "there's no call named `-p`"
  expect reason_for(run_on_tree, "mkdir -p /a/..") == bad_path("/a/..").reason
}

test "a mkdir -p that isn't legal is named as a whole" {
  full_root = "link /f /g; link /f /h; link /f /i; link /f /j"
  (setup, path, reason) = each(
    ("", "/f", "/f isn't a directory"),
    ("", "/f/a", "/f isn't a directory"),
    ("", "/d/e/a/b", "/d/e isn't a directory"),
    (full_root, "/a/b", "the directory has no free slot for the new name"),
    ("", "/d/a/b/c/d/e", "there's no free inode"),
  )

  expect reason_for(run_on_tree, "{setup}; mkdir -p {path}")
    == "`mkdir -p {path}` isn't legal here: {reason}"
}

test "a mkdir -p can run out of blocks partway" {
  files = "create /a; create /b; create /c; create /d; create /e; "
  one_block =
    made_by(files + "append /a X; append /b X; append /c X; append /d X; append /e X;".repeat(2))
  expect parse_all("mkdir -p /x/y", one_block) fails Rejected {
    reason: "`mkdir -p /x/y` isn't legal here: there's no free block",
  }
}

test "a line's first mistake is the one reported, and bad writing comes first" {
  expect reason_for(run_on_tree, "rmdir /x; mkdir -p /f")
    == "`rmdir /x` isn't legal here: there's no /x"
  expect reason_for(run_on_tree, "mkdir -p /f; rmdir /x").starts_with("`mkdir -p /f` isn't legal")
  expect reason_for(run_on_tree, "mkdir -p /f; open /f") == "there's no call named `open`"
}
