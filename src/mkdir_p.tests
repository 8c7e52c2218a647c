import ./rejected { Rejected }
import ./samples { calls_in, made_by, reason_for, run_on_tree }

fn spelled(line: Str) -> Text {
  calls.line_of(calls_in(line, made_by("mkdir /d; create /d/e")))
}

test "mkdir -p stands for a mkdir of each directory that's missing" {
  expect spelled(each("mkdir -p /a/b", " mkdir\t-p  a//b/", `mkdir("-p", "/a/b")`))
    == "mkdir /a; mkdir /a/b"
  expect spelled("mkdir -p /d/d/d") == "mkdir /d/d; mkdir /d/d/d"
  expect spelled(each("mkdir -p /", "mkdir -p /d")) == ""
}

test "what's missing depends on the earlier steps in the line" {
  expect spelled("unlink /d/e; mkdir -p /d/e; mkdir -p /d/e/f; rename /d /c; mkdir -p /d; rmdir /d")
    == "unlink /d/e; mkdir /d/e; mkdir /d/e/f; rename /d /c; mkdir /d; rmdir /d"
}

test "a mkdir -p that isn't legal is named as a whole" {
  full_root = "link /f /g; link /f /h; link /f /i; link /f /j"
  (setup, path, reason) = each(
    ("", "/f", "/f isn't a directory"),
    ("", "/f/a", "/f isn't a directory"),
    ("", "/d/e/a/b", "/d/e isn't a directory"),
    (full_root, "/a/b", "the directory has no free slot for the new name"),
    ("", "/d/a/b/c/d/e", "there's no free inode"),
  )

  expect reason_for(run_on_tree, "{setup}; mkdir -p {path}")
    == "`mkdir -p {path}` isn't legal here: {reason}"
}

test "a mkdir -p can run out of blocks partway" {
  files = "create /a; create /b; create /c; create /d; create /e; "
  one_block =
    made_by(files + "append /a X; append /b X; append /c X; append /d X; append /e X;".repeat(2))
  expect calls_in("mkdir -p /x/y", one_block) fails Rejected {
    reason: "`mkdir -p /x/y` isn't legal here: there's no free block",
  }
}

test "a line's first mistake is the one reported, and bad writing comes first" {
  expect reason_for(run_on_tree, "rmdir /x; mkdir -p /f")
    == "`rmdir /x` isn't legal here: there's no /x"
  expect reason_for(run_on_tree, "mkdir -p /f; rmdir /x").starts_with("`mkdir -p /f` isn't legal")
  expect reason_for(run_on_tree, "mkdir -p /f; open /f") == "there's no call named `open`"
}
