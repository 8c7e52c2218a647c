import ./samples { made_by, reason_for, run_on_tree }

test "a call that isn't legal says why" {
  (call, reason) = each(
    ("unlink /x", "there's no /x"),
    ("create /d/x/y/z", "there's no /d/x"),
    ("create /f/a", "/f isn't a directory"),
    ("truncate /d/e/a/b", "/d/e isn't a directory"),
    ("rmdir /", "the root can't be made, moved or removed"),
    ("rename /f /f", "the new name is already taken"),
    ("link /d /x", "that's a directory, and this call needs a file"),
    ("rmdir /f", "that's a file, and this call needs a directory"),
    ("rmdir /d", "the directory isn't empty"),
    ("rename /d /d/x", "a directory can't be moved inside itself"),
  )

  expect reason_for(run_on_tree, call) == "`{call}` isn't legal here: {reason}"
}

test "different calls can leave the same bytes" {
  expect made_by("create /a; rename /a /b") == made_by("create /z; link /z /b; unlink /z")
  expect made_by("create /a; rename /a /b") != made_by("create /b")
}
