import ./puzzle { CallCount }
import ./samples { puzzle_of, reason_for }

test "a byte is in hex, or is a character in quotes" {
  expect Write.parse(each("46 63 03", "46: 'c' 3", " 46\t63  03 "))
    == Write { at: 0x46, bytes: [0x63, 3] }
  expect parse_writes("FF Ff;; 0 ':';")
    == [Write { at: 255, bytes: [255] }, Write { at: 0, bytes: [0x3a] }]
}

test "a write that's badly written says how" {
  (line, reason) = each(
    ("100 00", "`100` isn't an address, which is a hex number from 00 to ff"),
    ("mkdir /a", "`mkdir` isn't an address, which is a hex number from 00 to ff"),
    ("2c", "give the bytes to write at 2c"),
    ("2c 01 z", "`z` isn't a byte, such as 63 or 'c'"),
    ("2c -1", "`-1` isn't a byte, such as 63 or 'c'"),
    ("ff 00 00", "that goes past the volume's end"),
  )

  expect reason_for(parse_writes, line) == reason
}

test "any text is read or rejected" (text: Text) {
  _ = parse_writes(text) catch _ { [] }
}

test "a prediction is right only when every byte is" {
  var prediction = Prediction.new(puzzle_of("", "create /a"))
  prediction.write(parse_writes("00 c0; 24 01 01; 44 'a' 02"))
  expect not prediction.is_solved()
  prediction.write(parse_writes("45 01"))
  expect prediction.is_solved()
  prediction.write(parse_writes("ff 01"))
  expect not prediction.is_solved()
  expect prediction.undo() == Write { at: 255, bytes: [1] } and prediction.is_solved()
}

test "typing the hints puts any prediction right" (
  seed: u32,
  call_count: CallCount,
  scribbles: List<(Address, u8)>,
) {
  var prediction = Prediction.new(Puzzle.generate(seed, call_count))
  prediction.write(scribbles.map(((at, byte)) => Write { at, bytes: [byte] }))
  for _ in 0..volume_size {
    write = hint(prediction.bytes, prediction.puzzle.after.bytes) else break
    prediction.write(parse_writes(write.text()))
  }

  expect prediction.is_solved()
}

test "the changed rows are those that the drawing stars" (seed: u32, call_count: CallCount) {
  puzzle = Puzzle.generate(seed, call_count)
  drawing = view.draw([
    view.Column { title: "BEFORE", bytes: puzzle.before.bytes },
    view.Column { title: "AFTER", bytes: puzzle.after.bytes },
  ])

  // A row's address is after its star, and its new bytes start the second column.
  starred = drawing.lines().filter(line => line.starts_with("* "))
  expect changed_rows(puzzle).map(write => write.text())
    == starred.map(line => "{line[2..4]} {line[47..60].trim()}")
}
