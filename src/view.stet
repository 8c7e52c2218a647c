// Draws volumes side by side, with each structure's bytes beside what they mean. The bytes may be a
// student's prediction, so nothing here takes them to be sound.
import ./formatting { add_hex, pad_to }
import ./layout {
  Address, Block, Image, block_at, block_bitmap, block_count, block_of, block_size, directory_kind,
  dot_dot, file_kind, first_data_block, free_kind, inode_bitmap, inode_count, inode_size,
  inode_table, kind_at,
}

pub data Column { title: Str, bytes: Image }

const label_width = 14
const hex_width = 13
const column_width = 33

pub fn draw(columns: [Column]) -> Text {
  formatting.gather_lines(print => draw_lines(columns, print))
}

// Only zeros are left out. A star marks each row where the columns differ.
pub fn draw_lines(columns: [Column], print: fn(Str)) {
  var line = formatting.new_line()
  add_titles(edit line, columns)
  print(line)

  var last_block = block_count - 1
  while used_size(columns, last_block) == 0 { last_block -= 1 }
  for block in 0..=last_block {
    line.clear()
    add_heading(edit line, columns, block)
    print(line)

    start = block_at(block)
    for row in start..start + used_size(columns, block) by row_size(start) {
      line.clear()
      add_row(edit line, columns, row)
      print(line)
    }
  }
}

// Returns how much of a block to draw.
fn used_size(columns: [Column], block: Block) -> Int {
  var size = always_drawn(block)
  for offset in size..block_size {
    if columns.any(column => column.bytes[block_at(block) + offset] != 0) { size = offset + 1 }
  }

  size
}

table always_drawn(block: Block) -> Int {
  0      => inode_count / 8
  1      => block_count / 8
  2 or 3 => block_size
  else   => 0
}

// A row is a byte of a bitmap, an inode or a directory entry.
pub fn row_size(address: Address) -> Int {
  if address < inode_table { return 1 }
  if block_of(address) < first_data_block { inode_size } else { layout.entry_size }
}

fn add_titles(edit line: Text, columns: [Column]) {
  add_cells(edit line, columns, (edit out, column) => out.add(column.title))
}

fn add_heading(edit line: Text, columns: [Column], block: Block) {
  line.add("block ")
  add_hex(edit line, u8(block), 1)
  add_cells(edit line, columns, (edit out, column) => add_role(edit out, column.bytes, block))
}

fn add_row(edit line: Text, columns: [Column], row: Address) {
  end = row + row_size(row)
  is_same = columns.all(column => column.bytes[row..end] == columns[0].bytes[row..end])
  line.add(if is_same { "  " } else { "* " })
  add_hex(edit line, u8(row), 2)
  add_label(edit line, row)
  add_cells(edit line, columns, (edit out, column) => {
    start = out.size
    for byte in column.bytes[row..end] {
      add_hex(edit out, byte, 2)
      out.push(' ')
    }

    pad_to(edit out, start + hex_width)
    add_meaning(edit out, column.bytes[row..end])
  })
}

// Finishes a line that has its label. A cell that's too wide pushes the rest along.
inline fn add_cells(edit line: Text, columns: [Column], add_cell: fn(edit Text, Column)) {
  var start = label_width
  for column in columns {
    pad_to(edit line, start)
    add_cell(edit line, column)
    start = max(start + column_width, line.size + 1)
  }
}

fn add_label(edit line: Text, row: Address) {
  if row == inode_bitmap or row == block_bitmap { line.add(" 0 to 7") }
  if row == block_bitmap + 1 { line.add(" 8 to f") }
  if layout.inode_at(row) is some(inode) { line.add(" inode {inode}") }
}

fn add_role(edit line: Text, bytes: Image, block: Block) {
  if block == block_of(inode_bitmap) { return line.add("inode bitmap") }
  if block == block_of(block_bitmap) { return line.add("block bitmap") }
  if block < first_data_block { return line.add("inodes") }
  inode = layout.owner(bytes, block) else return line.add("no owner")
  line.add(if bytes[kind_at(inode)] == directory_kind { "directory" } else { "file" })
  line.add(", inode {inode}")
}

fn add_meaning(edit line: Text, bytes: [u8]) {
  match bytes {
    [bits] => for item in 0..8 { line.push('0' + u8(bits & layout.bit_of(item) != 0)) }
    [0, 0] | [0, 0, 0, 0] => line.push('-')
    [letter, 0] if letter is 'A'..='Z' => line.add("data {Char(letter)}")
    [name, inode] => line.add("{name_text(name)} -> inode {inode}")
    [kind, links, first, second] => {
      line.add("{kind_text(kind)} links={links} [")
      if first != 0 { add_hex(edit line, first, 1) }
      if first != 0 and second != 0 { line.push(' ') }
      if second != 0 { add_hex(edit line, second, 1) }
      line.push(']')
    }
    else => panic("a row has one, two or four bytes")
  }
}

pub fn name_text(name: u8) -> Str {
  if name is 'a'..='z' { return "abcdefghijklmnopqrstuvwxyz"[name - 'a'..=name - 'a'] }
  if name == dot_dot { return ".." }
  if name == layout.dot { "." } else { "?" }
}

pub fn kind_text(kind: u8) -> Str {
  if kind == free_kind { return "free" }
  if kind == file_kind { return "file" }
  if kind == directory_kind { "dir" } else { "?" }
}
