// The plain way to draw volumes, which the fast one has to match.
import ./layout {
  Address, Block, Image, block_at, block_bitmap, block_count, block_of, block_size, directory_kind,
  first_data_block, inode_bitmap, inode_count, kind_at,
}
import ./view { Column, kind_text, name_text, row_size }

const label_width = 14
const hex_width = 13
const column_width = 33

// Only zeros are left out. A star marks each row where the columns differ.
pub fn draw(columns: [Column]) -> Text {
  var lines: List<Text> = [line("", columns.map(column => column.title))]
  var last_block = block_count - 1
  while used_size(columns, last_block) == 0 { last_block -= 1 }
  for block in 0..=last_block {
    lines.push(line("block {block.hex(1)}", columns.map(column => role(column.bytes, block))))
    start = block_at(block)
    for row in start..start + used_size(columns, block) by row_size(start) {
      lines.push(draw_row(columns, row))
    }
  }

  lines.join("\n")
}

// Returns how much of a block to draw.
fn used_size(columns: [Column], block: Block) -> Int {
  var size = always_drawn(block)
  for offset in size..block_size {
    if columns.any(column => column.bytes[block_at(block) + offset] != 0) { size = offset + 1 }
  }

  size
}

table always_drawn(block: Block) -> Int {
  0      => inode_count / 8
  1      => block_count / 8
  2 or 3 => block_size
  else   => 0
}

fn draw_row(columns: [Column], row: Address) -> Text {
  cells = columns.map(column => {
    bytes = column.bytes[row..row + row_size(row)]
    bytes.map(byte => byte.hex(2)).join(" ").pad_end(hex_width) + meaning(bytes)
  })

  mark = if cells.all(cell => cell == cells[0]) { " " } else { "*" }
  line("{mark} {row.hex(2)} {label(row)}", cells)
}

fn line(label: Str, cells: [Text]) -> Text {
  padded = cells.map(cell => "{cell} ".pad_end(column_width)).join("")
  copy (label.pad_end(label_width) + padded).trim_end()
}

fn label(row: Address) -> Text {
  if row == inode_bitmap or row == block_bitmap { return "0 to 7" }
  if row == block_bitmap + 1 { return "8 to f" }
  if layout.inode_at(row) is some(inode) { "inode {inode}" } else { "" }
}

fn role(bytes: Image, block: Block) -> Text {
  if block == block_of(inode_bitmap) { return "inode bitmap" }
  if block == block_of(block_bitmap) { return "block bitmap" }
  if block < first_data_block { return "inodes" }
  inode = layout.owner(bytes, block) else return "no owner"
  noun = if bytes[kind_at(inode)] == directory_kind { "directory" } else { "file" }
  "{noun}, inode {inode}"
}

fn meaning(bytes: [u8]) -> Text {
  match bytes {
    [bits] => Int(bits).to_radix(2, 8)
    [0, 0] | [0, 0, 0, 0] => "-"
    [letter, 0] if letter is 'A'..='Z' => "data {Char(letter)}"
    [name, inode] => "{name_text(name)} -> inode {inode}"
    [kind, links, ..] => {
      blocks = bytes[2..].filter(block => block != 0).map(block => Int(block).hex(1))
      "{kind_text(kind)} links={links} [{blocks.join(" ")}]"
    }
    else => panic("a row has one, two or four bytes")
  }
}
