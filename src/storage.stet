// The small writes that a call is made of. Each keeps the bitmaps and the link counts in step with
// what the volume holds, and leaves zeros wherever nothing is.
import ./contents { Contents, Entry, Node }
import ./layout {
  Address, Block, Image, Inode, Place, bit_of, block_at, block_bitmap, block_count, block_size,
  directory_kind, entry_size, file_kind, first_data_block, free_kind, inode_bitmap, inode_count,
  inode_size, inode_table, kind_at, links_at, place_count, pointer_at, slot_count, volume_size,
}

// Reads the bytes as src/layout.stet describes them.
pub spec fn contents_of(bytes: Image) -> Contents {
  opaque

  claim every inode in 0..inode_count { result.nodes[inode] == node_in(bytes, inode) }
  claim every place in 0..place_count { result.entries[place] == entry_in(bytes, place) }

  Contents {
    nodes: range_list(0, inode_count).map(inode => node_in(bytes, inode)),
    entries: range_list(0, place_count).map(place => entry_in(bytes, place)),
  }
}

pub spec fn node_in(bytes: Image, inode: Int) -> Node {
  at = inode_table + inode * inode_size
  (kind, first, second) = (byte_at(bytes, at), byte_at(bytes, at + 2), byte_at(bytes, at + 3))
  Node {
    kind,
    first,
    second,
    first_letter: if kind == file_kind and first != 0 {
      byte_at(bytes, first * block_size)
    } else {
      0
    },
    second_letter: if second != 0 { byte_at(bytes, second * block_size) } else { 0 },
  }
}

pub spec fn entry_in(bytes: Image, place: Int) -> Entry {
  node = node_in(bytes, place / slot_count)
  if node.kind != directory_kind or node.first == 0 { return Entry {} }
  at = node.first * block_size + place % slot_count * entry_size
  Entry { name: byte_at(bytes, at), inode: byte_at(bytes, at + 1) }
}

pub inline spec fn byte_at(bytes: Image, at: Int) -> Int {
  if 0 <= at < volume_size { bytes[at] } else { 0 }
}

pub spec fn is_marked(bytes: Image, bitmap: Int, item: Int) -> Bool {
  item >= 0 and has_bit(u8(byte_at(bytes, bitmap + item / 8)), 7 - item % 8)
}

// Whether the rest of the bytes follow from what the volume holds.
pub spec fn is_in_step(bytes: Image) -> Bool {
  contents_of(bytes).has_sound_blocks()
    and has_right_bitmaps(bytes)
    and has_right_links(bytes)
    and has_no_litter(bytes)
}

pub spec fn has_right_bitmaps(bytes: Image) -> Bool {
  held = contents_of(bytes)
  (every inode in 0..inode_count {
    is_marked(bytes, inode_bitmap, inode) == (held.nodes[inode].kind != free_kind)
  })
    and every block in 0..block_count {
      is_marked(bytes, block_bitmap, block) == held.uses_block(block)
    }
}

pub spec fn has_right_links(bytes: Image) -> Bool {
  every inode in 0..inode_count {
    bytes[inode_table + inode * inode_size + 1] == contents_of(bytes).links(inode)
  }
}

// The ends of the bitmaps' blocks are zero, and so are free blocks, and a file's after its letter.
pub spec fn has_no_litter(bytes: Image) -> Bool {
  held = contents_of(bytes)
  every at in 0..volume_size {
    block = at / block_size
    bytes[at] == 0
      or at == inode_bitmap
      or at == block_bitmap
      or at == block_bitmap + 1
      or (at >= inode_table
        and held.uses_block(block)
        and (at % block_size == 0 or every file in 0..inode_count {
          not (held.is_file(file) and held.nodes[file].has_block(block))
        }))
  }
}

pub proof fn contents_decide_the_bytes(one: Image, other: Image) {
  require is_in_step(one), is_in_step(other), contents_of(one) == contents_of(other)
  claim one == other

  held = contents_of(one)
  prove every at in [inode_bitmap, block_bitmap, block_bitmap + 1] { one[at] == other[at] } by {
    prove every bit in 0..8 { has_bit(one[at], bit) == has_bit(other[at], bit) } by {
      item = 7 - bit + 8 * Int(at == block_bitmap + 1)
      prove is_marked(one, at - at % block_size, item)
        == is_marked(other, at - at % block_size, item)
    }

    bits_decide_a_byte(one[at], other[at])
  }

  prove every at in inode_table..first_data_block * block_size { one[at] == other[at] }

  prove every at in first_data_block * block_size..volume_size { one[at] == other[at] } by {
    prove every inode in 0..inode_count {
      if held.nodes[inode].has_block(at / block_size) { one[at] == other[at] }
    } by {
      place = inode * slot_count + at % block_size / entry_size
      prove entry_in(one, place) == held.entries[place]
        and entry_in(other, place) == held.entries[place]
    }
  }
}

proof fn bits_decide_a_byte(one: u8, other: u8) {
  require every bit in 0..8 { has_bit(one, bit) == has_bit(other, bit) }
  claim one == other
}

// Returns the place that's stored at an address.
pub spec fn place_at(held: Contents, address: Int) -> Place? {
  opaque

  claim match result {
    some(place) => is_stored_at(held, place, address)
    none => every place in 0..place_count { not is_stored_at(held, place, address) }
  }

  range_list(0, place_count).find_where(place => is_stored_at(held, place, address))
}

pub spec fn is_stored_at(held: Contents, place: Int, address: Int) -> Bool {
  held.is_directory(place / slot_count)
    and held.nodes[place / slot_count].first != 0
    and address
      == held.nodes[place / slot_count].first * block_size + place % slot_count * entry_size
}

// Returns a volume that doesn't even have a root.
pub fn blank() -> Image {
  claim is_in_step(result)
  claim every node in contents_of(result).nodes { node == Node {} }
  claim every entry in contents_of(result).entries { entry == Entry {} }

  var bytes: Image = [0; volume_size]
  bytes[block_bitmap] = ~(u8(0xff) >> first_data_block)
  bytes
}

pub fn add_inode(edit bytes: Image, inode: Inode, kind: u8) {
  spec was = contents_of(old bytes)
  proved require is_in_step(bytes),
    was.nodes[inode].kind == free_kind,
    kind == file_kind or kind == directory_kind
  claim contents_of(bytes) == was.with_node(inode, Node { kind })
  claim is_in_step(bytes)

  mark_used(edit bytes, inode_bitmap, inode)
  bytes[kind_at(inode)] = kind
}

pub fn remove_inode(edit bytes: Image, inode: Inode) {
  spec was = contents_of(old bytes)
  proved require is_in_step(bytes), was.nodes[inode].first == 0, was.links(inode) == 0
  claim contents_of(bytes) == was.with_node(inode, Node {})
  claim is_in_step(bytes)

  mark_free(edit bytes, inode_bitmap, inode)
  bytes[kind_at(inode)] = free_kind
}

// A directory's block gets a letter of 0, which leaves it empty.
pub fn add_block(edit bytes: Image, inode: Inode, block: Block, letter: u8) {
  spec was = contents_of(old bytes)
  spec node = was.nodes[inode]
  proved require is_in_step(bytes), not was.uses_block(block), node.second == 0
  proved require node.kind == file_kind or (node == Node { kind: directory_kind } and letter == 0)
  claim contents_of(bytes) == was.with_node(
    inode,
    if node.first == 0 {
      Node { ..node, first: block, first_letter: letter }
    } else {
      Node { ..node, second: block, second_letter: letter }
    },
  )
  claim is_in_step(bytes)

  index = if bytes[pointer_at(inode, 0)] == 0 { 0 } else { 1 }
  mark_used(edit bytes, block_bitmap, block)
  bytes[pointer_at(inode, index)] = u8(block)
  bytes[block_at(block)] = letter
}

pub fn remove_blocks(edit bytes: Image, inode: Inode) {
  spec was = contents_of(old bytes)
  proved require is_in_step(bytes)
  proved require every place in 0..place_count {
    place / slot_count != inode or was.entries[place] == Entry {}
  }

  claim contents_of(bytes) == was.with_node(inode, Node { kind: was.nodes[inode].kind })
  claim is_in_step(bytes)

  remove_last_block(edit bytes, inode, 1)
  remove_last_block(edit bytes, inode, 0)
}

fn remove_last_block(edit bytes: Image, inode: Inode, index: layout.BlockIndex) {
  spec was = contents_of(old bytes)
  spec node = was.nodes[inode]
  proved require is_in_step(bytes), index == 1 or node.second == 0
  proved require every place in 0..place_count {
    place / slot_count != inode or was.entries[place] == Entry {}
  }

  claim contents_of(bytes) == was.with_node(
    inode,
    if index == 0 {
      Node { kind: node.kind }
    } else {
      Node { ..node, second: 0, second_letter: 0 }
    },
  )
  claim is_in_step(bytes)

  block: Block = bytes[pointer_at(inode, index)]
  if block == 0 { return }
  mark_free(edit bytes, block_bitmap, block)
  bytes[block_at(block)..block_at(block) + block_size].fill(0)
  bytes[pointer_at(inode, index)] = 0
}

pub fn add_entry(edit bytes: Image, entry: Address, name: u8, inode: Inode) {
  spec was = contents_of(old bytes)
  proved require is_in_step(bytes),
    name != 0,
    place_at(was, entry) is some(place) and was.entries[place].name == 0
  claim place_at(was, entry) is some(place)
    and contents_of(bytes) == was.with_entry(place, Entry { name, inode })
  claim is_in_step(bytes)

  bytes[entry] = name
  bytes[entry + 1] = u8(inode)
  bytes[links_at(inode)] += 1
}

pub fn remove_entry(edit bytes: Image, entry: Address) {
  spec was = contents_of(old bytes)
  proved require is_in_step(bytes),
    place_at(was, entry) is some(place)
      and was.entries[place].name != 0
      and was.entries[place].inode < inode_count
  claim place_at(was, entry) is some(place)
    and contents_of(bytes) == was.with_entry(place, Entry {})
  claim is_in_step(bytes)

  bytes[links_at(bytes[entry + 1])] -= 1
  bytes[entry] = 0
  bytes[entry + 1] = 0
}

// Returns the lowest of a bitmap's first 16 items that's free.
pub fn first_free(bytes: Image, bitmap: Address) -> Block? {
  require bitmap <= block_bitmap
  claim every item in 0..(result else block_count) { is_marked(bytes, bitmap, item) }
  claim if result is some(item) { not is_marked(bytes, bitmap, item) }

  layout.first_free(bytes.load_be16(bitmap))
}

fn mark_used(edit bytes: Image, bitmap: Address, item: Block) {
  require bitmap <= block_bitmap
  claim every at in 0..volume_size { at == bitmap + item / 8 or bytes[at] == (old bytes)[at] }
  claim every other in 0..block_count {
    is_marked(bytes, bitmap, other) == (other == item or is_marked(old bytes, bitmap, other))
  }

  bytes[bitmap + item / 8] |= bit_of(item)
}

fn mark_free(edit bytes: Image, bitmap: Address, item: Block) {
  require bitmap <= block_bitmap
  claim every at in 0..volume_size { at == bitmap + item / 8 or bytes[at] == (old bytes)[at] }
  claim every other in 0..block_count {
    is_marked(bytes, bitmap, other) == (other != item and is_marked(old bytes, bitmap, other))
  }

  bytes[bitmap + item / 8] &= ~bit_of(item)
}
