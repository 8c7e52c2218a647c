// What a volume holds, apart from how it's stored: which calls are legal, what each one does, and
// what makes a file system sound. This is only for claims, and says what src/rules.stet tells a
// student.
import ./layout {
  Block, Inode, Letter, Name, Place, block_count, directory_kind, dot, dot_dot, file_kind,
  first_data_block, first_name_slot, free_kind, inode_count, place_count, root, slot_count,
}

part proofs/contents

// An inode. A block of 0 is none, and a letter is 0 unless its block is a file's.
pub spec data Node {
  kind: Int = 0,
  first: Int = 0,
  second: Int = 0,
  first_letter: Int = 0,
  second_letter: Int = 0,
}

// A slot that's free has a name of 0.
pub spec data Entry { name: Int = 0, inode: Int = 0 }

// There's an entry for each place, which is free if that place isn't in a directory.
pub spec data Contents { nodes: List<Node>, entries: List<Entry> }
  where nodes.size == inode_count and entries.size == place_count

pub spec fn Node.has_block(self, block: Int) -> Bool {
  block != 0 and (@first == block or @second == block)
}

// Whether another inode starts with this one's blocks and letters.
pub spec fn Node.is_start_of(self, other: Node) -> Bool {
  (@first == 0 or (@first == other.first and @first_letter == other.first_letter))
    and (@second == 0 or (@second == other.second and @second_letter == other.second_letter))
}

pub spec fn Contents.is_file(self, inode: Int) -> Bool {
  0 <= inode < inode_count and @nodes[inode].kind == file_kind
}

pub spec fn Contents.is_directory(self, inode: Int) -> Bool {
  0 <= inode < inode_count and @nodes[inode].kind == directory_kind
}

// Whether a place has an entry other than . and ..
pub spec fn Contents.is_named(self, place: Int) -> Bool {
  0 <= place < place_count and place % slot_count >= first_name_slot and @entries[place].name != 0
}

// Returns 0 unless the place has a name, which never leads to the root.
pub spec fn Contents.named_inode(self, place: Int) -> Int {
  if @is_named(place) { @entries[place].inode } else { 0 }
}

// Whether an entry has the name that another volume has in another slot of that directory.
pub spec fn Contents.has_name_for(self, holder: Int, other: Contents, place: Int) -> Bool {
  @is_named(holder)
    and other.is_named(place)
    and place != holder
    and place / slot_count == holder / slot_count
    and @entries[holder].name == other.entries[place].name
}

pub spec fn Contents.parent(self, directory: Inode) -> Int {
  @entries[directory * slot_count + 1].inode
}

pub spec fn Contents.links(self, inode: Int) -> Int {
  @entries.count(entry => entry.name != 0 and entry.inode == inode)
}

pub spec fn Contents.uses_block(self, block: Int) -> Bool {
  block < first_data_block or any inode in 0..inode_count { @nodes[inode].has_block(block) }
}

// What makes it sound

pub spec fn Contents.is_sound(self) -> Bool {
  @has_sound_blocks()
    and @has_sound_inodes()
    and @has_sound_entries()
    and @has_sound_names()
    and @has_no_cycle()
}

// An inode's blocks are data blocks that no other has. A directory has at most one.
pub spec fn Contents.has_sound_blocks(self) -> Bool {
  (every inode in 0..inode_count { @nodes[inode].has_sound_blocks() })
    and every inode in 0..inode_count {
      every other in 0..inode_count {
        inode == other
          or not (@nodes[other].has_block(@nodes[inode].first)
            or @nodes[other].has_block(@nodes[inode].second))
      }
    }
}

pub spec fn Node.has_sound_blocks(self) -> Bool {
  free_kind <= @kind <= directory_kind
    and (@first == 0 or (first_data_block <= @first < block_count and @kind != free_kind))
    and (@second == 0 or (first_data_block <= @second < block_count and @kind == file_kind))
    and (@second == 0 or (@first != 0 and @first != @second))
}

// A file's blocks hold letters, and a directory has a block, with its . and .. entries.
pub spec fn Contents.has_sound_inodes(self) -> Bool {
  @is_directory(root) and @parent(root) == root and every inode in 0..inode_count {
    node = @nodes[inode]
    (if node.kind == file_kind and node.first != 0 {
      'A' <= node.first_letter <= 'Z'
    } else {
      node.first_letter == 0
    })
      and (if node.second != 0 {
        'A' <= node.second_letter <= 'Z'
      } else {
        node.second_letter == 0
      })
      and if node.kind == directory_kind {
        node.first != 0
          and @entries[inode * slot_count] == Entry { name: dot, inode }
          and @entries[inode * slot_count + 1].name == dot_dot
          and @is_directory(@parent(inode))
      } else {
        true
      }
  }
}

// Only a directory has entries. A name is a letter, and leads to a file, or else to a directory
// whose .. leads back.
pub spec fn Contents.has_sound_entries(self) -> Bool {
  every place in 0..place_count {
    (entry, directory) = (@entries[place], place / slot_count)
    if entry.name == 0 or not @is_directory(directory) {
      entry == Entry {}
    } else {
      place % slot_count < first_name_slot
        or ('a' <= entry.name <= 'z'
          and (@is_file(entry.inode)
            or (@is_directory(entry.inode)
              and entry.inode != root
              and @parent(entry.inode) == directory)))
    }
  }
}

// Every inode but the root has a name, and a directory only one. No directory has a name twice.
pub spec fn Contents.has_sound_names(self) -> Bool {
  (every inode in 1..inode_count { @nodes[inode].kind == free_kind or @has_name(inode) })
    and every place in 0..place_count {
      every other in 0..place_count {
        if place != other and @is_named(place) and @is_named(other) {
          (entry, another) = (@entries[place], @entries[other])
          (entry.inode != another.inode or @is_file(entry.inode))
            and (entry.name != another.name or place / slot_count != other / slot_count)
        }
      }
    }
}

pub spec fn Contents.has_name(self, inode: Int) -> Bool {
  any place in 0..place_count { @is_named(place) and @entries[place].inode == inode }
}

// Going up from any directory leads to the root.
pub spec fn Contents.has_no_cycle(self) -> Bool {
  every directory in 0..inode_count {
    if @is_directory(directory) { @is_within(directory, root) }
  }
}

// Whether a directory is the other, or is somewhere below it. It is if no set that has the
// directory, and the parent of each of its members, can leave the other out.
pub spec fn Contents.is_within(self, directory: Int, ancestor: Int) -> Bool {
  every set: u8 {
    if has_bit(set, directory) and @has_parents(set) { has_bit(set, ancestor) }
  }
}

pub spec fn Contents.has_parents(self, set: u8) -> Bool {
  every inode in 0..inode_count {
    if has_bit(set, inode) { @is_directory(inode) and has_bit(set, @parent(inode)) }
  }
}

// What a call takes

pub spec fn Contents.free_inode(self) -> Inode? {
  opaque

  claim match result {
    some(inode) => @nodes[inode].kind == free_kind
      and every lower in 0..inode { @nodes[lower].kind != free_kind }
    none => every inode in 0..inode_count { @nodes[inode].kind != free_kind }
  }

  @nodes.find_where(node => node.kind == free_kind)
}

pub spec fn Contents.free_block(self) -> Block? {
  opaque

  claim match result {
    some(block) => not @uses_block(block) and every lower in 0..block { @uses_block(lower) }
    none => every block in 0..block_count { @uses_block(block) }
  }

  range_list(0, block_count).find_where(block => not @uses_block(block))
}

// Returns the first place in a directory, after . and .., that has this name, or is free for 0.
pub spec fn Contents.find(self, directory: Inode, name: Int) -> Place? {
  opaque
  spec start = directory * slot_count + first_name_slot
  spec end = directory * slot_count + slot_count
  claim match result {
    some(place) => start <= place < end
      and @entries[place].name == name
      and every lower in start..place { @entries[lower].name != name }
    none => every place in start..end { @entries[place].name != name }
  }

  slots = @entries[directory * slot_count..][first_name_slot..slot_count]
  directory * slot_count + first_name_slot + try slots.find_where(entry => entry.name == name)
}

// Returns where a new name goes, or none if it's taken or there's no room.
pub spec fn Contents.place_for(self, directory: Inode, name: Name) -> Place? {
  if @is_directory(directory) and @find(directory, name) is none {
    @find(directory, 0)
  } else {
    none
  }
}

// What a call does. Each returns none if the call isn't legal.

pub spec fn Contents.create(self, directory: Inode, name: Name) -> Contents? {
  (place, file) = (try @place_for(directory, name), try @free_inode())
  @with_node(file, Node { kind: file_kind }).with_entry(place, Entry { name, inode: file })
}

pub spec fn Contents.mkdir(self, parent: Inode, name: Name) -> Contents? {
  (place, directory) = (try @place_for(parent, name), try @free_inode())
  @with_directory(directory, try @free_block(), parent)
    .with_entry(place, Entry { name, inode: directory })
}

pub spec fn Contents.append(self, file: Inode, letter: Letter) -> Contents? {
  node = @nodes[file]
  if not @is_file(file) or node.second != 0 { return none }
  block = try @free_block()
  if node.first == 0 {
    @with_node(file, Node { ..node, first: block, first_letter: letter })
  } else {
    @with_node(file, Node { ..node, second: block, second_letter: letter })
  }
}

pub spec fn Contents.truncate(self, file: Inode) -> Contents? {
  if @is_file(file) { @with_node(file, Node { kind: file_kind }) } else { none }
}

pub spec fn Contents.link(self, file: Inode, directory: Inode, name: Name) -> Contents? {
  if not @is_file(file) { return none }
  @with_entry(try @place_for(directory, name), Entry { name, inode: file })
}

pub spec fn Contents.unlink(self, place: Place) -> Contents? {
  file = @entries[place].inode
  if not @is_named(place) or not @is_file(file) { return none }
  rest = @with_entry(place, Entry {})
  if rest.has_name(file) { rest } else { rest.with_node(file, Node {}) }
}

pub spec fn Contents.rmdir(self, place: Place) -> Contents? {
  directory = @entries[place].inode
  if not @is_named(place) or not @is_directory(directory) { return none }
  start = directory * slot_count
  if any inside in start..start + slot_count { @is_named(inside) } { return none }
  @with_entry(place, Entry {})
    .with_entry(start + 1, Entry {})
    .with_entry(start, Entry {})
    .with_node(directory, Node {})
}

pub spec fn Contents.rename(self, from: Place, directory: Inode, name: Name) -> Contents? {
  if not @is_named(from) { return none }
  (inode, to) = (@entries[from].inode, try @place_for(directory, name))
  if @is_directory(inode) and @is_within(directory, inode) { return none }
  moved = if @is_directory(inode) {
    @with_entry(inode * slot_count + 1, Entry { name: dot_dot, inode: directory })
  } else {
    self
  }

  moved.with_entry(to, Entry { name, inode }).with_entry(from, Entry {})
}

pub inline spec fn Contents.with_directory(
  self,
  directory: Inode,
  block: Block,
  parent: Inode,
) -> Contents {
  @with_node(directory, Node { kind: directory_kind, first: block })
    .with_entry(directory * slot_count, Entry { name: dot, inode: directory })
    .with_entry(directory * slot_count + 1, Entry { name: dot_dot, inode: parent })
}

pub inline spec fn Contents.with_node(self, inode: Inode, node: Node) -> Contents {
  Contents { nodes: @nodes.with_item_at(inode, node), entries: @entries }
}

pub inline spec fn Contents.with_entry(self, place: Place, entry: Entry) -> Contents {
  Contents { nodes: @nodes, entries: @entries.with_item_at(place, entry) }
}
