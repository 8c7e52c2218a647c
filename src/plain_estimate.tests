// Counts the calls that the differences between two volumes are sure to need. The plain search
// skips whatever this rules out, so it must never count too many.
//
// Besides what has to be added and removed, it counts gaps. An inode, a block or a slot is always
// the lowest that's free. So if one is free on both volumes, and a higher one has to be taken, then
// something has to fill that gap for a while.
import ./layout {
  Address, Inode, block_at, blocks_per_file, entry_at, first_name_slot, free_kind, inode_count,
  slot_count,
}
import ./volume { Volume }

pub fn calls_needed(from: Volume, to: Volume) -> Int {
  var needs = Needs {}
  for inode in 0..inode_count { needs.survives[inode] = can_survive(from, to, inode) }
  for inode in 0..inode_count {
    if not needs.survives[inode] { needs.count_replacement(from, to, inode) }
    if to.is_file(inode) { needs.count_writes(from, to, inode) }
    if from.is_directory(inode) { needs.count_removed_names(from, to, inode) }
    if to.is_directory(inode) { needs.count_added_names(from, to, inode) }
  }

  inode_gaps = count_gaps(from, to, layout.inode_bitmap, needs.highest_new_inode)
  block_gaps = count_gaps(from, to, layout.block_bitmap, needs.highest_new_block)

  // A gap in the blocks takes an append or a mkdir, and a mkdir may fill a gap in the inodes too.
  needs.naming_calls(inode_gaps) + needs.writes + max(block_gaps - inode_gaps, 0)
}

type Needs {
  // Whether each inode can stay in use from start to finish, and how many names it gains and loses.
  survives: [Bool; inode_count] = [false; inode_count],
  added: [Int; inode_count] = [0; inode_count],
  removed: [Int; inode_count] = [0; inode_count],

  inodes_made: Int = 0,
  inodes_freed: Int = 0,
  writes: Int = 0,  // This counts appends, and calls that empty a file that survives.
  slot_gaps: Int = 0,
  highest_new_inode: Int = 0,
  highest_new_block: Int = 0,
}

// Counts the calls that add or remove a name. There are three ways to count, and none counts a call
// twice, so the largest holds.
fn Needs.naming_calls(self, inode_gaps: Int) -> Int {
  // Every call acts on one inode. A rename both adds and removes a name, if the inode survives.
  var by_inode = 2 * inode_gaps
  for inode in 0..inode_count {
    (added, removed) = (@added[inode], @removed[inode])
    by_inode += if @survives[inode] { max(added, removed) } else { added + removed }
  }

  // No call both adds a name and frees an inode, or both removes a name and makes an inode.
  temporary = inode_gaps + max(@slot_gaps, inode_gaps)
  by_adding = @added.sum() + @inodes_freed + temporary
  by_removing = @removed.sum() + @inodes_made + temporary
  max(by_inode, max(by_adding, by_removing))
}

// An inode never changes its kind, and a directory never changes its block.
fn can_survive(from: Volume, to: Volume, inode: Inode) -> Bool {
  to.kind(inode) != free_kind
    and from.kind(inode) == to.kind(inode)
    and (to.is_file(inode) or from.block(inode) == to.block(inode))
}

fn Needs.count_replacement(edit self, from: Volume, to: Volume, inode: Inode) {
  if from.kind(inode) != free_kind { @inodes_freed += 1 }
  if to.kind(inode) == free_kind { return }
  @inodes_made += 1
  @highest_new_inode = max(@highest_new_inode, inode)
  @highest_new_block = max(@highest_new_block, to.block(inode))
}

fn Needs.count_writes(edit self, from: Volume, to: Volume, file: Inode) {
  var kept = 0
  for index in 0..blocks_per_file {
    block = from.block(file, index)
    if not @survives[file] or block == 0 { break }
    at = block_at(block)
    if block != to.block(file, index) or from.bytes[at] != to.bytes[at] {
      // The only way to be rid of a wrong block is to lose them all.
      @writes += 1
      kept = 0
      break
    }

    kept += 1
  }

  for index in kept..blocks_per_file {
    block = to.block(file, index)
    @writes += Int(block != 0)
    @highest_new_block = max(@highest_new_block, block)
  }
}

fn Needs.count_removed_names(edit self, from: Volume, to: Volume, directory: Inode) {
  block = from.block(directory)
  for slot in first_name_slot..slot_count {
    entry = entry_at(block, slot)
    if from.bytes[entry] != 0 and not @can_stay(from, to, directory, entry) {
      @removed[from.inode_in(entry)] += 1
    }
  }
}

fn Needs.count_added_names(edit self, from: Volume, to: Volume, directory: Inode) {
  block = to.block(directory)
  var gaps = 0
  for slot in first_name_slot..slot_count {
    entry = entry_at(block, slot)
    if to.bytes[entry] == 0 {
      gaps += Int(from.bytes[entry] == 0 or not @survives[directory])
    } else if not @can_stay(from, to, directory, entry) {
      @added[to.inode_in(entry)] += 1
      @slot_gaps += replace(edit gaps, 0)
    }
  }
}

fn Needs.can_stay(self, from: Volume, to: Volume, directory: Inode, entry: Address) -> Bool {
  @survives[directory]
    and from.bytes.load_le16(entry) == to.bytes.load_le16(entry)
    and @survives[from.inode_in(entry)]
}

// Counts the items below this one that are free on both volumes.
fn count_gaps(from: Volume, to: Volume, bitmap: Address, item: Int) -> Int {
  used = from.bytes.load_be16(bitmap) | to.bytes.load_be16(bitmap)
  (~used & ~(u16(0xffff) >> item)).count_ones()
}
