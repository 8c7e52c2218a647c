// Counts the calls that the differences between two volumes are sure to need. The search skips
// whatever this rules out, so it must never count too many.
//
// Every call acts on exactly one inode, so the needs of different inodes add up.
import ./layout { Address, Inode, block_at, block_of, blocks_per_file, free_kind, inode_count }
import ./volume { Volume }

pub fn calls_needed(from: Volume, to: Volume) -> Int {
  var survives = [false; inode_count], removed = [0; inode_count], added = [0; inode_count]
  for inode in 0..inode_count { survives[inode] = can_survive(from, to, inode) }
  from.each_entry(entry => {
    inode = from.inode_in(entry)
    if not (survives[inode] and is_same_entry(from, to, entry)) { removed[inode] += 1 }
  })

  to.each_entry(entry => {
    inode = to.inode_in(entry)
    if not (survives[inode] and is_same_entry(from, to, entry)) { added[inode] += 1 }
  })

  var total = 0
  for inode in 0..inode_count {
    // A rename adds one name and removes another, but only of an inode that goes on living.
    total += if survives[inode] {
      max(added[inode], removed[inode])
    } else {
      added[inode] + removed[inode]
    }

    if to.is_file(inode) { total += writes_needed(from, to, inode) }
  }

  total
}

// An inode never changes its kind, and a directory never changes its block.
fn can_survive(from: Volume, to: Volume, inode: Inode) -> Bool {
  to.kind(inode) != free_kind
    and from.kind(inode) == to.kind(inode)
    and (to.is_file(inode) or from.block(inode) == to.block(inode))
}

// The first entry in a block says which directory it belongs to.
fn is_same_entry(from: Volume, to: Volume, entry: Address) -> Bool {
  first = block_at(block_of(entry))
  from.bytes.load_le16(entry) == to.bytes.load_le16(entry)
    and from.bytes.load_le16(first) == to.bytes.load_le16(first)
}

// Counts the appends that a file needs, and the call that empties it if it has a wrong block.
fn writes_needed(from: Volume, to: Volume, file: Inode) -> Int {
  var wanted = 0, kept = 0, must_empty = false
  for index in 0..blocks_per_file {
    wanted += Int(to.block(file, index) != 0)
    block = from.block(file, index)
    if not from.is_file(file) or block == 0 { continue }
    at = block_at(block)
    if block == to.block(file, index) and from.bytes[at] == to.bytes[at] {
      kept += 1
    } else {
      must_empty = true
    }
  }

  if must_empty { 1 + wanted } else { wanted - kept }
}
