// Which board a position's bits stand for, and that each move changes the two alike.
part of position

// These read a shape's words.

spec fn inode_at(inode_bits: [Places; 3], place: Int) -> Inode {
  opaque
  Int(is_in(inode_bits[0], place))
    + 2 * Int(is_in(inode_bits[1], place))
    + 4 * Int(is_in(inode_bits[2], place))
}

spec fn pointer_in(pointers: u64, inode: Inode, index: BlockIndex) -> Block {
  opaque
  Int(pointers >> (8 * inode + 4 * index) & 15)
}

pub inline spec fn Shape.at(self, place: Int) -> Inode { inode_at(@inode_bits, place) }
pub inline spec fn Shape.first(self, inode: Inode) -> Block { pointer_in(@pointers, inode, 0) }
pub inline spec fn Shape.second(self, inode: Inode) -> Block { pointer_in(@pointers, inode, 1) }

pub spec fn Shape.record(self, inode: Inode, is_spoiled: Bool) -> Record {
  kind = if is_in(@files, inode) {
    file_kind
  } else if is_in(@directories, inode) {
    directory_kind
  } else {
    free_kind
  }

  Record { kind, first: @first(inode), second: @second(inode), is_spoiled }
}

pub spec fn Goal.tree(self) -> Tree {
  opaque

  claim every inode in 0..inode_count { result.records[inode] == @shape.record(inode, false) }
  claim every place in 0..place_count { result.spots[place] == Spot { inode: @shape.at(place) } }

  Tree {
    records: range_list(0, inode_count)
      .map(inode => @shape.record(Inode.of(inode) else root, false)),
    spots: range_list(0, place_count).map(place => Spot { inode: @shape.at(place) }),
  }
}

// Whether the first place needed the name that the second had at the start.
pub spec fn Goal.waits_for(self, place: Int, holder: Int) -> Bool {
  opaque
  0 <= holder < place_count
    and is_in(u64(@waiting_for[holder]) << (holder / slot_count * slot_count), place)
}

spec fn Goal.held_up_by(self, holder: Int, waiting: Places) -> Place? {
  opaque

  claim match result {
    some(place) => is_in(waiting, place) and @waits_for(place, holder)
    none => every place in 0..place_count {
      not (is_in(waiting, place) and @waits_for(place, holder))
    }
  }

  range_list(0, place_count)
    .find_where(place => is_in(waiting, place) and @waits_for(place, holder))
}

pub spec fn Position.spot(self, goal: Goal, place: Int) -> Spot {
  holds_up = if goal.held_up_by(place, @waiting) is some(waiter) { Int(waiter) } else { none }
  Spot { inode: @shape.at(place), is_kept: is_in(@kept_names, place), holds_up }
}

pub spec fn Position.board(self, goal: Goal) -> Board {
  opaque

  claim result.goal == goal.tree()
  claim every inode in 0..inode_count {
    result.now.records[inode] == @shape.record(inode, is_in(@spoiled, inode))
  }

  claim every place in 0..place_count { result.now.spots[place] == @spot(goal, place) }

  records = range_list(0, inode_count)
    .map(inode => @shape.record(Inode.of(inode) else root, is_in(@spoiled, inode)))
  spots = range_list(0, place_count).map(place => @spot(goal, place))
  Board { now: Tree { records, spots }, goal: goal.tree() }
}

// Whether its board is valid, and its other fields follow from that.
pub spec fn Position.is_valid(self, goal: Goal) -> Bool {
  @board(goal).is_valid() and @has_right_sets(goal) and @extra_links == @board(goal).extra_links()
}

pub spec fn Position.has_right_sets(self, goal: Goal) -> Bool {
  goal.is_valid()
    and @shape.agrees_with(@board(goal).now)
    and (every inode in 0..inode_count { is_in(@kept_inodes, inode) == @board(goal).keeps(inode) })
    and (every block in 0..block_count {
      is_in(@kept_blocks, block) == @board(goal).keeps_block(block)
    })
    and every place in 0..place_count { is_in(@waiting, place) == @board(goal).is_held_up(place) }
}

pub spec fn Shape.agrees_with(self, tree: Tree) -> Bool {
  (every inode in 0..inode_count { not (is_in(@files, inode) and is_in(@directories, inode)) })
    and every block in 0..block_count { is_in(@blocks, block) == tree.uses_block(block) }
}

pub spec fn Goal.is_valid(self) -> Bool {
  @shape.agrees_with(@tree()) and @has_single_waiters() and @has_its_names()
}

pub spec fn Goal.has_its_names(self) -> Bool {
  every inode in 0..inode_count { @names[inode] == @shape.names_of(inode) }
}

// An entry holds up at most one place, and a place waits for at most one entry.
pub spec fn Goal.has_single_waiters(self) -> Bool {
  every place in 0..place_count {
    every holder in 0..place_count {
      if @waits_for(place, holder) {
        every other in 0..place_count {
          (other == place or not @waits_for(other, holder))
            and (other == holder or not @waits_for(place, other))
        }
      }
    }
  }
}

pub proof fn links_are_counted(from: Position, goal: Goal, inode: Inode) {
  require goal.is_valid()
  claim from.shape.names_of(inode).count_ones() == from.board(goal).now.links(inode)
  claim goal.names[inode].count_ones() == goal.tree().links(inode)

  if inode == root {
    bits.lowest(from.shape.names_of(inode))
    bits.lowest(goal.shape.names_of(inode))
  } else {
    bits.size_is_count(
      from.shape.names_of(inode),
      from.board(goal).now.spots,
      spot => spot.inode == inode,
    )
    bits.size_is_count(goal.shape.names_of(inode), goal.tree().spots, spot => spot.inode == inode)
  }
}

pub spec fn Position.can_make(self, goal: Goal, move: Move) -> Bool {
  @is_valid(goal) and @board(goal).now.has_room_for(move)
}

// Whether a move takes the other position's board to this one's.
pub spec fn Position.follows(self, from: Position, goal: Goal, move: Move) -> Bool {
  @board(goal) == from.board(goal).after(move) and @is_valid(goal)
}

// Whether each of the blocked places is one of the entries, or is held up by one.
pub spec fn Position.blocks_only(self, goal: Goal, entries: Places, blocked: Places) -> Bool {
  every place in 0..place_count {
    if is_in(blocked, place) {
      is_in(entries, place) or any holder in 0..place_count {
        is_in(entries, holder) and @spot(goal, holder).holds_up == place
      }
    }
  }
}

pub spec fn Shape.is_next(self, place: Place) -> Bool {
  is_in(@directories, place / slot_count)
    and place % slot_count >= first_name_slot
    and @at(place) == 0
    and every lower in 0..place {
      lower / slot_count != place / slot_count
        or lower % slot_count < first_name_slot
        or @at(lower) != 0
    }
}

pub spec fn Shape.is_below(self, directory: Int, ancestor: Int) -> Bool {
  every set: u8 {
    if has_bit(set, directory) and @has_parents(set) { has_bit(set, ancestor) }
  }
}

pub spec fn Shape.has_parents(self, set: u8) -> Bool {
  (every inode in 0..inode_count {
    if has_bit(set, inode) { is_in(@directories, inode) }
  })
    and every place in 0..place_count {
      if @at(place) != 0 and has_bit(set, @at(place)) { has_bit(set, place / slot_count) }
    }
}

// The same, except that one parent needn't be in the set yet.
spec fn Shape.leads_up_to(self, set: u8, top: Int) -> Bool {
  (every inode in 0..inode_count {
    if has_bit(set, inode) { is_in(@directories, inode) }
  })
    and every place in 0..place_count {
      if @at(place) != 0 and has_bit(set, @at(place)) {
        place / slot_count == top or has_bit(set, place / slot_count)
      }
    }
}

// Whether every name is in a directory, and each directory but the root has exactly one.
pub spec fn Shape.is_nested(self) -> Bool {
  (every inode in 1..inode_count {
    if is_in(@directories, inode) {
      any place in 0..place_count { @at(place) == inode }
    }
  })
    and every place in 0..place_count {
      if @at(place) != 0 {
        place % slot_count >= first_name_slot
          and is_in(@directories, place / slot_count)
          and every other in 0..place_count {
            other == place or @at(other) != @at(place) or not is_in(@directories, @at(place))
          }
      }
    }
}

proof fn nothing_is_below(shape: Shape, directory: Inode, empty: Inode) {
  require shape.is_nested(), is_in(shape.directories, directory), shape.is_empty(empty)
  claim shape.is_below(directory, empty) == (directory == empty)

  others = shape.directories & ~(u8(1) << empty)
  prove every inode in 0..inode_count {
    has_bit(others, inode) == (inode != empty and is_in(shape.directories, inode))
  }

  prove every place in 0..place_count { place / slot_count != empty or shape.at(place) == 0 }
}

// The shape answers the search's questions as its board would.
pub proof fn shape_reads_alike(from: Position, goal: Goal) {
  spec shape = from.shape
  spec now = from.board(goal).now

  require from.is_valid(goal)

  claim shape.has_free_inode() == (now.free_inode() is not none)
  claim shape.has_free_block() == (now.free_block() is not none)
  claim every place in 0..place_count { shape.is_next(place) == now.is_next(place) }
  claim every inode in 0..inode_count { shape.is_empty(inode) == now.is_empty(inode) } by {
    bits.lowest(from.shape.names() & places_in(inode))
    prove every place in 0..place_count {
      is_in(from.shape.names() & places_in(inode), place)
        == (place / slot_count == inode and from.board(goal).now.spots[place].inode != 0)
    }
  }

  claim shape.is_nested() and every set: u8 { now.has_parents(set) == shape.has_parents(set) }

  bits.lowest(~from.shape.inodes())
  bits.lowest(~from.shape.blocks)
  prove every inode in 0..inode_count {
    is_in(~from.shape.inodes(), inode) == (from.board(goal).now.records[inode].kind == free_kind)
  }

  prove every block in 0..block_count {
    is_in(~from.shape.blocks, block) == not from.board(goal).now.uses_block(block)
  }
}
