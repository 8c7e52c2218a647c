// What a position of the search stands for, as lists in place of bits. This is only for claims.
//
// The proof that an answer is the shortest goes through it, in these files:
//
//   relabeling             any calls that reach the goal give moves that solve the board
//   lower_bound, detours   a board takes at least as many moves as the estimate counts
//   head_start             with no call to spare, a create, a mkdir or an append can go first
//   position, compare      a position's bits stand for a board, which stands for the two volumes
//   moves, estimate        the code's moves and counts are the board's
//   search                 so the search rules out only what can't be solved
import ../bits
import ../calls { Call }
import ../contents { Contents, Node }
import ../layout {
  Block, Inode, Name, Place, block_count, directory_kind, file_kind, first_data_block,
  first_name_slot, free_kind, inode_count, place_count, root, slot_count,
}
import ../position { Move }
import ../volume { Volume }

part lower_bound, detours, head_start, relabeling

// An inode. A file is spoiled if it can stay, but has a block that can't.
pub spec data Record { kind: Int = 0, first: Int = 0, second: Int = 0, is_spoiled: Bool = false }

// A place, which is free if its inode is 0. An entry is kept if it can stay as it is. One that has
// the name which the goal has in another slot holds that place up.
pub spec data Spot { inode: Int = 0, is_kept: Bool = false, holds_up: Int? = none }

pub spec data Tree { records: List<Record>, spots: List<Spot> }
  where records.size == inode_count and spots.size == place_count

pub spec data Board { now: Tree, goal: Tree }

pub spec fn Record.has_block(self, block: Int) -> Bool {
  block != 0 and (@first == block or @second == block)
}

pub spec fn Tree.kind(self, inode: Int) -> Int {
  if 0 <= inode < inode_count { @records[inode].kind } else { free_kind }
}

pub spec fn Tree.uses_block(self, block: Int) -> Bool {
  block < first_data_block or any inode in 0..inode_count { @records[inode].has_block(block) }
}

pub spec fn Tree.has_name(self, inode: Int) -> Bool {
  any place in 0..place_count { @spots[place].inode == inode }
}

pub spec fn Tree.links(self, inode: Int) -> Int {
  if inode == root { 0 } else { @spots.count(spot => spot.inode == inode) }
}

pub spec fn Tree.is_empty(self, inode: Int) -> Bool {
  every place in 0..place_count { place / slot_count != inode or @spots[place].inode == 0 }
}

// An inode never changes its kind, nor a directory its block.
pub spec fn Board.keeps(self, inode: Int) -> Bool {
  @now.kind(inode) != free_kind
    and @now.kind(inode) == @goal.kind(inode)
    and (@now.kind(inode) == file_kind or @now.records[inode].first == @goal.records[inode].first)
}

pub spec fn Board.is_intact(self, inode: Int) -> Bool {
  @keeps(inode) and not @now.records[inode].is_spoiled
}

pub spec fn Board.keeps_block(self, block: Int) -> Bool {
  any inode in 0..inode_count { @is_intact(inode) and @now.records[inode].has_block(block) }
}

pub spec fn Board.is_held_up(self, place: Int) -> Bool {
  any holder in 0..place_count { @now.spots[holder].holds_up == place }
}

pub spec fn Board.links_wanted(self, inode: Int) -> Int {
  if @keeps(inode) { @goal.links(inode) } else { 0 }
}

// What every board has in common

pub spec fn Board.is_valid(self) -> Bool {
  @now.is_valid() and @goal.is_valid() and @has_valid_records() and @has_valid_spots()
}

pub spec fn Board.has_valid_records(self) -> Bool {
  every inode in 0..inode_count {
    (record, wanted) = (@now.records[inode], @goal.records[inode])
    if record.is_spoiled {
      record.kind == file_kind and @keeps(inode) and record.first != 0
    } else {
      not @keeps(inode)
        or ((record.first == 0 or record.first == wanted.first)
          and (record.second == 0 or record.second == wanted.second))
    }
  }
}

pub spec fn Board.has_valid_spots(self) -> Bool {
  every place in 0..place_count {
    spot = @now.spots[place]
    if spot.is_kept {
      spot.inode == @goal.spots[place].inode and @keeps(spot.inode) and @keeps(place / slot_count)
    }
  }
}

pub spec fn Tree.is_valid(self) -> Bool {
  @has_valid_records() and @has_valid_spots() and @has_valid_names()
}

pub spec fn Tree.has_valid_records(self) -> Bool {
  @kind(root) == directory_kind
    and (every inode in 0..inode_count { @records[inode].is_valid() })
    and every inode in 0..inode_count {
      every other in 0..inode_count {
        inode == other
          or not (@records[other].has_block(@records[inode].first)
            or @records[other].has_block(@records[inode].second))
      }
    }
}

pub spec fn Record.is_valid(self) -> Bool {
  free_kind <= @kind <= directory_kind
    and (if @first == 0 {
      @kind != directory_kind
    } else {
      first_data_block <= @first < block_count and @kind != free_kind
    })
    and (@second == 0
      or (first_data_block <= @second < block_count
        and @kind == file_kind
        and @first != 0
        and @first != @second))
}

pub spec fn Tree.has_valid_spots(self) -> Bool {
  every place in 0..place_count {
    if @spots[place].inode == 0 {
      @spots[place] == Spot {}
    } else {
      place % slot_count >= first_name_slot
        and @kind(place / slot_count) == directory_kind
        and @kind(@spots[place].inode) != free_kind
    }
  }
}

pub spec fn Tree.has_valid_names(self) -> Bool {
  (every inode in 1..inode_count { @kind(inode) == free_kind or @has_name(inode) })
    and every place in 0..place_count {
      every other in 0..place_count {
        inode = @spots[place].inode
        place == other or inode == 0 or inode != @spots[other].inode or @kind(inode) == file_kind
      }
    }
}

// The moves

pub spec fn Tree.free_inode(self) -> Inode? {
  opaque

  claim match result {
    some(inode) => @records[inode].kind == free_kind
      and every lower in 0..inode { @records[lower].kind != free_kind }
    none => every inode in 0..inode_count { @records[inode].kind != free_kind }
  }

  @records.find_where(record => record.kind == free_kind)
}

pub spec fn Tree.free_block(self) -> Block? {
  opaque

  claim match result {
    some(block) => not @uses_block(block) and every lower in 0..block { @uses_block(lower) }
    none => every block in 0..block_count { @uses_block(block) }
  }

  range_list(0, block_count).find_where(block => not @uses_block(block))
}

// Whether a place is the lowest free slot of a directory.
pub spec fn Tree.is_next(self, place: Place) -> Bool {
  @kind(place / slot_count) == directory_kind
    and place % slot_count >= first_name_slot
    and @spots[place].inode == 0
    and every lower in 0..place {
      lower / slot_count != place / slot_count
        or lower % slot_count < first_name_slot
        or @spots[lower].inode != 0
    }
}

// Whether some set has a directory and all that's above it, but not this inode.
pub spec fn Tree.is_outside(self, directory: Int, inode: Int) -> Bool {
  any above: u8 {
    has_bit(above, directory) and not has_bit(above, inode) and @has_parents(above)
  }
}

pub spec fn Tree.has_parents(self, set: u8) -> Bool {
  (every inode in 0..inode_count {
    if has_bit(set, inode) { @kind(inode) == directory_kind }
  })
    and every place in 0..place_count {
      if @spots[place].inode != 0 and has_bit(set, @spots[place].inode) {
        has_bit(set, place / slot_count)
      }
    }
}

pub spec fn Tree.allows(self, move: Move) -> Bool {
  @has_room_for(move)
    and if move is :rename(from, to) {
      @is_outside(to / slot_count, @spots[from].inode)
    } else {
      true
    }
}

pub spec fn Tree.has_room_for(self, move: Move) -> Bool {
  match move {
    :create(to) => @is_next(to) and @free_inode() is not none
    :mkdir(to) => @is_next(to) and @free_inode() is not none and @free_block() is not none
    :append(file) =>
      @kind(file) == file_kind and @records[file].second == 0 and @free_block() is not none
    :truncate(file) => @kind(file) == file_kind and @records[file].first != 0
    :link(file, to) => @kind(file) == file_kind and @is_next(to)
    :remove(from) => @spots[from].inode != 0 and @is_empty(@spots[from].inode)
    :rename(from, to) => @spots[from].inode != 0 and @is_next(to)
  }
}

// The inode that a move acts on.
pub spec fn Tree.subject(self, move: Move) -> Inode {
  match move {
    :create(_) | :mkdir(_) => @free_inode() else root
    :append(file) | :truncate(file) | :link(file, _) => file
    :remove(from) | :rename(from, _) => Inode.of(@spots[from].inode) else root
  }
}

pub spec fn Board.after(self, move: Move) -> Board {
  (inode, block) = (@now.subject(move), @now.free_block() else 0)
  match move {
    :create(to) => @with_record(inode, Record { kind: file_kind }).with_name(to, inode)
    :mkdir(to) =>
      @with_record(inode, Record { kind: directory_kind, first: block }).with_name(to, inode)
    :append(_) => @with_block(inode, block)
    :truncate(_) => @with_record(inode, Record { kind: file_kind })
    :link(_, to) => @with_name(to, inode)
    :remove(from) => {
      rest = @with_spot(from, Spot {})
      if rest.now.has_name(inode) { rest } else { rest.with_record(inode, Record {}) }
    }
    :rename(from, to) => @with_name(to, inode).with_spot(from, Spot {})
  }
}

pub inline spec fn Board.with_name(self, place: Place, inode: Inode) -> Board {
  is_kept = @keeps(inode)
    and @keeps(place / slot_count)
    and @goal.spots[place].inode == inode
    and not @is_held_up(place)
  @with_spot(place, Spot { inode, is_kept })
}

pub inline spec fn Board.with_block(self, file: Inode, block: Int) -> Board {
  (record, wanted) = (@now.records[file], @goal.records[file])
  is_right = block == if record.first == 0 { wanted.first } else { wanted.second }
  is_spoiled = @keeps(file) and (record.is_spoiled or not is_right)
  @with_record(
    file,
    if record.first == 0 {
      Record { ..record, first: block, is_spoiled }
    } else {
      Record { ..record, second: block, is_spoiled }
    },
  )
}

pub inline spec fn Board.with_record(self, inode: Inode, record: Record) -> Board {
  Board {
    now: Tree { records: @now.records.with_item_at(inode, record), spots: @now.spots },
    goal: @goal,
  }
}

pub inline spec fn Board.with_spot(self, place: Place, spot: Spot) -> Board {
  Board {
    now: Tree { records: @now.records, spots: @now.spots.with_item_at(place, spot) },
    goal: @goal,
  }
}

pub spec fn Board.is_solved(self) -> Bool {
  (every inode in 0..inode_count {
    (record, wanted) = (@now.records[inode], @goal.records[inode])
    record == Record { kind: wanted.kind, first: wanted.first, second: wanted.second }
  })
    and every place in 0..place_count {
      @now.spots[place].inode == @goal.spots[place].inode
        and @now.spots[place].is_kept == (@goal.spots[place].inode != 0)
    }
}

// Whether it takes at most this many moves.
pub spec fn Board.can_solve(self, moves: Int) -> Bool {
  decreases moves

  if moves <= 0 { return moves == 0 and @is_solved() }
  @is_solved() or any move: Move { @now.allows(move) and @after(move).can_solve(moves - 1) }
}

pub proof fn stays_valid(board: Board, move: Move) {
  require board.is_valid(), board.now.has_room_for(move)
  claim board.after(move).is_valid() and board.after(move).goal == board.goal

  next = board.after(move)
  prove next.now.has_valid_records()
  prove next.now.has_valid_spots()
  prove next.now.has_valid_names()
  prove next.has_valid_records()
  prove next.has_valid_spots()
}

pub proof fn more_moves_will_do(board: Board, fewer: Int, more: Int) {
  require fewer <= more
  claim if board.can_solve(fewer) { board.can_solve(more) }
  decreases fewer

  if fewer > 0 {
    prove every move: Move {
      if board.after(move).can_solve(fewer - 1) { board.after(move).can_solve(more - 1) }
    } by {
      more_moves_will_do(board.after(move), fewer - 1, more - 1)
    }
  }
}

// A move only touches its own inode and its own places.
pub proof fn leaves_the_rest(board: Board, move: Move) {
  spec next = board.after(move)
  spec subject = board.now.subject(move)

  require board.is_valid(), board.now.has_room_for(move)

  claim next.goal == board.goal and subject != root
  claim every inode in 0..inode_count {
    inode == subject
      or (next.now.records[inode] == board.now.records[inode]
        and next.now.links(inode) == board.now.links(inode))
  }

  claim every place in 0..place_count {
    if move.old_place() == place {
      board.now.spots[place].inode == subject and next.now.spots[place] == Spot {}
    } else if move.new_place() == place {
      board.now.spots[place] == Spot {} and next.now.spots[place].inode == subject
    } else {
      next.now.spots[place] == board.now.spots[place]
    }
  }

  claim next.now.links(subject)
    == board.now.links(subject)
      + Int(move.new_place() is not none)
      - Int(move.old_place() is not none)
}

pub proof fn one_move_more(board: Board, move: Move, moves: Int) {
  require board.now.allows(move)
  claim if board.after(move).can_solve(moves) { board.can_solve(moves + 1) }
}
