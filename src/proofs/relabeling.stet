// Why one name and one letter for each move are enough. Whatever names and letters a student uses,
// the board can make the same moves, and always has at least as much that can stay.
part of board

// Whether the board stands for a volume on its way to another, or for a better choice of names and
// letters in the same places.
pub spec fn Board.tracks(self, held: Contents, end: Contents) -> Bool {
  @now.has_shape_of(held)
    and @goal.has_shape_of(end)
    and @spoils_no_more(held, end)
    and @keeps_no_fewer(held, end)
    and @holds_up_no_more(held, end)
}

pub spec fn Tree.has_shape_of(self, held: Contents) -> Bool {
  (every inode in 0..inode_count {
    (record, node) = (@records[inode], held.nodes[inode])
    record.kind == node.kind and record.first == node.first and record.second == node.second
  }) and every place in 0..place_count { @spots[place].inode == held.named_inode(place) }
}

pub spec fn Board.spoils_no_more(self, held: Contents, end: Contents) -> Bool {
  every inode in 0..inode_count {
    not (@now.records[inode].is_spoiled and held.nodes[inode].is_start_of(end.nodes[inode]))
  }
}

pub spec fn Board.keeps_no_fewer(self, held: Contents, end: Contents) -> Bool {
  every place in 0..place_count {
    if held.is_named(place)
        and held.entries[place] == end.entries[place]
        and @keeps(held.entries[place].inode)
        and @keeps(place / slot_count) {
      @now.spots[place].is_kept
    }
  }
}

pub spec fn Board.holds_up_no_more(self, held: Contents, end: Contents) -> Bool {
  every holder in 0..place_count {
    if @now.spots[holder].holds_up is some(place) { held.has_name_for(holder, end, place) }
  }
}

pub proof fn calls_are_moves(board: Board, from: Volume, made: [Call], end: Volume) {
  require board.is_valid(),
    board.tracks(from.contents(), end.contents()),
    calls.replay(from, made) == end
  claim board.can_solve(made.size)
  decreases made.size

  if made.is_empty() {
    prove board.is_solved()
    return
  }

  calls.replay_joined(from, made[..1], made[1..])
  next = calls.replay(from, made[..1]) else return
  calls.replay_of_one(from, made[0], next)
  if move_of(made[0], from.contents()) is some(move) and board.now.has_room_for(move) {
    call_is_a_move(board, from.contents(), made[0], next.contents(), end.contents(), move)
    stays_valid(board, move)
    calls_are_moves(board.after(move), next, made[1..], end)
  } else {
    only_an_idle_call_has_no_move(board, from.contents(), made[0], next.contents())
    calls_are_moves(board, next, made[1..], end)
    more_moves_will_do(board, made.size - 1, made.size)
  }
}

// A call, without its new name or its letter.
spec fn move_of(call: Call, held: Contents) -> Move? {
  match call {
    :create(path) => :create(try new_place(held, path))
    :mkdir(path) => :mkdir(try new_place(held, path))
    :append(path, _) => :append(try calls.inode_of(held, path))
    :truncate(path) => :truncate(try calls.inode_of(held, path))
    :link(from, to) => :link(try calls.inode_of(held, from), try new_place(held, to))
    :unlink(path) | :rmdir(path) => :remove(try calls.place_of(held, path))
    :rename(from, to) => :rename(try calls.place_of(held, from), try new_place(held, to))
  }
}

spec fn new_place(held: Contents, path: [Name]) -> Place? {
  held.place_for(try calls.parent_of(held, path), try path.last())
}

proof fn takes_the_same(tree: Tree, held: Contents) {
  require tree.has_shape_of(held), held.is_sound()
  claim tree.free_inode() == held.free_inode() and tree.free_block() == held.free_block()
}

// That's truncating a file that's already empty.
proof fn only_an_idle_call_has_no_move(board: Board, held: Contents, call: Call, next: Contents) {
  require board.now.has_shape_of(held), held.is_sound(), call.effect(held) == next
  claim (move_of(call, held) is some(move) and board.now.has_room_for(move)) or next == held

  takes_the_same(board.now, held)
  if call is :truncate(path)
      and calls.inode_of(held, path) is some(file)
      and held.nodes[file].first == 0 {
    prove next.nodes == held.nodes
  }

  cases call
}

proof fn call_is_a_move(
  board: Board,
  held: Contents,
  call: Call,
  next: Contents,
  end: Contents,
  move: Move,
) {
  require board.is_valid(), board.tracks(held, end), held.is_sound(), next.is_sound()
  require call.effect(held) == next, move_of(call, held) == move, board.now.has_room_for(move)
  claim board.now.allows(move) and board.after(move).tracks(next, end)

  (after, inode) = (board.after(move), board.now.subject(move))
  call_changes_little(board.now, held, call, next, move)
  takes_the_same(board.now, held)
  leaves_the_rest(board, move)
  if move is :rename(_, to) { is_outside_alike(board.now, held, to / slot_count, inode) }
  prove every place in 0..place_count { after.now.spots[place].inode == next.named_inode(place) }
  prove after.now.has_name(inode) == next.has_name(inode)
  prove after.now.has_shape_of(next) by { cases move }
  prove after.spoils_no_more(next, end) by { cases move }
  prove after.holds_up_no_more(next, end) by { cases move }
  if move.new_place() is some(to) and next.entries[to].name == end.entries[to].name {
    prove not board.is_held_up(to)
  }

  prove after.keeps_no_fewer(next, end) by { cases move }
}

// Says what a call does in terms of its move.
proof fn call_changes_little(tree: Tree, held: Contents, call: Call, next: Contents, move: Move) {
  spec inode = tree.subject(move)
  spec was = held.nodes[inode]
  spec node = next.nodes[inode]

  require tree.has_shape_of(held),
    held.is_sound(),
    call.effect(held) == next,
    move_of(call, held) == move

  claim every other in 0..inode_count { other == inode or next.nodes[other] == held.nodes[other] }

  claim every place in 0..place_count {
    if move.old_place() == place {
      not next.is_named(place)
    } else if move.new_place() == place {
      next.is_named(place) and next.entries[place].inode == inode
    } else {
      place % slot_count < first_name_slot or next.entries[place] == held.entries[place]
    }
  }

  claim if move.new_place() is some(to) {
    every place in 0..place_count {
      not held.is_named(place)
        or place / slot_count != to / slot_count
        or held.entries[place].name != next.entries[to].name
    }
  }

  claim match move {
    :create(_) | :truncate(_) => node == Node { kind: file_kind }
    :mkdir(_) => node == Node { kind: directory_kind, first: held.free_block() else 0 }
    :append(_) => if was.first == 0 {
      node == Node { ..was, first: held.free_block() else 0, first_letter: node.first_letter }
    } else {
      node == Node { ..was, second: held.free_block() else 0, second_letter: node.second_letter }
    }
    :link(_, _) => node == was
    :remove(_) => node == if next.has_name(inode) { was } else { Node {} }
    :rename(_, to) =>
      node == was and not (held.is_directory(inode) and held.is_within(to / slot_count, inode))
  }

  takes_the_same(tree, held)
}

proof fn is_outside_alike(tree: Tree, held: Contents, directory: Inode, inode: Inode) {
  require tree.has_shape_of(held), held.is_sound(), held.is_directory(directory)
  require not (held.is_directory(inode) and held.is_within(directory, inode))
  claim tree.is_outside(directory, inode)

  prove every set: u8 {
    if held.has_parents(set) { tree.has_parents(set) }
  }

  directories = bits.set_where(each => held.is_directory(each))
  prove held.has_parents(directories) and has_bit(directories, directory)
}
