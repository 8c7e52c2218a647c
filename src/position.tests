import random
import ./labels { operation_for }
import ./samples { tangle }
import ./scramble { scramble }
import ./plain_search { operations_toward }
import ./volume { Operation }

fn volume_after(on: Volume, operation: Operation) -> Volume? {
  var next = on
  next.apply(operation) catch _ { return none }
  next
}

// Lists the moves as the search goes through them.
fn moves_of(shape: Shape) -> List<Move> {
  var moves = List<Move>()
  places = bits.items(shape.next_places()).list()
  for to in places {
    if shape.has_free_inode() { moves.push(:create(to)) }
    if shape.has_free_inode() and shape.has_free_block() { moves.push(:mkdir(to)) }
  }

  for file in bits.items(shape.files) {
    if shape.can_append(file) { moves.push(:append(file)) }
    if shape.pointers_of(file) != 0 { moves.push(:truncate(file)) }
    for to in places { moves.push(:link(file, to)) }
  }

  for from in bits.items(shape.names()) {
    if shape.is_empty(shape.inode_in(from)) { moves.push(:remove(from)) }
    for to in places {
      if not shape.is_inside(to, shape.inode_in(from)) { moves.push(:rename(from, to)) }
    }
  }

  moves
}

test "the moves are the legal operations, in order, and lead to the same volumes" (
  seed: u64,
  setup_size: u8,
) {
  var rng = random.new(seed), current = Volume.new()
  _ = scramble(edit current, setup_size % 64, edit rng)
  tangle(edit current, 4, edit rng)
  var end = copy current
  _ = scramble(edit end, 6, edit rng)
  tangle(edit end, 4, edit rng)
  _ = scramble(edit current, 3, edit rng)

  (start, goal) = compare(current, end)
  var position = start
  for _ in 0..10 {
    offered = moves_of(position.shape)
      .map(move => (operation_for(move, current, end), position.after(goal, move)))
    legal = operations_toward(current, end).filter(each => volume_after(current, each) is not none)
    expect offered.map(each => each.0) == legal
    for (operation, next) in offered {
      expect volume_after(current, operation).map(after => compare(after, end).0) == next
    }

    (operation, next) = rng.choice(offered) else panic("some call is always legal")
    current.apply(operation)
    position = next
  }
}
