import random
import ./labels { operation_for }
import ./samples { tangle }
import ./scramble { scramble }
import ./plain_search { operations_toward }
import ./volume { Operation }

fn volume_after(on: Volume, operation: Operation) -> Volume? {
  var next = on
  next.apply(operation) catch _ { return none }
  next
}

test "the moves are the legal operations, in order, and lead to the same volumes" (
  seed: u64,
  setup_size: u8,
) {
  var rng = random.new(seed), current = Volume.new()
  _ = scramble(edit current, setup_size % 64, edit rng)
  tangle(edit current, 4, edit rng)
  var end = copy current
  _ = scramble(edit end, 6, edit rng)
  tangle(edit end, 4, edit rng)
  _ = scramble(edit current, 3, edit rng)

  (start, goal) = compare(current, end)
  var position = start
  for _ in 0..10 {
    var offered = List<(Operation, Position)>()
    expect not position.any_move(goal, false, (move, next) => {
      offered.push((operation_for(move, current, end), next))
      false
    })

    legal = operations_toward(current, end).filter(each => volume_after(current, each) is not none)
    expect offered.map(each => each.0) == legal
    for (operation, next) in offered {
      expect volume_after(current, operation).map(after => compare(after, end).0) == next
    }

    (operation, next) = rng.choice(offered) else panic("some call is always legal")
    current.apply(operation)
    position = next
  }
}
