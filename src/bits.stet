// Small sets of numbers, each in one word, with item 0 in the lowest bit.

pub type Item = Int where 0 <= it < 64

pub inline fn has(set: u64, item: Item) -> Bool { (set >> item) & 1 == 1 }

// Tests the items from the lowest up, and stops at the first that passes.
pub inline fn any_item(set: u64, passes: fn(Item) -> Bool) -> Bool {
  var rest = set
  while rest != 0 {
    if passes(rest.trailing_zeros()) { return true }
    rest &= rest - 1
  }

  false
}

pub inline fn each_item(set: u64, visit: fn(Item)) {
  _ = any_item(set, item => {
    visit(item)
    false
  })
}

test "a set's items are visited in order" (set: u64) {
  var visited = List<Int>()
  each_item(set, item => visited.push(item))
  expect visited == List.filled_by(64, item => item).filter(item => has(set, item))
}
