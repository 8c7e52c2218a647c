// Small sets of numbers, each in one word, with item 0 in the lowest bit.

pub type Item = Int where 0 <= it < 64

pub inline fn has(set: u64, item: Item) -> Bool { (set >> item) & 1 == 1 }

pub inline fn set_of(passes: fn(Int) -> Bool) -> u8 {
  var set: u8 = 0
  for item in 0..8 { set |= u8(passes(item)) << item }
  set
}

// Returns the item that has this many below it.
pub fn item_at(set: u64, index: Size) -> Item {
  var rest = set
  for _ in 0..index { rest &= rest - 1 }
  rest.trailing_zeros()
}

// Tests the items from the lowest up, and stops at the first that passes.
pub inline fn any_item(set: u64, passes: fn(Item) -> Bool) -> Bool {
  var rest = set
  while rest != 0 {
    if passes(rest.trailing_zeros()) { return true }
    rest &= rest - 1
  }

  false
}

pub inline fn each_item(set: u64, visit: fn(Item)) {
  _ = any_item(set, item => {
    visit(item)
    false
  })
}

test "a set's items are visited in order" (set: u64) {
  var visited = List<Int>()
  each_item(set, item => visited.push(item))
  expect visited == List.filled_by(64, item => item).filter(item => has(set, item))
  for index, item in visited { expect item_at(set, index) == item }
}
