// Small sets of numbers, each in one word, with item 0 in the lowest bit.

part proofs/bits

pub type Item = Int where 0 <= it < 64

pub inline fn has(set: u64, item: Item) -> Bool {
  claim result == is_in(set, item)

  (set >> item) & 1 == 1
}

pub inline fn set_of(passes: fn(Int) -> Bool) -> u8 {
  var set: u8 = 0
  for item in 0..8 { set |= u8(passes(item)) << item }
  set
}

// Returns the item that has this many below it.
pub fn item_at(set: u64, index: Size) -> Item {
  var rest = set
  for _ in 0..index { rest &= rest - 1 }
  rest.trailing_zeros()
}

// Returns a set of just the lowest item, if there is one.
pub inline fn only_lowest(set: u64) -> u64 {
  claim every item in 0..64 {
    is_in(result, item) == (is_in(set, item) and every lower in 0..item { not is_in(set, lower) })
  }

  proof lowest(set)
  prove set & (0 -% set) == if set == 0 { 0 } else { u64(1) << set.trailing_zeros() }
  set & (0 -% set)
}

// The items that a loop has yet to visit, from the lowest up.
pub type Items { pub readonly left: u64 }

pub inline fn items(set: u64) -> Items { Items { left: set } }

pub Items is Iterator {
  inline fn next(edit self) -> Item? {
    claim every item in 0..64 {
      is_in(old @left, item) == (is_in(@left, item) or result == item)
    }

    claim if result is some(item) { not is_in(@left, item) } else { @left == 0 }

    if @left == 0 { return none }
    item = @left.trailing_zeros()
    @left &= @left - 1
    item
  }
}

pub inline fn each_item(set: u64, visit: fn(Item)) {
  for item in items(set) { visit(item) }
}

test "a set's items are visited in order" (set: u64) {
  var visited = List<Int>()
  each_item(set, item => visited.push(item))
  expect visited == List.filled_by(64, item => item).filter(item => has(set, item))
  for index, item in visited { expect item_at(set, index) == item }
}
