// Lets a proof treat a word as a set, without looking at its bits again.
part of bits

pub spec fn is_in(set: u64, item: Int) -> Bool {
  opaque

  claim if result { 0 <= item < 64 }

  has_bit(set, item)
}

pub proof fn in_either(one: u64, other: u64, item: Int) {
  about is_in(one | other, item)
  claim is_in(one | other, item) == (is_in(one, item) or is_in(other, item))
}

pub proof fn in_both(one: u64, other: u64, item: Int) {
  about is_in(one & other, item)
  claim is_in(one & other, item) == (is_in(one, item) and is_in(other, item))
}

pub proof fn in_single(only: Item, item: Int) {
  about is_in(u64(1) << only, item)
  claim is_in(u64(1) << only, item) == (item == only)
}

pub proof fn in_none(item: Int) {
  about is_in(0, item)
  claim not is_in(0, item)
}

pub proof fn outside_64(set: u64, item: Int) {
  about is_in(~set, item)
  claim is_in(~set, item) == (0 <= item < 64 and not is_in(set, item))
}

pub proof fn outside_16(set: u16, item: Int) {
  about is_in(~set, item)
  claim is_in(~set, item) == (0 <= item < 16 and not is_in(set, item))
}

pub proof fn outside_8(set: u8, item: Int) {
  about is_in(~set, item)
  claim is_in(~set, item) == (0 <= item < 8 and not is_in(set, item))
}

pub proof fn in_narrow(set: u64, item: Int) {
  about is_in(set, item)
  claim if is_in(set, item) {
    set != 0 and (set > 0xff or item < 8) and (set > 0xffff or item < 16)
  }
}

pub proof fn lowest(set: u64) {
  claim set == 0 or is_in(set, set.trailing_zeros())
  claim every item in 0..64 { item >= set.trailing_zeros() or not is_in(set, item) }
}

// A set's size is the number of items that pass a test, if it has just their positions.
pub proof fn size_is_count<T: Exact>(set: u64, items: [T], passes: fn(T) -> Bool) {
  require items.size <= 64
  require every at in 0..64 { is_in(set, at) == (at < items.size and passes(items[at])) }
  claim set.count_ones() == items.count(passes)
  decreases items.size

  if items.is_empty() {
    lowest(set)
    return
  }

  last = items.size - 1
  size_without(set, last)
  size_is_count(set & ~(u64(1) << last), items[..last], passes)
}

proof fn size_without(set: u64, item: Item) {
  claim set.count_ones() == (set & ~(u64(1) << item)).count_ones() + Int(has_bit(set, item))
}

pub proof fn size_in_parts(set: u64, part: u64) {
  claim set.count_ones() == (set & part).count_ones() + (set & ~part).count_ones()
}

pub proof fn same_items(one: u64, other: u64) {
  require every item in 0..64 { is_in(one, item) == is_in(other, item) }
  claim one == other
}

pub spec fn Items.is_within(self, set: u64) -> Bool {
  every item in 0..64 { is_in(set, item) or not is_in(@left, item) }
}

pub spec fn set_where(passes: fn(Int) -> Bool) -> u8 {
  opaque

  claim every item in 0..8 { has_bit(result, item) == passes(item) }

  var set: u8 = 0
  for next in 0..8 {
    invariant every item in 0..8 { has_bit(set, item) == (item < next and passes(item)) }

    if passes(next) { set |= u8(1) << next }
  }

  set
}
