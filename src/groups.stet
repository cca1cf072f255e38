// A group is some of a list of minerals, with a bit for each, so that it's quick to narrow and
// count.
import ./reference { Mineral }

pub type Group = List<u64>

pub spec fn has(group: [u64], at: Int) -> Bool {
  0 <= at < 64 * group.size and has_bit(group[at / 64], at % 64)
}

spec fn has_bit(word: u64, at: Int) -> Bool { 0 <= at < 64 and ((word >> at) & 1) == 1 }

// It has a bit for each of these minerals, and no other bit is set.
pub spec fn is_of(group: [u64], all: [Mineral]) -> Bool {
  group.size == (all.size + 63) / 64 and every at: Int {
    if has(group, at) { at < all.size }
  }
}

pub spec fn members(group: [u64], all: [Mineral]) -> [Mineral] {
  last = all.last() else return []
  earlier = members(group, all[..all.size - 1])
  if has(group, all.size - 1) { earlier + [last] } else { earlier }
}

pub fn of(all: [Mineral], is_in: fn(Mineral) -> Bool) -> Group {
  claim is_of(result, all) and every at, mineral in all { has(result, at) == is_in(mineral) }

  var group = List.filled(all.size.ceil_div(64), u64(0))
  for at, mineral in all {
    invariant group.size == (all.size + 63) / 64
    invariant every i: Int { has(group, i) == (0 <= i < at and is_in(all[i])) }

    if is_in(mineral) { group[at / 64] = with_bit(group[at / 64], at % 64) }
  }

  group
}

fn with_bit(word: u64, at: Int) -> u64 {
  require 0 <= at < 64
  claim every i in 0..64 { has_bit(result, i) == (i == at or has_bit(word, i)) }

  word | (u64(1) << at)
}

pub fn shared(first: [u64], second: [u64]) -> Group {
  require first.size == second.size
  claim result.size == first.size
  claim every at: Int { has(result, at) == (has(first, at) and has(second, at)) }

  List.filled_by(first.size, at => first[at] & second[at])
}

pub fn count(group: [u64], all: [Mineral]) -> Int {
  proved require is_of(group, all)
  claim result == members(group, all).size

  proof counts_members(group, all)
  count_shared(group, group, all)
}

pub fn count_shared(first: [u64], second: [u64], all: [Mineral]) -> Int {
  proved require is_of(first, all), first.size == second.size
  claim result == shared_below(first, second, all.size)

  proof ignores_spare_bits(first, second, all, 64 * first.size)
  var total = 0
  for at, word in first {
    invariant total == shared_below(first, second, 64 * at)

    proof word_is_counted(first, second, at, 64)
    proof ones_are_counted(word & second[at])
    total += (word & second[at]).count_ones()
  }

  total
}

pub spec fn shared_below(first: [u64], second: [u64], end: Int) -> Int {
  if end <= 0 { return 0 }
  shared_below(first, second, end - 1) + Int(has(first, end - 1) and has(second, end - 1))
}

proof fn ones_are_counted(word: u64) {
  claim word.count_ones() == range_list(0, 64).count(at => has_bit(word, at))
}

proof fn word_is_counted(first: [u64], second: [u64], at: Int, bits: Int) {
  require 0 <= at < first.size, first.size == second.size, 0 <= bits <= 64
  claim shared_below(first, second, 64 * at + bits)
    == shared_below(first, second, 64 * at)
      + range_list(0, bits).count(i => has_bit(first[at] & second[at], i))

  if bits > 0 { word_is_counted(first, second, at, bits - 1) }
}

// Sharing with the group of the minerals that pass a test is the same as filtering by that test.
pub proof fn sharing_filters(
  group: [u64],
  both: [u64],
  all: [Mineral],
  is_kept: fn(Mineral) -> Bool,
) {
  require every at, mineral in all { has(both, at) == (has(group, at) and is_kept(mineral)) }
  claim identical(members(both, all), members(group, all).filter(is_kept))

  if all.size > 0 { sharing_filters(group, both, all[..all.size - 1], is_kept) }
}

pub proof fn counting_filters(
  group: [u64],
  kept: [u64],
  all: [Mineral],
  is_kept: fn(Mineral) -> Bool,
) {
  require every at, mineral in all { has(kept, at) == is_kept(mineral) }
  claim shared_below(group, kept, all.size) == members(group, all).filter(is_kept).size

  if all.size > 0 { counting_filters(group, kept, all[..all.size - 1], is_kept) }
}

proof fn counts_members(group: [u64], all: [Mineral]) {
  claim shared_below(group, group, all.size) == members(group, all).size

  if all.size > 0 { counts_members(group, all[..all.size - 1]) }
}

proof fn ignores_spare_bits(first: [u64], second: [u64], all: [Mineral], end: Int) {
  require is_of(first, all), end >= all.size
  claim shared_below(first, second, end) == shared_below(first, second, all.size)

  if end > all.size { ignores_spare_bits(first, second, all, end - 1) }
}

pub proof fn full_group_has_all(group: [u64], all: [Mineral]) {
  require every at in 0..all.size { has(group, at) }
  claim identical(members(group, all), all)

  if all.size > 0 { full_group_has_all(group, all[..all.size - 1]) }
}
