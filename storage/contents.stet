// Which names some blocks hold, going by their records alone. A table is proved to agree with this,
// so two tables with the same blocks have the same names.
import ./block { Block, Item, Name, Record, block_size }
import ./log { item_at }

pub spec fn end_of(blocks: [Block]) -> Int { blocks.size * block_size }

spec fn cancels(blocks: [Block], removal: Int, at: Int) -> Bool {
  item_at(blocks, removal) is some(item) and item.is_removal and item.value == at
}

// Whether a name's record is at `at` and hasn't been removed, going by the records before `end`.
pub spec fn is_live(blocks: [Block], end: Int, at: Int) -> Bool {
  at < end
    and item_at(blocks, at) is some(item)
    and not item.is_removal
    and every later in at + 1..end { not cancels(blocks, later, at) }
}

pub spec fn is_at(blocks: [Block], name: Name, at: Int) -> Bool {
  is_live(blocks, end_of(blocks), at) and item_at(blocks, at) is some(item) and item.name == name
}

pub spec fn value_in(blocks: [Block], name: Name) -> u64? {
  opaque

  claim if result is none {
    every at in 0..end_of(blocks) { not is_at(blocks, name, at) }
  }

  claim if result is some(value) {
    any at in 0..end_of(blocks) {
      is_at(blocks, name, at) and item_at(blocks, at)?.value == value
    }
  }

  found = try range_list(0, end_of(blocks)).find_where(at => is_at(blocks, name, at))
  item_at(blocks, found)?.value
}

pub spec fn has_no_name_twice(blocks: [Block]) -> Bool {
  opaque

  every first in 0..end_of(blocks) {
    every second in 0..end_of(blocks) {
      if is_live(blocks, end_of(blocks), first) and is_live(blocks, end_of(blocks), second) {
        first == second or item_at(blocks, first)?.name != item_at(blocks, second)?.name
      }
    }
  }
}

// How many of the records before `limit` are live.
pub spec fn count_live(blocks: [Block], end: Int, limit: Int) -> Int {
  claim result >= 0

  if limit <= 0 {
    0
  } else {
    count_live(blocks, end, limit - 1) + Int(is_live(blocks, end, limit - 1))
  }
}

// If two logs agree but for one record, their counts differ by just that one.
proof fn counts_agree(
  was: [Block],
  was_end: Int,
  now: [Block],
  end: Int,
  changed: Int,
  limit: Int,
) {
  require limit >= 0, was_end >= 0, changed >= 0
  require every at in 0..limit {
    at == changed or is_live(was, was_end, at) == is_live(now, end, at)
  }

  decreases limit

  claim count_live(now, end, limit) - Int(changed < limit and is_live(now, end, changed))
    == count_live(was, was_end, min(limit, was_end))
      - Int(changed < limit and is_live(was, was_end, changed))

  if limit > 0 { counts_agree(was, was_end, now, end, changed, limit - 1) }
}

pub proof fn a_record_counts_once(blocks: [Block], end: Int, at: Int, next: Int) {
  require 0 <= at < next, every between in at + 1..next { item_at(blocks, between) is none }
  decreases next

  claim count_live(blocks, end, next) == count_live(blocks, end, at) + Int(is_live(blocks, end, at))

  if next > at + 1 { a_record_counts_once(blocks, end, at, next - 1) }
}

// Whether `now` is `was` with one more record, at `added`.
spec fn is_appended(was: [Block], now: [Block], added: Int) -> Bool {
  was.size <= now.size
    and (every at in added..end_of(now) { item_at(was, at) is none })
    and every at in 0..end_of(now) { at == added or item_at(now, at) == item_at(was, at) }
}

pub proof fn a_record_adds_its_name(was: [Block], now: [Block], added: Int, item: Item) {
  require is_appended(was, now, added), item_at(now, added) == some(item), not item.is_removal

  claim every at in 0..end_of(now) {
    is_live(now, end_of(now), at) == (at == added or is_live(was, end_of(was), at))
  }

  claim count_live(now, end_of(now), end_of(now)) == count_live(was, end_of(was), end_of(was)) + 1
  claim if has_no_name_twice(was) and value_in(was, item.name) is none {
    has_no_name_twice(now) and every name: Name {
      value_in(now, name) == if name == item.name { some(item.value) } else { value_in(was, name) }
    }
  }

  counts_agree(was, end_of(was), now, end_of(now), added, end_of(now))
}

pub proof fn a_removal_takes_its_name(
  was: [Block],
  now: [Block],
  added: Int,
  gone: Int,
  removed: Name,
) {
  require is_appended(was, now, added), cancels(now, added, gone), is_at(was, removed, gone)

  claim every at in 0..end_of(now) {
    is_live(now, end_of(now), at) == (at != gone and is_live(was, end_of(was), at))
  }

  claim count_live(now, end_of(now), end_of(now)) == count_live(was, end_of(was), end_of(was)) - 1
  claim if has_no_name_twice(was) {
    has_no_name_twice(now) and every name: Name {
      value_in(now, name) == if name == removed { none } else { value_in(was, name) }
    }
  }

  counts_agree(was, end_of(was), now, end_of(now), gone, end_of(now))
}

pub proof fn later_blocks_change_nothing_before(was: [Block], now: [Block]) {
  require was.size <= now.size, every number, each in was { identical(now[number], each) }

  spec end = end_of(was)
  claim every at in 0..end {
    item_at(now, at) == item_at(was, at) and is_live(now, end, at) == is_live(was, end, at)
  }

  claim count_live(now, end, end) == count_live(was, end, end)
}

pub proof fn one_more_record(blocks: [Block], last: Int, end: Int) {
  require last < end, every between in last + 1..end { item_at(blocks, between) is none }

  claim if item_at(blocks, last) is some(item) {
    change = if item.is_removal { -Int(is_live(blocks, last, item.value)) } else { 1 }
    count_live(blocks, end, end) == count_live(blocks, last, last) + change and every at in 0..end {
      is_live(blocks, end, at)
        == if item.is_removal {
          at != item.value and is_live(blocks, last, at)
        } else {
          at == last or is_live(blocks, last, at)
        }
    }
  }

  if item_at(blocks, last) is some(item) {
    counts_agree(
      blocks,
      last,
      blocks,
      end,
      if item.is_removal { Int(item.value) } else { last },
      end,
    )
  }
}

// A name's value, if its record is before `limit`.
pub spec fn value_before(blocks: [Block], limit: Int, name: Name) -> u64? {
  opaque

  claim if limit == 0 { result is none }
  claim if limit == end_of(blocks) { result == value_in(blocks, name) }

  if any at in 0..limit { is_at(blocks, name, at) } { value_in(blocks, name) } else { none }
}

pub proof fn a_walk_meets_each_name_once(blocks: [Block], at: Int, next: Int) {
  require at < next, every between in at + 1..next { item_at(blocks, between) is none }

  claim if has_no_name_twice(blocks) and item_at(blocks, at) is some(item) {
    every name: Name {
      if is_live(blocks, end_of(blocks), at) and name == item.name {
        value_before(blocks, at, name) is none and value_before(blocks, next, name) == item.value
      } else {
        value_before(blocks, next, name) == value_before(blocks, at, name)
      }
    }
  }
}

// A name's value, going by a list of records.
pub spec fn value_among(records: [Record], name: Name) -> u64? {
  opaque

  claim if result is some(value) {
    any record in records { record.full_name() == name and record.value == value }
  } else {
    every record in records { record.full_name() != name }
  }

  records[try records.find_where(record => record.full_name() == name)].value
}

pub spec fn are_distinct(records: [Record]) -> Bool {
  every i in 0..records.size {
    every j in 0..i { records[i].full_name() != records[j].full_name() }
  }
}

pub proof fn one_more_name(records: [Record], added: Record) {
  claim if are_distinct(records) and value_among(records, added.full_name()) is none {
    are_distinct(records + [added]) and every name: Name {
      value_among(records + [added], name)
        == if name == added.full_name() { some(added.value) } else { value_among(records, name) }
    }
  }
}
