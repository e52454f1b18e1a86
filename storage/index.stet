// A hash table from a name's hash to where its record is, with linear probing.
part proofs/index

// A byte's position in a table's blocks. Memory runs out well before 2^40 bytes in one partition.
pub type Location = Int where 0 <= it < 1 << location_bits

const location_bits = 40
const location_mask: u64 = (1 << location_bits) - 1
const empty: u64 = 0
const min_slots = 8

// A slot has a location in its low bits, and above that a tag, which is the top of the hash. (The
// names in a partition all share the bottom.) The tag picks the slot that a search starts at, so
// slots can be moved without reading any record.
pub type Index { slots: List<u64>, pub readonly size: Size }
  claim is_searchable(@slots)
  claim @size == @slots.count(slot => slot != empty), @size <= capacity_of(@slots.size)

// Whether a search for this hash comes to this location. Hashes that share a tag share entries.
pub spec fn Index.contains(self, hash: u64, location: Location) -> Bool {
  @slots.has(slot_for(hash, location))
}

// Returns an index that can take this many entries before it grows.
pub fn Index.new(capacity: Size) -> Index {
  claim result.size == 0
  claim every hash: u64 {
    every location: Location { not result.contains(hash, location) }
  }

  var slot_count = min_slots
  while capacity > capacity_of(slot_count) { slot_count *= 2 }

  Index { slots: List.filled(slot_count, empty), size: 0 }
}

fn capacity_of(slot_count: Size) -> Int { slot_count / 4 * 3 }

// One bit is always set, so that no entry looks like an empty slot.
pub fn tag_of(hash: u64) -> u64 { (hash & ~location_mask) | (1 << location_bits) }

fn slot_for(hash: u64, location: Location) -> u64 {
  claim result != empty
  claim (result & ~location_mask) == tag_of(hash), Int(result & location_mask) == location

  tag_of(hash) | u64(location)
}

fn start_of(slot: u64, slot_count: Size) -> Int {
  claim if slot_count > 0 { 0 <= result < slot_count }

  Int((slot & ~location_mask).mul_high(u64(slot_count)))
}

fn after(position: Int, slot_count: Size) -> Int {
  proved require is_slot_count(slot_count), 0 <= position < slot_count
  claim result == if position + 1 == slot_count { 0 } else { position + 1 }

  (position + 1) & (slot_count - 1)
}

fn distance(from: Int, to: Int, slot_count: Size) -> Int {
  proved require is_slot_count(slot_count), 0 <= from < slot_count, 0 <= to < slot_count
  claim result == steps(from, to, slot_count)

  (to - from) & (slot_count - 1)
}

// Returns the first location with this hash's tag that `matches` accepts.
pub inline fn Index.find(self, hash: u64, matches: fn(Location) -> Bool) -> Location? {
  claim if result is some(location) { @contains(hash, location) and matches(location) }
  claim if result is none {
    every location: Location {
      if @contains(hash, location) { not matches(location) }
    }
  }

  tag = tag_of(hash)
  start = start_of(tag, @slots.size)
  var position = start
  while @slots[position] != empty {
    invariant every passed in 0..@slots.size {
      if is_between(start, passed, position) and (@slots[passed] & ~location_mask) == tag {
        not matches(Location(@slots[passed] & location_mask))
      }
    }

    decreases steps(position, an_empty_slot(@slots), @slots.size)

    slot = @slots[position]
    location = Location(slot & location_mask)
    if (slot & ~location_mask) == tag and matches(location) { return location }
    position = after(position, @slots.size)
  }

  none
}

pub fn Index.has(self, hash: u64, location: Location) -> Bool {
  claim result == @contains(hash, location)
  claim terminates

  @find(hash, found => found == location) is not none
}

pub fn Index.prefetch(self, hash: u64) { @slots.prefetch(start_of(tag_of(hash), @slots.size)) }

pub fn Index.add(edit self, hash: u64, location: Location) {
  proved require not @contains(hash, location)
  claim @size == old @size + 1
  claim every other: u64 {
    every at: Location {
      @contains(other, at)
        == ((old self).contains(other, at) or (at == location and tag_of(other) == tag_of(hash)))
    }
  }

  claim terminates

  if @size == capacity_of(@slots.size) { @slots = doubled(@slots) }
  place(edit @slots, slot_for(hash, location))
  @size += 1
}

fn place(edit slots: [u64], slot: u64) {
  proved require is_searchable(slots), slot != empty, not slots.has(slot), slots.has(empty)
  claim is_searchable(slots)
  claim slots.count(each => each != empty) == (old slots).count(each => each != empty) + 1
  claim every other: u64 {
    other == empty or slots.has(other) == (other == slot or (old slots).has(other))
  }

  start = start_of(slot, slots.size)
  var position = start
  while slots[position] != empty {
    decreases steps(position, an_empty_slot(slots), slots.size)

    position = after(position, slots.size)
  }

  slots[position] = slot
}

fn doubled(slots: [u64]) -> List<u64> {
  proved require is_searchable(slots)
  claim is_searchable(result), result.size == 2 * slots.size
  claim result.count(slot => slot != empty) == slots.count(slot => slot != empty)
  claim every slot: u64 { slot == empty or result.has(slot) == slots.has(slot) }

  var larger = List.filled(slots.size * 2, empty)
  for done, slot in slots {
    invariant is_searchable(larger), larger.size == 2 * slots.size
    invariant larger.count(each => each != empty) == slots[..done].count(each => each != empty)
    invariant every each: u64 { each == empty or larger.has(each) == slots[..done].has(each) }

    if slot != empty { place(edit larger, slot) }
  }

  larger
}

// Removes an entry that has to be there.
pub fn Index.remove(edit self, hash: u64, location: Location) {
  claim (old self).contains(hash, location), @size == old @size - 1
  claim every other: u64 {
    every at: Location {
      @contains(other, at)
        == ((old self).contains(other, at)
          and not (at == location and tag_of(other) == tag_of(hash)))
    }
  }

  claim terminates

  removed = slot_for(hash, location)
  var position = start_of(removed, @slots.size)
  while @slots[position] != removed {
    invariant 0 <= position < @slots.size
    decreases steps(position, an_empty_slot(@slots), @slots.size)

    if @slots[position] == empty { panic("only an entry that was added is removed") }
    position = after(position, @slots.size)
  }

  vacate(edit @slots, position)
  @size -= 1
}

// A search stops at an empty slot, so each later entry whose search passes the gap moves into it.
fn vacate(edit slots: [u64], at: Int) {
  proved require is_searchable(slots), 0 <= at < slots.size, slots[at] != empty, slots.has(empty)
  claim is_searchable(slots)
  claim slots.count(slot => slot != empty) == (old slots).count(slot => slot != empty) - 1
  claim every slot: u64 {
    slot == empty or slots.has(slot) == (slot != (old slots)[at] and (old slots).has(slot))
  }

  count = slots.size
  spec stop = an_empty_slot(slots)
  var gap = at, position = after(at, count)
  while slots[position] != empty {
    invariant slots[stop] == empty, not is_between(gap, stop, position)
    invariant has_no_breaks(slots), has_no_repeats(slots.with_item_at(gap, empty))
    invariant every passed in 0..count {
      if passed != gap and is_between(gap, passed, position) {
        not is_between(start_of(slots[passed], count), gap, passed)
      }
    }

    // The gap's own slot is stale. The others have every entry but the removed one.
    invariant every slot: u64 {
      slot == empty
        or slots.with_item_at(gap, empty).has(slot)
          == (slot != (old slots)[at] and (old slots).has(slot))
    }

    decreases steps(position, stop, count)

    slot = slots[position]
    if distance(start_of(slot, count), position, count) >= distance(gap, position, count) {
      slots[gap] = slot
      gap = position
    }

    position = after(position, count)
  }

  slots[gap] = empty
}
