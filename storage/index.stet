// A hash table from a name's hash to where its record is, with linear probing.

// A byte's position in a table's blocks. Memory runs out well before 2^40 bytes in one partition.
pub type Location = Int where 0 <= it < 1 << location_bits

const location_bits = 40
const location_mask: u64 = (1 << location_bits) - 1
const empty: u64 = 0
const min_slots = 8

// A slot has a location in its low bits, and above that a tag, which is the top of the hash. (The
// names in a partition all share the bottom.) The tag picks the slot that a search starts at, so
// slots can be moved without reading any record.
pub type Index { slots: List<u64>, pub readonly size: Size }

// Returns an index that can take this many entries before it grows.
pub fn Index.new(capacity: Size) -> Index {
  var slot_count = min_slots
  while capacity > capacity_of(slot_count) { slot_count *= 2 }
  Index { slots: List.filled(slot_count, empty), size: 0 }
}

fn capacity_of(slot_count: Size) -> Int { slot_count / 4 * 3 }

// One bit is always set, so that no entry looks like an empty slot.
fn tag_of(hash: u64) -> u64 { (hash & ~location_mask) | (1 << location_bits) }

fn slot_for(hash: u64, location: Location) -> u64 { tag_of(hash) | u64(location) }

fn Index.start_of(self, slot: u64) -> Int {
  Int((slot & ~location_mask).mul_high(u64(@slots.size)))
}

fn Index.after(self, position: Int) -> Int { (position + 1) & (@slots.size - 1) }

// Returns the first location with this hash's tag that `matches` accepts.
pub inline fn Index.find(self, hash: u64, matches: fn(Location) -> Bool) -> Location? {
  tag = tag_of(hash)
  var position = @start_of(tag)
  while @slots[position] != empty {
    slot = @slots[position]
    location = Location(slot & location_mask)
    if (slot & ~location_mask) == tag and matches(location) { return location }
    position = @after(position)
  }

  none
}

pub fn Index.has(self, hash: u64, location: Location) -> Bool {
  @find(hash, found => found == location) is not none
}

pub fn Index.prefetch(self, hash: u64) { @slots.prefetch(@start_of(tag_of(hash))) }

pub fn Index.add(edit self, hash: u64, location: Location) {
  if @size == capacity_of(@slots.size) { @grow() }
  @place(slot_for(hash, location))
  @size += 1
}

fn Index.place(edit self, slot: u64) {
  var position = @start_of(slot)
  while @slots[position] != empty { position = @after(position) }
  @slots[position] = slot
}

fn Index.grow(edit self) {
  larger = List.filled(@slots.size * 2, empty)
  for slot in replace(edit @slots, larger) {
    if slot != empty { @place(slot) }
  }
}

// Removes an entry that has to be there.
pub fn Index.remove(edit self, hash: u64, location: Location) {
  removed = slot_for(hash, location)
  var gap = @start_of(removed)
  while @slots[gap] != removed {
    if @slots[gap] == empty { panic("only an entry that was added is removed") }
    gap = @after(gap)
  }

  // A search stops at an empty slot, so each later entry whose search passes the gap moves into it.
  var position = @after(gap)
  while @slots[position] != empty {
    slot = @slots[position]
    if @distance(@start_of(slot), position) >= @distance(gap, position) {
      @slots[gap] = slot
      gap = position
    }

    position = @after(position)
  }

  @slots[gap] = empty
  @size -= 1
}

fn Index.distance(self, from: Int, to: Int) -> Int { (to - from) & (@slots.size - 1) }
