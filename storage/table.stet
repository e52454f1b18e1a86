// Stores names in blocks, as a log of records with an index beside it.
//
// A removal is a record too, whose value is the location of the record that it cancels. So whoever
// is given the blocks can rebuild the table.
import ../routing/hash_range { HashRange, first_range, position_of }
import ./block { Block, Name, Record, block_size, header_size, max_name_size }
import ./contents {
  a_record_adds_its_name, a_record_counts_once, a_removal_takes_its_name,
  a_walk_meets_each_name_once, count_live, later_blocks_change_nothing_before, one_more_record,
  value_before, end_of, has_no_name_twice, is_at, is_live, value_in, are_distinct, one_more_name,
  value_among,
}
import ./index { Index, Location, tag_of }
import ./log { RecordLog, a_record_starts_each_block, item_at }

pub type Table { pub readonly log: RecordLog, index: Index, usage: Usage = Usage {} }
  claim is_indexed(@log.blocks, end_of(@log.blocks), @index, @usage)

// `dead_bytes` counts the removals and the records that they cancel, and `live_bytes` the rest.
type Usage { live_bytes: Int = 0, dead_bytes: Size = 0 }

// The index has just the live records, going by those before `end`.
spec fn is_indexed(blocks: [Block], end: Int, live: Index, usage: Usage) -> Bool {
  live.size == count_live(blocks, end, end)
    and (every hash: u64 {
      every at: Location {
        live.contains(hash, at)
          == (is_live(blocks, end, at)
            and item_at(blocks, at) is some(item)
            and tag_of(item.name.hash) == tag_of(hash))
      }
    })
    and every at in 0..end {
      if item_at(blocks, at) is some(item) {
        at < 1 << 40 and (usage.dead_bytes > 0 or not item.is_removal)
      }
    }
}

pub spec fn Table.value_of(self, name: Name) -> u64? { value_in(@log.blocks, name) }

// Only blocks from elsewhere could make this false.
pub spec fn Table.is_sound(self) -> Bool { has_no_name_twice(@log.blocks) }

// Returns a table whose index can take this many names before it grows.
pub fn Table.new(capacity: Size = 0) -> Table {
  claim result.size() == 0, result.block_count() == 0, result.is_sound()
  claim every name: Name { result.value_of(name) is none }

  Table { log: RecordLog.new(), index: Index.new(capacity) }
}

pub fn Table.size(self) -> Size { @index.size }
pub fn Table.block_count(self) -> Size { @log.blocks.size }

pub fn Table.get(self, hash: u64, name: [u8]) -> u64? {
  claim if @is_sound() { result == @value_of(Name { hash, bytes: name }) }

  @log.record_at(try @find(hash, name)).value
}

// These start loading the memory that `get` will read. The second reads what the first loads.
pub fn Table.prefetch_slot(self, hash: u64) { @index.prefetch(hash) }

pub fn Table.prefetch_record(self, hash: u64) {
  if @index.find(hash, _ => true) is some(location) { @log.prefetch(location) }
}

// Adds a name, unless it's there already. Then it returns the name's value and changes nothing.
pub fn Table.insert(edit self, record: Record) -> u64? {
  require record.name.size <= max_name_size

  claim if (old self).is_sound() {
    @is_sound() and result == (old self).value_of(record.full_name()) and every name: Name {
      @value_of(name)
        == if name == record.full_name() and result is none {
          some(record.value)
        } else {
          (old self).value_of(name)
        }
    }
  }

  claim @size() == (old self).size() + Int(result is none), @log.extends(old @log)

  if @get(record.hash, record.name) is some(existing) { return existing }
  @add(record)
  none
}

// Adds a name that the table is known not to have.
fn Table.add(edit self, record: Record) {
  claim if (old self).is_sound() and (old self).value_of(record.full_name()) is none {
    @is_sound() and every name: Name {
      @value_of(name)
        == if name == record.full_name() { some(record.value) } else { (old self).value_of(name) }
    }
  }

  claim @size() == (old self).size() + 1, @log.extends(old @log)

  location = @log.append(record, is_removal: false)
  @index.add(record.hash, location)
  @usage.live_bytes += record.size()
  proof a_record_adds_its_name(old @log.blocks, @log.blocks, location, record.item(false))
}

// Removes a name and returns its value.
pub fn Table.remove(edit self, hash: u64, name: [u8]) -> u64? {
  spec removed = Name { hash, bytes: name }
  claim if (old self).is_sound() {
    @is_sound() and result == (old self).value_of(removed) and every other: Name {
      @value_of(other) == if other == removed { none } else { (old self).value_of(other) }
    }
  }

  claim @size() == (old self).size() - Int(result is not none), @log.extends(old @log)

  location = try @find(hash, name)
  value = @log.record_at(location).value
  _removal = @log.append(Record { hash, name: "", value: u64(location) }, is_removal: true)
  @index.remove(hash, location)
  @usage.cancel(header_size + name.size)
  proof a_removal_takes_its_name(old @log.blocks, @log.blocks, _removal, location, removed)
  value
}

// Returns the records of the names whose positions are `cursor` or later, the oldest first.
pub fn Table.records_from(self, cursor: u64) -> List<Record> {
  claim if @is_sound() {
    are_distinct(result) and every name: Name {
      value_among(result, name)
        == if position_of(name.hash) >= cursor { @value_of(name) } else { none }
    }
  }

  spec blocks = @log.blocks
  proof a_record_starts_each_block(blocks, 0)
  var records = List<Record>(), at = 0
  records.reserve(@size())
  while at < @log.end() {
    invariant if @is_sound() {
      are_distinct(records) and every name: Name {
        value_among(records, name)
          == if position_of(name.hash) >= cursor { value_before(blocks, at, name) } else { none }
      }
    }

    decreases end_of(blocks) - at

    if @has_name_at(at) {
      record = @log.record_at(at)
      proof one_more_name(records, record)
      if position_of(record.hash) >= cursor { records.push(record) }
    }

    next = @log.after(at)
    proof a_walk_meets_each_name_once(blocks, at, next)
    at = next
  }

  records
}

// Copies the names in a range to one new table, and the rest to another.
pub fn Table.divide(self, range: HashRange, edit inside: Table, edit outside: Table) {
  proved require inside.block_count() == 0, outside.block_count() == 0
  claim if @is_sound() {
    inside.is_sound() and outside.is_sound() and every name: Name {
      inside.value_of(name) == (if range.covers(name.hash) { @value_of(name) } else { none })
        and outside.value_of(name) == if range.covers(name.hash) { none } else { @value_of(name) }
    }
  }

  claim inside.size() + outside.size() == @size()

  spec blocks = @log.blocks
  var at = 0
  while at < @log.end() {
    invariant inside.size() + outside.size() == count_live(blocks, end_of(blocks), at)
    invariant if @is_sound() {
      inside.is_sound() and outside.is_sound() and every name: Name {
        copied = value_before(blocks, at, name)
        inside.value_of(name) == (if range.covers(name.hash) { copied } else { none })
          and outside.value_of(name) == if range.covers(name.hash) { none } else { copied }
      }
    }

    decreases end_of(blocks) - at

    if @has_name_at(at) {
      record = @log.record_at(at)
      proof a_walk_meets_each_name_once(blocks, at, at + 1)
      if range.covers(record.hash) { inside.add(record) } else { outside.add(record) }
    }

    next = @log.after(at)
    proof a_record_counts_once(blocks, end_of(blocks), at, next)
    proof a_walk_meets_each_name_once(blocks, at, next)
    at = next
  }
}

// Rewrites the blocks once most of what they hold is dead, so that removals pay for the rewriting.
pub fn Table.reclaim_space(edit self) {
  claim if (old self).is_sound() {
    @is_sound() and every name: Name {
      value_in(@log.blocks, name) == value_in(old @log.blocks, name)
    }
  }

  claim @size() <= (old self).size()

  if @usage.dead_bytes > max(@usage.live_bytes, block_size / 2) { @rewrite() }
}

// Packs the names into new blocks.
pub fn Table.rewrite(edit self) {
  claim if (old self).is_sound() {
    @is_sound() and every name: Name {
      value_in(@log.blocks, name) == value_in(old @log.blocks, name)
    }
  }

  claim @size() <= (old self).size()

  var compact = Table.new(@size()), no_others = Table.new()
  @divide(first_range(0), edit compact, edit no_others)
  self = compact
}

// Makes later records start a new block, and returns how many blocks can no longer change.
pub fn Table.close_block(edit self) -> Size {
  @log.close_block()
  @log.blocks.size
}

// Takes on the next blocks of the table that this one is a copy of.
pub fn Table.replay(edit self, take blocks: List<Block>) {
  claim identical(@log.blocks, old @log.blocks + blocks)

  var at = @log.end()
  @log.append_blocks(blocks)
  proof later_blocks_change_nothing_before(old @log.blocks, @log.blocks)
  while at < @log.end() {
    // The index is right for the records so far.
    invariant is_indexed(@log.blocks, at, @index, @usage)
    decreases end_of(@log.blocks) - at

    at = replay_record(@log, at, edit @index, edit @usage)
  }
}

// Applies a record to the index, and returns where the next one is.
inline fn replay_record(
  records: RecordLog,
  at: Location,
  edit live: Index,
  edit usage: Usage,
) -> Int {
  proved require item_at(records.blocks, at) is not none,
    is_indexed(records.blocks, at, live, usage)
  claim result > at, result == end_of(records.blocks) or item_at(records.blocks, result) is not none
  claim is_indexed(records.blocks, result, live, usage)

  record = records.record_at(at)
  if records.is_removal(at) {
    live.remove(record.hash, Location(record.value))
    usage.cancel(records.record_at(Location(record.value)).size())
  } else {
    live.add(record.hash, at)
    usage.live_bytes += record.size()
  }

  next = records.after(at)
  proof one_more_record(records.blocks, at, next)
  next
}

inline fn Table.find(self, hash: u64, name: [u8]) -> Location? {
  spec wanted = Name { hash, bytes: name }
  claim if result is some(at) { is_at(@log.blocks, wanted, at) } else { @value_of(wanted) is none }

  prove every at in 0..end_of(@log.blocks) {
    if is_at(@log.blocks, wanted, at) { at < 1 << 40 and @index.contains(hash, at) }
  }

  found = @index.find(hash, location => @log.is_named(location, hash, name))
  prove if found is some(at) { @index.contains(hash, at) }
  prove if found is some(at) { @log.is_named(at, hash, name) }
  prove if found is some(at) { is_at(@log.blocks, wanted, at) }
  prove if found is none {
    every at: Location {
      if @index.contains(hash, at) { not @log.is_named(at, hash, name) }
    }
  }

  prove if found is none {
    every at: Location { not is_at(@log.blocks, wanted, at) }
  }

  found
}

inline fn Table.has_name_at(self, at: Location) -> Bool {
  claim if item_at(@log.blocks, at) is not none {
    result == is_live(@log.blocks, end_of(@log.blocks), at)
  }

  not @log.is_removal(at) and (@usage.dead_bytes == 0 or @index.has(@log.record_at(at).hash, at))
}

fn Usage.cancel(edit self, record_size: Size) {
  @live_bytes -= record_size
  @dead_bytes += record_size + header_size
}
