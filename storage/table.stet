// Stores names in blocks, as a log of records with an index beside it.
//
// A removal is a record too, whose value is the location of the record that it cancels. So whoever
// is given the blocks can rebuild the table.
import ../routing/hash_range { HashRange, first_range }
import ./block { Block, Record, block_size, header_size, max_name_size }
import ./index { Index, Location }
import ./log { RecordLog }

pub type Table { pub readonly log: RecordLog, index: Index, usage: Usage = Usage {} }

// `dead_bytes` counts the removals and the records that they cancel, and `live_bytes` the rest.
type Usage { live_bytes: Int = 0, dead_bytes: Size = 0 }

// Returns a table whose index can take this many names before it grows.
pub fn Table.new(capacity: Size = 0) -> Table {
  Table { log: RecordLog.new(), index: Index.new(capacity) }
}

pub fn Table.size(self) -> Size { @index.size }
pub fn Table.block_count(self) -> Size { @log.blocks.size }

pub fn Table.get(self, hash: u64, name: [u8]) -> u64? {
  @log.record_at(try @find(hash, name)).value
}

// These start loading the memory that `get` will read. The second reads what the first loads.
pub fn Table.prefetch_slot(self, hash: u64) { @index.prefetch(hash) }

pub fn Table.prefetch_record(self, hash: u64) {
  if @index.find(hash, _ => true) is some(location) { @log.prefetch(location) }
}

// Adds a name, unless it's there already. Then it returns the name's value and changes nothing.
pub fn Table.insert(edit self, record: Record) -> u64? {
  require record.name.size <= max_name_size

  if @get(record.hash, record.name) is some(existing) { return existing }
  @add(record)
  none
}

// Adds a name that the table is known not to have.
fn Table.add(edit self, record: Record) {
  location = @log.append(record, is_removal: false)
  @index.add(record.hash, location)
  @usage.live_bytes += record.size()
}

// Removes a name and returns its value.
pub fn Table.remove(edit self, hash: u64, name: [u8]) -> u64? {
  location = try @find(hash, name)
  value = @log.record_at(location).value
  _removal = @log.append(Record { hash, name: "", value: u64(location) }, is_removal: true)
  @index.remove(hash, location)
  @usage.cancel(header_size + name.size)
  value
}

// Visits each name that the table has, from the oldest to the newest.
pub inline fn Table.each(self, visit: fn(Record)) {
  var at = 0
  while at < @log.end() {
    if @has_name_at(at) { visit(@log.record_at(at)) }
    at = @log.after(at)
  }
}

// Copies the names in a range to one new table, and the rest to another.
pub fn Table.divide(self, range: HashRange, edit inside: Table, edit outside: Table) {
  var at = 0
  while at < @log.end() {
    if @has_name_at(at) {
      record = @log.record_at(at)
      if range.covers(record.hash) { inside.add(record) } else { outside.add(record) }
    }

    at = @log.after(at)
  }
}

// Rewrites the blocks once most of what they hold is dead, so that removals pay for the rewriting.
pub fn Table.reclaim_space(edit self) {
  if @usage.dead_bytes <= max(@usage.live_bytes, block_size / 2) { return }
  var compact = Table.new(@size()), no_others = Table.new()
  @divide(first_range(0), edit compact, edit no_others)
  self = compact
}

// Makes later records start a new block, and returns how many blocks can no longer change.
pub fn Table.close_block(edit self) -> Size {
  @log.close_block()
  @log.blocks.size
}

// Takes on the next blocks of the table that this one is a copy of.
pub fn Table.replay(edit self, take blocks: List<Block>) {
  var at = @log.end()
  @log.append_blocks(blocks)
  while at < @log.end() {
    replay_record(@log, at, edit @index, edit @usage)
    at = @log.after(at)
  }
}

inline fn replay_record(records: RecordLog, at: Location, edit live: Index, edit usage: Usage) {
  record = records.record_at(at)
  if records.is_removal(at) {
    live.remove(record.hash, Location(record.value))
    usage.cancel(records.record_at(Location(record.value)).size())
  } else {
    live.add(record.hash, at)
    usage.live_bytes += record.size()
  }
}

inline fn Table.find(self, hash: u64, name: [u8]) -> Location? {
  @index.find(hash, location => {
    record = @log.record_at(location)
    record.hash == hash and record.name == name
  })
}

inline fn Table.has_name_at(self, at: Location) -> Bool {
  not @log.is_removal(at) and (@usage.dead_bytes == 0 or @index.has(@log.record_at(at).hash, at))
}

fn Usage.cancel(edit self, record_size: Size) {
  @live_bytes -= record_size
  @dead_bytes += record_size + header_size
}
