// Stores names in blocks, as a log of records with an index beside it.
//
// A record is a hash (8 bytes), a value (8), a name's size (2) and the name, and never crosses the
// end of a block. Nothing is overwritten: a removal is a record too, whose value is the location of
// the record that it cancels. So whoever is given the blocks can rebuild the table.
import ./index { Index, Location }

pub const block_size = 4096
pub const max_name_size = block_size - header_size

const value_at = 8
const name_size_at = 16
const header_size = 18

// A removal has this in place of a name's size.
const removal_mark: u16 = 0xffff

pub type Block = List<u8>
pub data Record { hash: u64, name: [u8], value: u64 }

// `dead_bytes` counts the removals and the records that they cancel, and `live_bytes` the rest.
pub type Table {
  pub readonly blocks: List<Block>,
  index: Index,
  live_bytes: Int = 0,
  dead_bytes: Int = 0,
  is_last_block_open: Bool = false,
}

// Returns a table whose index can take this many names before it grows.
pub fn Table.new(capacity: Size = 0) -> Table { Table { blocks: [], index: Index.new(capacity) } }

pub fn Table.size(self) -> Size { @index.size }
pub fn Table.block_count(self) -> Size { @blocks.size }

pub fn Table.get(self, hash: u64, name: [u8]) -> u64? { @record_at(try @find(hash, name)).value }

// These start loading the memory that `get` will read. The second reads what the first loads.
pub fn Table.prefetch_slot(self, hash: u64) { @index.prefetch(hash) }

pub fn Table.prefetch_record(self, hash: u64) {
  location = @index.find(hash, _ => true) else return
  block = @blocks[location / block_size]

  // A typical record is in two cache lines.
  block.prefetch(location % block_size)
  block.prefetch(location % block_size + 48)
}

// Adds a name, unless it's there already. Then it returns the name's value and changes nothing.
pub fn Table.insert(edit self, record: Record) -> u64? {
  require record.name.size <= max_name_size

  if @get(record.hash, record.name) is some(existing) { return existing }
  @add(record)
  none
}

// Adds a name that the table is known not to have.
pub fn Table.add(edit self, record: Record) {
  @index.add(record.hash, @append(record.hash, record.value, u16(record.name.size), record.name))
  @live_bytes += header_size + record.name.size
}

// Removes a name and returns its value.
pub fn Table.remove(edit self, hash: u64, name: [u8]) -> u64? {
  location = try @find(hash, name)
  value = @record_at(location).value
  _ = @append(hash, u64(location), removal_mark, "")
  @cancel(hash, location)
  value
}

// Visits each name that the table has, from the oldest to the newest.
pub inline fn Table.each(self, visit: fn(Record)) {
  for number, block in @blocks {
    var offset = 0
    while offset < block.size {
      if is_removal(block, offset) {
        offset += header_size
        continue
      }

      record = read_record(block, offset)
      if @dead_bytes == 0 or @index.has(record.hash, number * block_size + offset) { visit(record) }
      offset += header_size + record.name.size
    }
  }
}

// Rewrites the blocks once most of what they hold is dead, so that removals pay for the rewriting.
pub fn Table.reclaim_space(edit self) {
  if @dead_bytes <= max(@live_bytes, block_size / 2) { return }
  var compact = Table.new(@size())
  @each(record => compact.add(record))
  self = compact
}

// Makes later records start a new block, and returns how many blocks can no longer change.
pub fn Table.close_block(edit self) -> Size {
  @is_last_block_open = false
  @blocks.size
}

// Takes on the next blocks of the table that this one is a copy of.
pub fn Table.replay(edit self, take blocks: List<Block>) {
  start = @blocks.size
  @blocks.append(blocks)
  for number in start..@blocks.size {
    var offset = 0
    while offset < @blocks[number].size { offset += @replay_record(number, offset) }
  }
}

// Applies a record to the index, and returns its size.
inline fn Table.replay_record(edit self, number: Int, offset: Int) -> Int {
  block = @blocks[number]
  hash = block.load_le64(offset)
  if is_removal(block, offset) {
    @cancel(hash, Location(block.load_le64(offset + value_at)))
    return header_size
  }

  record_size = header_size + read_record(block, offset).name.size
  @index.add(hash, number * block_size + offset)
  @live_bytes += record_size
  record_size
}

inline fn Table.find(self, hash: u64, name: [u8]) -> Location? {
  @index.find(hash, location => @record_at(location).name == name)
}

inline fn Table.record_at(self, location: Location) -> Record {
  read_record(@blocks[location / block_size], location % block_size)
}

fn Table.cancel(edit self, hash: u64, location: Location) {
  record_size = header_size + @record_at(location).name.size
  @live_bytes -= record_size
  @dead_bytes += record_size + header_size
  @index.remove(hash, location)
}

inline fn Table.append(edit self, hash: u64, value: u64, name_size: u16, name: [u8]) -> Location {
  if not @has_room_for(header_size + name.size) { @start_block() }
  number = @blocks.size - 1
  edit block = @blocks[number]
  location = Location(number * block_size + block.size)
  var header = [u8(0); header_size]
  header.store_le64(0, hash)
  header.store_le64(value_at, value)
  header.store_le16(name_size_at, name_size)
  block.extend(header)
  block.extend(name)
  location
}

fn Table.has_room_for(self, record_size: Int) -> Bool {
  @is_last_block_open and @blocks[@blocks.size - 1].size + record_size <= block_size
}

// The first block grows as it's filled, since most folders never need a whole one.
fn Table.start_block(edit self) {
  var block = List<u8>()
  if not @blocks.is_empty() { block.reserve_exact(block_size) }
  @blocks.push(block)
  @is_last_block_open = true
}

fn is_removal(block: [u8], offset: Int) -> Bool {
  block.load_le16(offset + name_size_at) == removal_mark
}

inline fn read_record(block: [u8], offset: Int) -> Record {
  name_at = offset + header_size
  Record {
    hash: block.load_le64(offset),
    name: block[name_at..name_at + Int(block.load_le16(offset + name_size_at))],
    value: block.load_le64(offset + value_at),
  }
}
