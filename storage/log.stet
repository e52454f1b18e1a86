// A table's blocks, as a log of records. Nothing is overwritten, and no record crosses the end of a
// block.
import ./block { Block, Item, Name, Record, block_size }
import ./index { Location }

pub type RecordLog { pub readonly blocks: List<Block>, is_last_block_open: Bool }
  claim not @is_last_block_open or @blocks.size > 0

// The record that starts at this location, if one does.
pub spec fn item_at(blocks: [Block], location: Int) -> Item? {
  opaque

  claim if result is not none { 0 <= location < blocks.size * block_size }

  if not 0 <= location < blocks.size * block_size { return none }
  blocks[location / block_size].item_at(location % block_size)
}

// How many blocks can no longer change.
pub spec fn RecordLog.closed_count(self) -> Int { @blocks.size - Int(@is_last_block_open) }

pub spec fn RecordLog.extends(self, earlier: RecordLog) -> Bool {
  earlier.closed_count() <= @closed_count() and every number in 0..earlier.closed_count() {
    identical(@blocks[number], earlier.blocks[number])
  }
}

pub fn RecordLog.new() -> RecordLog { RecordLog { blocks: [], is_last_block_open: false } }

// The first record is at 0, and `after` leads from there to the end.
pub fn RecordLog.end(self) -> Int { @blocks.size * block_size }

pub inline fn RecordLog.after(self, location: Location) -> Int {
  proved require item_at(@blocks, location) is not none
  claim location < result <= @end(), result == @end() or item_at(@blocks, result) is not none
  claim every between in location + 1..result { item_at(@blocks, between) is none }

  number = location / block_size
  number * block_size + @blocks[number].after(location % block_size)
}

pub proof fn a_record_starts_each_block(blocks: [Block], number: Int) {
  claim if 0 <= number < blocks.size { item_at(blocks, number * block_size) is not none }
}

pub inline fn RecordLog.is_removal(self, location: Location) -> Bool {
  claim if item_at(@blocks, location) is some(item) { result == item.is_removal }

  @blocks[location / block_size].is_removal(location % block_size)
}

pub inline fn RecordLog.record_at(self, location: Location) -> Record {
  claim if item_at(@blocks, location) is some(item) {
    result.full_name() == item.name and result.value == item.value
  }

  @blocks[location / block_size].record_at(location % block_size)
}

pub inline fn RecordLog.is_named(self, location: Location, hash: u64, name: [u8]) -> Bool {
  claim if item_at(@blocks, location) is some(item) {
    result == (item.name == Name { hash, bytes: name })
  }

  record = @record_at(location)
  record.hash == hash and record.name == name
}

pub fn RecordLog.prefetch(self, location: Location) {
  @blocks[location / block_size].prefetch(location % block_size)
}

pub inline fn RecordLog.append(edit self, record: Record, is_removal: Bool) -> Location {
  proved require not is_removal or record.name.is_empty()
  claim every location in result..@end() { item_at(old @blocks, location) is none }
  claim item_at(@blocks, result) == some(record.item(is_removal))
  claim every location in 0..@end() {
    location == result or item_at(@blocks, location) == item_at(old @blocks, location)
  }

  claim @extends(old self), @blocks.size >= old @blocks.size

  last = @blocks.size - 1
  if @is_last_block_open and @blocks[last].size() + record.size() <= block_size {
    location = Location(last * block_size + @blocks[last].size())
    @blocks[last].append(record, is_removal)
    return location
  }

  // The first block grows as it's filled, since most folders never need a whole one.
  location = Location(@end())
  @blocks.push(Block.new(if @blocks.is_empty() { 0 } else { block_size }, record, is_removal))
  @is_last_block_open = true
  location
}

// Makes later records start a new block.
pub fn RecordLog.close_block(edit self) { @is_last_block_open = false }

pub fn RecordLog.append_blocks(edit self, take blocks: List<Block>) { @blocks.append(blocks) }
