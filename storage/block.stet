// A block of records. A record is a hash (8 bytes), a value (8), a name's size (2) and the name.

pub const block_size = 4096
pub const header_size = 18
pub const max_name_size = block_size - header_size

const value_at = 8
const name_size_at = 16

// A removal has this in place of a name's size.
const removal_mark: u16 = 0xffff

pub data Record { hash: u64, name: [u8], value: u64 }

// A name and a record as proofs see them.
pub spec data Name { hash: u64, bytes: List<u8> }
pub spec data Item { name: Name, value: u64, is_removal: Bool }

pub spec fn Record.full_name(self) -> Name { Name { hash: @hash, bytes: @name } }

pub spec fn Record.item(self, is_removal: Bool) -> Item {
  Item { name: @full_name(), value: @value, is_removal }
}

pub fn Record.size(self) -> Size { header_size + @name.size }

// Its records start at `starts`, and follow each other with no gaps.
pub type Block { bytes: List<u8>, starts: ProofOnly<List<Size>> }
  claim @bytes.size <= block_size, @starts.has(0)
  claim every start in @starts {
    start + header_size <= @bytes.size and end_of(@bytes, start) <= @bytes.size
  }
  claim every start in @starts {
    end_of(@bytes, start) == @bytes.size or any next in @starts { next == end_of(@bytes, start) }
  }
  claim every start in @starts {
    every later in @starts { later <= start or end_of(@bytes, start) <= later }
  }

// The record that starts at this offset, if one does.
pub spec fn Block.item_at(self, offset: Int) -> Item? {
  opaque

  if 0 <= offset < block_size and @starts.has(offset) { decoded(@bytes, offset) } else { none }
}

pub fn Block.new(capacity: Size, first: Record, is_removal: Bool) -> Block {
  require first.size() <= block_size
  proved require not is_removal or first.name.is_empty()
  claim every offset in 0..block_size {
    result.item_at(offset) == if offset == 0 { some(first.item(is_removal)) } else { none }
  }

  var bytes = List<u8>()
  bytes.reserve_exact(capacity)
  encode(edit bytes, first, is_removal)
  Block { bytes, starts: proof_only([0]) }
}

pub fn Block.size(self) -> Size { @bytes.size }

pub inline fn Block.append(edit self, record: Record, is_removal: Bool) {
  proved require @size() + record.size() <= block_size, not is_removal or record.name.is_empty()
  claim (old self).item_at((old self).size()) is none
  claim every offset in 0..block_size {
    @item_at(offset)
      == if offset == (old self).size() {
        some(record.item(is_removal))
      } else {
        (old self).item_at(offset)
      }
  }

  @starts = proof_only(@starts + [@bytes.size])
  encode(edit @bytes, record, is_removal)
}

pub fn Block.is_removal(self, offset: Int) -> Bool {
  claim if @item_at(offset) is some(item) { result == item.is_removal }

  @bytes.load_le16(offset + name_size_at) == removal_mark
}

pub inline fn Block.record_at(self, offset: Int) -> Record {
  claim if @item_at(offset) is some(item) {
    result.full_name() == item.name and result.value == item.value
  }

  Record {
    hash: @bytes.load_le64(offset),
    name: @bytes[offset + header_size..@end_of(offset)],
    value: @bytes.load_le64(offset + value_at),
  }
}

// Returns where the next record starts, or `block_size` if this one is the last.
pub inline fn Block.after(self, offset: Int) -> Int {
  proved require @item_at(offset) is not none
  claim offset < result <= block_size, result == block_size or @item_at(result) is not none
  claim every between in offset + 1..result { @item_at(between) is none }

  end = @end_of(offset)
  if end < @bytes.size { end } else { block_size }
}

// A typical record is in two cache lines.
pub fn Block.prefetch(self, offset: Int) {
  @bytes.prefetch(offset)
  @bytes.prefetch(offset + 48)
}

inline fn Block.end_of(self, offset: Int) -> Int {
  name_size = @bytes.load_le16(offset + name_size_at)
  offset + header_size + if name_size == removal_mark { 0 } else { Int(name_size) }
}

inline fn encode(edit bytes: List<u8>, record: Record, is_removal: Bool) {
  proved require record.name.size <= max_name_size, not is_removal or record.name.is_empty()
  claim (old bytes).is_prefix_of(bytes), bytes.size == old bytes.size + record.size()
  claim end_of(bytes, old bytes.size) == bytes.size
  claim decoded(bytes, old bytes.size) == some(record.item(is_removal))

  var header = [u8(0); header_size]
  header.store_le64(0, record.hash)
  header.store_le64(value_at, record.value)
  header.store_le16(name_size_at, if is_removal { removal_mark } else { u16(record.name.size) })
  bytes.extend(header)
  bytes.extend(record.name)
}

spec fn name_size_of(bytes: [u8], start: Int) -> Int {
  at = start + name_size_at
  if 0 <= at <= bytes.size - 2 { little_endian(bytes[at..at + 2]) } else { 0 }
}

spec fn end_of(bytes: [u8], start: Int) -> Int {
  claim result >= start + header_size

  name_size = name_size_of(bytes, start)
  start + header_size + if name_size == removal_mark { 0 } else { name_size }
}

spec fn decoded(bytes: [u8], start: Int) -> Item? {
  if start < 0 or end_of(bytes, start) > bytes.size { return none }
  header = bytes[start..start + header_size]
  Item {
    name: Name {
      hash: header.load_le64(0),
      bytes: bytes[start + header_size..end_of(bytes, start)],
    },
    value: header.load_le64(value_at),
    is_removal: name_size_of(bytes, start) == removal_mark,
  }
}
