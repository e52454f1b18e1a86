// One range of a directory's names, and the sending side of its split.
//
// A split has up to two rounds, and this partition answers for all of its names until both are
// over.
// 1. The names in the upper half go into a table of their own, whose blocks are sent to the new
//    partition. They can still be changed, which adds blocks to that table.
// 2. If any were, those blocks are sent too. Now changes to the upper half have to wait, or a busy
//    folder's split would never catch up. Lookups go on.
// Once the receiver has confirmed every block, one step gives the upper half up.
part proofs/partition

import ../routing/hash_range {
  HashRange, PartitionId, deepest, halves_divide_the_range, position_of,
}
import ../routing/layout { Layout }
import ./block { Block, Name, Record }
import ./contents { are_distinct, has_no_name_twice, value_among, value_in }
import ./table { Table }

pub type Partition { pub readonly range: HashRange, table: Table, split: Split? = none }

// The receiver has the first `confirmed` blocks of `leaving`, and has been sent the first `sent`.
type Split { leaving: Table, confirmed: Size = 0, sent: Size, is_frozen: Bool = false }

// Blocks for a new partition, which go after the first `start` blocks of its table.
pub data Shipment { to: PartitionId, start: Size, blocks: List<Block> }

// What the receiver of a shipment sends back: how many blocks it now has.
pub data Receipt { from: PartitionId, end: Size }

// What a receipt did to a split.
pub type Progress = unchanged | needs_second_round | finished

pub fn Partition.new(range: HashRange) -> Partition {
  claim result.range == range, result.is_sound(), not result.is_splitting()
  claim result.kept().is_empty(), result.size() == 0
  claim every name: Name { result.value_of(name) is none }

  Partition { range, table: Table.new() }
}

pub fn Partition.size(self) -> Int { @table.size() + (@split?.leaving.size() else 0) }

pub fn Partition.block_count(self) -> Int {
  @table.block_count() + (@split?.leaving.block_count() else 0)
}

pub fn Partition.is_splitting(self) -> Bool { @split is not none }

// Returns true if a change to this hash's name has to wait for a split to finish.
pub fn Partition.is_frozen(self, hash: u64) -> Bool {
  @split is some(split) and split.is_frozen and @range.upper_half().covers(hash)
}

pub fn Partition.get(self, hash: u64, name: [u8]) -> u64? {
  claim if @is_sound() { result == @value_of(Name { hash, bytes: name }) }

  @table_for(hash).get(hash, name)
}

// Adds a name, unless it's there already. Then it returns the name's value and changes nothing.
pub fn Partition.insert(edit self, record: Record) -> u64? {
  require not @is_frozen(record.hash)

  claim if (old self).is_sound() {
    @carries_on(old self)
      and result == (old self).value_of(record.full_name())
      and every name: Name {
        @value_of(name)
          == if name == record.full_name() and result is none {
            some(record.value)
          } else {
            (old self).value_of(name)
          }
      }
  }

  claim @is_splitting() == (old self).is_splitting()

  proof the_halves_divide(@range)
  @table_for(record.hash).insert(record)
}

pub fn Partition.remove(edit self, hash: u64, name: [u8]) -> u64? {
  require not @is_frozen(hash)

  spec gone = Name { hash, bytes: name }
  claim if (old self).is_sound() {
    @carries_on(old self) and result == (old self).value_of(gone) and every other: Name {
      @value_of(other) == if other == gone { none } else { (old self).value_of(other) }
    }
  }

  claim @is_splitting() == (old self).is_splitting(), @name_count() <= (old self).name_count()

  proof the_halves_divide(@range)
  removed = @table_for(hash).remove(hash, name)

  // Without this step, the proof is too long for the search of an importer's `stet prove`.
  prove if (old self).is_sound() { @is_sound() }

  @reclaim_space()
  removed
}

// A table that's leaving is never rewritten, since the receiver has its first blocks.
pub fn Partition.reclaim_space(edit self) {
  claim if (old self).is_sound() { @carries_on(old self) and @has_names_of(old self) }
  claim @is_splitting() == (old self).is_splitting(), @name_count() <= (old self).name_count()

  @table.reclaim_space()
}

// Returns the records of the names whose positions are `cursor` or later.
pub fn Partition.records_from(self, cursor: u64) -> List<Record> {
  claim if @is_sound() {
    are_distinct(result) and every name: Name {
      value_among(result, name)
        == if position_of(name.hash) >= cursor { @value_of(name) } else { none }
    }
  }

  proof the_halves_divide(@range)
  var records = @table.records_from(cursor)
  if @split is some(split) { records.append(split.leaving.records_from(cursor)) }
  records
}

// Returns the table that has this hash's name, unless the hash has left this partition.
pub fn Partition.find_table(self, hash: u64) -> read Table? {
  if @range.covers(hash) { @table_for(hash) } else { none }
}

inline fn Partition.table_for(self, hash: u64) -> edit Table {
  require @range.covers(hash)

  if edit @split is some(split) and @range.upper_half().covers(hash) {
    split.leaving
  } else {
    @table
  }
}

// Starts a split if one is due, and returns true if it did.
pub fn Partition.split_if_too_large(edit self, layout: Layout) -> Bool {
  claim result
    == (not (old self).is_splitting()
      and (old self).size() > layout.size_limit
      and old @range.depth < layout.max_depth)
  claim if result { @is_splitting() and @range == old @range } else { identical(self, old self) }
  claim if (old self).is_sound() { @carries_on(old self) and @has_names_of(old self) }
  claim result == (old self).is_due(layout), @name_count() == (old self).name_count()

  if @is_splitting() or @size() <= layout.size_limit or @range.depth >= layout.max_depth {
    return false
  }

  @start_split()
  true
}

fn Partition.start_split(edit self) {
  proved require not @is_splitting()
  claim @is_splitting(), @range == old @range, @name_count() == (old self).name_count()
  claim if (old self).is_sound() { @carries_on(old self) and @has_names_of(old self) }

  proof the_halves_divide(@range)

  // The half that stays is likely to fill up again.
  var staying = Table.new(@size()), leaving = Table.new(@size() / 2)
  @table.divide(@range.upper_half(), edit leaving, edit staying)
  @table = staying
  sent = leaving.close_block()
  @split = Split { leaving, sent }
}

// Returns the blocks that a split is waiting to have confirmed.
pub fn Partition.shipment(self) -> Shipment? {
  claim (result is not none) == @is_splitting()
  claim if result is some(shipment) { @is_waiting_on(shipment) }

  split = try @split
  Shipment {
    to: @range.upper_half().id,
    start: split.confirmed,
    blocks: copy split.leaving.log.blocks[split.confirmed..split.sent],
  }
}

// Takes a receipt, which may be a repeat, or be from an earlier round or an earlier split.
pub fn Partition.confirm(edit self, receipt: Receipt) -> Progress {
  claim @range == if result == :finished { (old @range).lower_half() } else { old @range }
  claim (result != :unchanged) == (old self).is_confirmed_by(receipt)
  claim @is_splitting() == ((old self).is_splitting() and result != :finished)
  claim if result == :unchanged { identical(self, old self) }
  claim if result == :needs_second_round and (old self).is_sound() {
    @is_second_round_of(old self) and @has_names_of(old self)
  }

  claim if result == :finished and (old self).is_sound() { @is_what_remains_of(old self) }

  edit split = @split else return :unchanged
  if receipt.from != @range.upper_half().id or receipt.end != split.sent { return :unchanged }
  if split.leaving.block_count() > split.sent {
    split.confirmed = split.sent
    split.sent = split.leaving.close_block()
    split.is_frozen = true
    return :needs_second_round
  }

  @split = none
  @range = @range.lower_half()
  :finished
}

// Stores a shipment in a new partition that nobody has used yet, unless it's a repeat.
pub fn Partition.receive(edit self, take shipment: Shipment) {
  claim identical(@kept(), shipment.added_to((old self).kept()))
  claim @range == old @range, @is_splitting() == (old self).is_splitting()

  if shipment.start != @table.block_count() { return }
  @table.replay(take shipment.blocks)
}

pub fn Partition.receipt(self) -> Receipt { Receipt { from: @range.id, end: @table.block_count() } }
