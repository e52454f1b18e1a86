// One range of a directory's names, and the transfers that take them to another node. A split sends
// the upper half of the range, and a move sends all of it.
//
// A transfer has up to two rounds, and this partition answers for all of its names until both are
// over.
// 1. The names that are leaving go into a table of their own, whose blocks are sent to the other
//    node. They can still be changed, which adds blocks to that table.
// 2. If any were, those blocks are sent too. Now changes to those names have to wait, or a busy
//    folder's transfer would never catch up. Lookups go on.
// Once the receiver has confirmed every block, one step gives the names up.
part proofs/partition

import ../routing/hash_range { HashRange, deepest, position_of, the_halves_divide }
import ../routing/layout { Layout, Place }
import ./block { Block, Name, Record }
import ./contents { are_distinct, has_no_name_twice, value_among, value_in }
import ./table { Table }

// A copy that's still arriving has a `source`, which is the partition that's sending it. The
// transfer is boxed because most partitions have none, and each small folder is a partition.
pub type Partition {
  pub readonly range: HashRange,
  pub readonly source: Place?,
  table: Table,
  transfer: Box<Transfer>? = none,
}

// The names in `range` are on their way to `node`. It has the first `confirmed` blocks of
// `leaving`, and has been sent the first `sent`.
type Transfer {
  range: HashRange,
  node: Size,
  leaving: Table,
  confirmed: Size = 0,
  sent: Size,
  is_frozen: Bool = false,
}

// Blocks for a copy of a range, which go after the first `start` blocks of its table.
pub data Shipment { range: HashRange, start: Size, blocks: List<Block> }

// What a receipt did to a transfer.
pub type Progress = unchanged | needs_second_round | split | moved

pub fn Partition.new(range: HashRange, source: Place? = none) -> Partition {
  claim result.range == range, result.source == source, result.is_sound(), not result.is_sending()
  claim result.kept().is_empty(), result.size() == 0
  claim every name: Name { result.value_of(name) is none }

  Partition { range, source, table: Table.new() }
}

pub fn Partition.size(self) -> Int { @table.size() + (@transfer?.leaving.size() else 0) }

pub fn Partition.block_count(self) -> Int {
  @table.block_count() + (@transfer?.leaving.block_count() else 0)
}

pub fn Partition.is_open(self) -> Bool { @source is none }
pub fn Partition.is_sending(self) -> Bool { @transfer is not none }

pub fn Partition.is_splitting(self) -> Bool {
  @transfer is some(transfer) and transfer.range.id != @range.id
}

pub fn Partition.is_moving(self) -> Bool { @is_sending() and not @is_splitting() }

// Returns where it's sending names, if it is.
pub fn Partition.destination(self) -> Place? {
  transfer = try @transfer
  Place { id: transfer.range.id, node: transfer.node }
}

pub fn Partition.is_due_to_split(self, layout: Layout) -> Bool {
  claim result == @is_due(layout)

  not @is_sending() and @size() > layout.size_limit and @range.depth < layout.max_depth
}

// Returns true if a change to this hash's name has to wait for a transfer to finish.
pub fn Partition.is_frozen(self, hash: u64) -> Bool {
  @transfer is some(transfer) and transfer.is_frozen and transfer.range.covers(hash)
}

pub fn Partition.get(self, hash: u64, name: [u8]) -> u64? {
  claim if @is_sound() { result == @value_of(Name { hash, bytes: name }) }

  @table_for(hash).get(hash, name)
}

// Adds a name, unless it's there already. Then it returns the name's value and changes nothing.
pub fn Partition.insert(edit self, record: Record) -> u64? {
  require not @is_frozen(record.hash)

  claim if (old self).is_sound() {
    @carries_on(old self)
      and result == (old self).value_of(record.full_name())
      and every name: Name {
        @value_of(name)
          == if name == record.full_name() and result is none {
            some(record.value)
          } else {
            (old self).value_of(name)
          }
      }
  }

  claim @destination() == (old self).destination(), @name_count() <= (old self).name_count() + 1

  proof the_halves_divide(@range)
  @table_for(record.hash).insert(record)
}

pub fn Partition.remove(edit self, hash: u64, name: [u8]) -> u64? {
  require not @is_frozen(hash)

  spec gone = Name { hash, bytes: name }
  claim if (old self).is_sound() {
    @carries_on(old self) and result == (old self).value_of(gone) and every other: Name {
      @value_of(other) == if other == gone { none } else { (old self).value_of(other) }
    }
  }

  claim @destination() == (old self).destination(), @name_count() <= (old self).name_count()

  proof the_halves_divide(@range)
  removed = @table_for(hash).remove(hash, name)

  // Without this step, the proof is too long for the search of an importer's `stet prove`.
  prove if (old self).is_sound() { @is_sound() }

  @reclaim_space()
  removed
}

// A table that's leaving is never rewritten, since the receiver has its first blocks.
pub fn Partition.reclaim_space(edit self) {
  claim if (old self).is_sound() { @carries_on(old self) and @has_names_of(old self) }
  claim @destination() == (old self).destination(), @name_count() <= (old self).name_count()

  @table.reclaim_space()
}

// Returns the records of the names whose positions are `cursor` or later.
pub fn Partition.records_from(self, cursor: u64) -> List<Record> {
  claim if @is_sound() {
    are_distinct(result) and every name: Name {
      value_among(result, name)
        == if position_of(name.hash) >= cursor { @value_of(name) } else { none }
    }
  }

  proof the_halves_divide(@range)
  var records = @table.records_from(cursor)
  if @transfer is some(transfer) { records.append(transfer.leaving.records_from(cursor)) }
  records
}

// Returns the table that has this hash's name, unless the hash has left this partition.
pub fn Partition.find_table(self, hash: u64) -> read Table? {
  if @range.covers(hash) { @table_for(hash) } else { none }
}

inline fn Partition.table_for(self, hash: u64) -> edit Table {
  require @range.covers(hash)

  if edit @transfer is some(transfer) and transfer.range.covers(hash) {
    transfer.leaving
  } else {
    @table
  }
}

// Starts to send the upper half to a node.
pub fn Partition.start_split(edit self, node: Size) {
  require not @is_sending(), @range.depth < deepest

  claim @destination() == Place { id: @range.upper_half().id, node }
  claim @range == old @range, @name_count() == (old self).name_count()
  claim if (old self).is_sound() { @carries_on(old self) and @has_names_of(old self) }

  proof the_halves_divide(@range)

  // The half that stays is likely to fill up again.
  var staying = Table.new(@size()), leaving = Table.new(@size() / 2)
  @table.divide(@range.upper_half(), edit leaving, edit staying)
  @table = staying
  sent = leaving.close_block()
  @transfer = Box.of(Transfer { range: @range.upper_half(), node, leaving, sent })
}

// Starts to send the whole partition to a node.
pub fn Partition.start_move(edit self, node: Size) {
  require not @is_sending()

  claim @destination() == Place { id: @range.id, node }
  claim @range == old @range, @name_count() == (old self).name_count()
  claim if (old self).is_sound() { @carries_on(old self) and @has_names_of(old self) }

  var leaving = replace(edit @table, Table.new())
  sent = leaving.close_block()
  @transfer = Box.of(Transfer { range: @range, node, leaving, sent })
}

// Returns the blocks that a transfer is waiting to have confirmed, and where they go.
pub fn Partition.shipment(self) -> (Place, Shipment)? {
  claim (result is not none) == @is_sending()
  claim if result is some((target, shipment)) { @is_shipping(target, shipment) }

  transfer = try @transfer
  blocks = copy transfer.leaving.log.blocks[transfer.confirmed..transfer.sent]
  (try @destination(), Shipment { range: transfer.range, start: transfer.confirmed, blocks })
}

// Takes a receipt for the first `end` blocks. It may be a repeat, or be from an earlier round or an
// earlier transfer. After `:moved`, the caller drops the partition.
pub fn Partition.confirm(edit self, target: Place, end: Size) -> Progress {
  claim @range == if result == :split { (old @range).lower_half() } else { old @range }
  claim (result != :unchanged) == (old self).is_confirmed_by(target, end), @source == old @source
  claim @destination() == if result == :split { none } else { (old self).destination() }
  claim if result is :unchanged | :moved { identical(self, old self) }
  claim if result == :moved { @is_moving() and @leaving().size <= @sent() }
  claim if result == :needs_second_round and (old self).is_sound() {
    @is_second_round_of(old self) and @has_names_of(old self)
  }

  claim if result == :split and (old self).is_sound() { @is_what_remains_of(old self) }

  if @destination() != target { return :unchanged }
  edit transfer = @transfer else return :unchanged
  if end != transfer.sent { return :unchanged }
  if transfer.leaving.block_count() > transfer.sent {
    transfer.confirmed = transfer.sent
    transfer.sent = transfer.leaving.close_block()
    transfer.is_frozen = true
    return :needs_second_round
  }

  if @is_moving() { return :moved }
  @transfer = none
  @range = @range.lower_half()
  :split
}

// Stores a shipment in a copy that nobody has used yet, unless it's a repeat.
pub fn Partition.receive(edit self, take shipment: Shipment) {
  claim identical(@kept(), shipment.added_to((old self).kept()))
  claim @range == old @range, @source == old @source, @destination() == (old self).destination()

  if shipment.start != @table.block_count() { return }
  @table.replay(take shipment.blocks)
}

// Returns how many blocks have arrived.
pub fn Partition.receipt(self) -> Size { @table.block_count() }

// Makes a copy the partition itself, once its source has given the names up.
pub fn Partition.open(edit self) {
  claim if (old self).is_sound() { @carries_on(old self) and @has_names_of(old self) }
  claim @is_open(), @destination() == (old self).destination(), @range == old @range

  // It arrived with the records of any names that were removed on the way. Each round also
  // leaves a block part full, and those would add up over a partition's moves.
  if @source?.id == @range.id { @table.rewrite() } else { @table.reclaim_space() }
  @source = none
}
