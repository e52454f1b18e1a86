// The words that claims about a partition and its split use.
part of partition

pub spec fn Partition.kept(self) -> [Block] { @table.log.blocks }

pub spec fn Partition.leaving(self) -> [Block] {
  if @split is some(split) { split.leaving.log.blocks } else { [] }
}

pub spec fn Partition.sent(self) -> Int { @split?.sent else 0 }
pub spec fn Partition.confirmed(self) -> Int { @split?.confirmed else 0 }
pub spec fn Partition.is_in_second_round(self) -> Bool { @split?.is_frozen else false }
pub spec fn Partition.name_count(self) -> Int { @table.size() + (@split?.leaving.size() else 0) }

pub spec fn Partition.is_due(self, layout: Layout) -> Bool {
  not @is_splitting() and @name_count() > layout.size_limit and @range.depth < layout.max_depth
}

// A name's value, going by the records in either of the partition's tables.
pub spec fn Partition.value_of(self, name: Name) -> u64? {
  opaque

  if @is_splitting() {
    value_in(@kept(), name) else value_in(@leaving(), name)
  } else {
    value_in(@kept(), name)
  }
}

// These blocks have no name twice, and none from outside the range.
pub spec fn fits(blocks: [Block], range: HashRange) -> Bool {
  opaque

  has_no_name_twice(blocks)
    and every name: Name { value_in(blocks, name) is none or range.covers(name.hash) }
}

// This is true of every partition but a copy that's still arriving.
pub spec fn Partition.is_sound(self) -> Bool {
  split = @split else return fits(@kept(), @range)
  @range.depth < deepest
    and fits(@kept(), @range.lower_half())
    and fits(@leaving(), @range.upper_half())
    and split.confirmed <= split.sent <= split.leaving.log.closed_count()
    and (not split.is_frozen or split.sent == @leaving().size)
}

pub spec fn Partition.is_splitting_to(self, child: PartitionId) -> Bool {
  @is_splitting() and @range.depth < deepest and @range.upper_half().id == child
}

// Whether this is the shipment of the round that's under way.
pub spec fn Partition.is_waiting_on(self, shipment: Shipment) -> Bool {
  @is_splitting_to(shipment.to)
    and shipment.start == @confirmed()
    and shipment.end() == @sent()
    and is_copy(shipment.blocks, @leaving(), shipment.start)
}

pub spec fn Partition.is_confirmed_by(self, receipt: Receipt) -> Bool {
  @is_splitting_to(receipt.from) and receipt.end == @sent()
}

pub spec fn Shipment.end(self) -> Int { @start + @blocks.size }

pub spec fn Shipment.added_to(self, blocks: [Block]) -> [Block] {
  if @start == blocks.size { blocks + @blocks } else { blocks }
}

// Whether these are the original's blocks, from `start` on.
pub spec fn is_copy(blocks: [Block], original: [Block], start: Size) -> Bool {
  start + blocks.size <= original.size and identical(blocks, original[start..start + blocks.size])
}

pub spec fn Partition.has_names_of(self, was: Partition) -> Bool {
  every name: Name { @value_of(name) == was.value_of(name) }
}

spec fn Partition.keeps_what_was_sent(self, was: Partition) -> Bool {
  was.sent() <= min(was.leaving().size, @leaving().size)
    and identical(@leaving()[..was.sent()], was.leaving()[..was.sent()])
}

// The next three are the ways that an open partition can change. Here a split may have begun, but
// none has got further.
pub spec fn Partition.carries_on(self, was: Partition) -> Bool {
  @is_sound()
    and @range == was.range
    and @confirmed() == was.confirmed()
    and @is_in_second_round() == was.is_in_second_round()
    and (not was.is_splitting()
      or (@is_splitting() and @sent() == was.sent() and @keeps_what_was_sent(was)))
}

pub spec fn Partition.is_second_round_of(self, was: Partition) -> Bool {
  @is_sound()
    and @range == was.range
    and @is_in_second_round()
    and not was.is_in_second_round()
    and @confirmed() == was.sent()
    and @keeps_what_was_sent(was)
}

// The split had nothing left to send, and this is its lower half, which may be splitting again.
pub spec fn Partition.is_what_remains_of(self, was: Partition) -> Bool {
  @is_sound()
    and was.sent() == was.leaving().size
    and was.range.depth < deepest
    and @range == was.range.lower_half()
    and @confirmed() == 0
    and every name: Name {
      @value_of(name) == if @range.covers(name.hash) { was.value_of(name) } else { none }
    }
}

// A copy of all the blocks that are leaving has just the names of the upper half.
pub proof fn a_full_copy_has_the_upper_half(parent: Partition, child: Partition) {
  require parent.is_sound(), parent.is_splitting(), not child.is_splitting()
  require child.range == parent.range.upper_half(), identical(child.kept(), parent.leaving())

  claim child.is_sound()
  claim every name: Name {
    child.value_of(name) == if child.range.covers(name.hash) { parent.value_of(name) } else { none }
  }
}

pub proof fn names_stay_in_range(holder: Partition, name: Name) {
  claim if holder.is_sound() and holder.value_of(name) is not none {
    holder.range.covers(name.hash)
  }

  the_halves_divide(holder.range)
}

pub proof fn the_halves_divide(range: HashRange) {
  claim every hash: u64 {
    if range.depth < deepest {
      Int(range.covers(hash))
        == Int(range.lower_half().covers(hash)) + Int(range.upper_half().covers(hash))
    }
  }
}
