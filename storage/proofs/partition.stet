// The words that claims about a partition and its transfers use.
part of partition

pub spec fn Partition.kept(self) -> [Block] { @table.log.blocks }

pub spec fn Partition.leaving(self) -> [Block] {
  if @transfer is some(transfer) { transfer.leaving.log.blocks } else { [] }
}

pub spec fn Partition.leaving_range(self) -> HashRange { @transfer?.range else @range }
pub spec fn Partition.sent(self) -> Int { @transfer?.sent else 0 }
pub spec fn Partition.confirmed(self) -> Int { @transfer?.confirmed else 0 }
pub spec fn Partition.is_in_second_round(self) -> Bool { @transfer?.is_frozen else false }
pub spec fn Partition.name_count(self) -> Int { @table.size() + (@transfer?.leaving.size() else 0) }

pub spec fn Partition.is_due(self, layout: Layout) -> Bool {
  not @is_sending() and @name_count() > layout.size_limit and @range.depth < layout.max_depth
}

// A name's value, going by the records in either of the partition's tables.
pub spec fn Partition.value_of(self, name: Name) -> u64? {
  opaque

  if @is_sending() {
    value_in(@kept(), name) else value_in(@leaving(), name)
  } else {
    value_in(@kept(), name)
  }
}

// These blocks have no name twice, and none from outside the range.
pub spec fn fits(blocks: [Block], range: HashRange) -> Bool {
  opaque

  has_no_name_twice(blocks)
    and every name: Name { value_in(blocks, name) is none or range.covers(name.hash) }
}

// This is true of every partition but a copy that's still arriving.
pub spec fn Partition.is_sound(self) -> Bool {
  transfer = @transfer else return fits(@kept(), @range)
  keeps_the_rest = if transfer.range == @range {
    has_no_name_twice(@kept()) and every name: Name { value_in(@kept(), name) is none }
  } else {
    @range.depth < deepest
      and transfer.range == @range.upper_half()
      and fits(@kept(), @range.lower_half())
  }

  keeps_the_rest
    and fits(@leaving(), transfer.range)
    and transfer.confirmed <= transfer.sent <= transfer.leaving.log.closed_count()
    and (not transfer.is_frozen or transfer.sent == @leaving().size)
}

pub spec fn Partition.is_sending_to(self, target: Place) -> Bool { @destination() == target }

// Whether this is the shipment of the round that's under way.
pub spec fn Partition.is_shipping(self, target: Place, shipment: Shipment) -> Bool {
  @is_sending_to(target)
    and shipment.range == @leaving_range()
    and shipment.start == @confirmed()
    and shipment.end() == @sent()
    and is_copy(shipment.blocks, @leaving(), shipment.start)
}

pub spec fn Partition.is_confirmed_by(self, target: Place, end: Size) -> Bool {
  @is_sending_to(target) and end == @sent()
}

pub spec fn Shipment.end(self) -> Int { @start + @blocks.size }

pub spec fn Shipment.added_to(self, blocks: [Block]) -> [Block] {
  if @start == blocks.size { blocks + @blocks } else { blocks }
}

// Whether these are the original's blocks, from `start` on.
pub spec fn is_copy(blocks: [Block], original: [Block], start: Size) -> Bool {
  start + blocks.size <= original.size and identical(blocks, original[start..start + blocks.size])
}

pub spec fn Partition.has_names_of(self, was: Partition) -> Bool {
  every name: Name { @value_of(name) == was.value_of(name) }
}

spec fn Partition.keeps_what_was_sent(self, was: Partition) -> Bool {
  @destination() == was.destination()
    and @leaving_range() == was.leaving_range()
    and was.sent() <= min(was.leaving().size, @leaving().size)
    and identical(@leaving()[..was.sent()], was.leaving()[..was.sent()])
}

// The next three are the ways that an open partition can change. Here a transfer may have begun,
// but none has got further.
pub spec fn Partition.carries_on(self, was: Partition) -> Bool {
  @is_sound()
    and @range == was.range
    and @confirmed() == was.confirmed()
    and @is_in_second_round() == was.is_in_second_round()
    and (not was.is_sending() or (@sent() == was.sent() and @keeps_what_was_sent(was)))
}

pub spec fn Partition.is_second_round_of(self, was: Partition) -> Bool {
  @is_sound()
    and @range == was.range
    and @is_in_second_round()
    and not was.is_in_second_round()
    and @confirmed() == was.sent()
    and @keeps_what_was_sent(was)
}

// The split had nothing left to send, and this is its lower half, which may be sending again.
pub spec fn Partition.is_what_remains_of(self, was: Partition) -> Bool {
  @is_sound()
    and was.sent() == was.leaving().size
    and was.range.depth < deepest
    and was.leaving_range() == was.range.upper_half()
    and @range == was.range.lower_half()
    and @confirmed() == 0
    and every name: Name {
      @value_of(name) == if @range.covers(name.hash) { was.value_of(name) } else { none }
    }
}

// A copy of all the blocks that are leaving has just the names of the range that's leaving.
pub proof fn a_full_copy_has_what_is_leaving(sender: Partition, arrived: Partition) {
  require sender.is_sound(), sender.is_sending(), not arrived.is_sending()
  require arrived.range == sender.leaving_range(), identical(arrived.kept(), sender.leaving())

  claim arrived.is_sound()
  claim every name: Name {
    arrived.value_of(name)
      == if arrived.range.covers(name.hash) { sender.value_of(name) } else { none }
  }
}

pub proof fn names_stay_in_range(holder: Partition, name: Name) {
  claim if holder.is_sound() and holder.value_of(name) is not none {
    holder.range.covers(name.hash)
  }

  the_halves_divide(holder.range)
}
