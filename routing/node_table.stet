// A node number for each partition, in as few bits as the highest needs. They all start at 0, which
// takes no memory.
import bitset { BitSet }
import ./hash_range { PartitionId }

// There's a bitmap for each binary digit, the lowest first. Partition 0's number is kept apart, so
// that a small folder needs no bitmaps wherever it moves.
pub type NodeTable { first: Size, digits: List<BitSet> }

pub fn NodeTable.new() -> NodeTable {
  claim every id: PartitionId { result.number_of(id) == 0 }

  NodeTable { first: 0, digits: [] }
}

pub fn NodeTable.is_empty(self) -> Bool {
  claim every id: PartitionId { not result or @number_of(id) == 0 }

  @first == 0 and @digits.is_empty()
}

pub fn NodeTable.get(self, id: PartitionId) -> Size {
  claim result == @number_of(id)

  if id == 0 { return @first }
  var node: Size = 0
  for _at, digit in reverse @digits {
    invariant node == number_from(@digits, _at, id)

    node = 2 * node + Int(digit.has(id))
  }

  node
}

// Sets a partition's number, unless it has a higher one.
pub fn NodeTable.raise(edit self, id: PartitionId, node: Size) {
  claim every other: PartitionId {
    @number_of(other) == max((old self).number_of(other), if other == id { node } else { 0 })
  }

  if node <= @get(id) { return }
  if id == 0 { @first = node } else { write(edit @digits, 0, id, node) }
}

pub fn NodeTable.size_in_bytes(self) -> Int { @digits.sum(digit => digit.key().size * 8) }

// Makes a partition's digits from `at` on spell this number.
fn write(edit digits: List<BitSet>, at: Size, id: PartitionId, number: Size) {
  require at <= digits.size
  decreases (number, digits.size - at)

  claim at <= digits.size, every lower in 0..at { identical(digits[lower], (old digits)[lower]) }
  claim every other: PartitionId {
    number_from(digits, at, other)
      == if other == id { number } else { number_from(old digits, at, other) }
  }

  if at == digits.size {
    if number == 0 { return }
    digits.push(BitSet.new())
  }

  // allow(deep-input): a node number has at most 57 digits.
  write(edit digits, at + 1, id, number / 2)
  spec written = digits
  if number % 2 == 1 { digits[at].add(id) } else { digits[at].remove(id) }
  prove every other: PartitionId {
    number_from(digits, at + 1, other) == number_from(written, at + 1, other)
  } by {
    lower_digits_are_ignored(written, digits, at + 1, other)
  }
}

pub spec fn NodeTable.number_of(self, id: PartitionId) -> Int {
  opaque

  claim result >= 0

  if id == 0 { @first } else { number_from(@digits, 0, id) }
}

spec fn number_from(digits: [BitSet], at: Int, id: PartitionId) -> Int {
  decreases digits.size - at
  claim result >= 0

  if not 0 <= at < digits.size { return 0 }
  2 * number_from(digits, at + 1, id) + Int(digits[at].has(id))
}

proof fn lower_digits_are_ignored(was: [BitSet], now: [BitSet], at: Int, id: PartitionId) {
  require was.size == now.size, 0 <= at <= now.size
  require every upper in at..now.size { identical(now[upper], was[upper]) }
  decreases now.size - at

  claim number_from(now, at, id) == number_from(was, at, id)

  if at < now.size { lower_digits_are_ignored(was, now, at + 1, id) }
}
