// A node number for each partition, in as few bits as the highest needs. They all start at 0, which
// takes no memory.
import bitset { BitSet }
import ./hash_range { PartitionId }

// There's a bitmap for each binary digit, the lowest first. Partition 0's number is kept apart, so
// that a small folder needs no bitmaps wherever it moves.
pub type NodeTable { first: Size, digits: List<BitSet> }

pub fn NodeTable.new() -> NodeTable {
  claim every id: PartitionId { result.number_of(id) == 0 }

  NodeTable { first: 0, digits: [] }
}

pub fn NodeTable.is_empty(self) -> Bool {
  claim every id: PartitionId { not result or @number_of(id) == 0 }

  @first == 0 and @digits.is_empty()
}

pub fn NodeTable.get(self, id: PartitionId) -> Size {
  claim result == @number_of(id)

  if id == 0 { return @first }
  var node: Size = 0
  for digit in reverse @digits { node = 2 * node + Int(digit.has(id)) }

  node
}

// Sets a partition's number, unless it has a higher one.
pub fn NodeTable.raise(edit self, id: PartitionId, node: Size) {
  claim every other: PartitionId {
    @number_of(other) == max((old self).number_of(other), if other == id { node } else { 0 })
  }

  if node <= @get(id) { return }
  if id == 0 { @first = node } else { write(edit @digits, 0, id, node) }
}

pub fn NodeTable.size_in_bytes(self) -> Int { @digits.sum(digit => digit.key().size * 8) }

// Makes a partition's digits from `at` on spell this number.
fn write(edit digits: List<BitSet>, at: Size, id: PartitionId, number: Size) {
  require at <= digits.size
  decreases (number, digits.size - at)

  claim at <= digits.size, every lower in 0..at { identical(digits[lower], (old digits)[lower]) }
  claim every other: PartitionId {
    number_from(digits, at, other)
      == if other == id { number } else { number_from(old digits, at, other) }
  }

  if at == digits.size {
    if number == 0 { return }
    digits.push(BitSet.new())
  }

  // allow(deep-input): a node number has at most 57 digits.
  write(edit digits, at + 1, id, number / 2)
  if number % 2 == 1 { digits[at].add(id) } else { digits[at].remove(id) }
}

pub spec fn NodeTable.number_of(self, id: PartitionId) -> Int {
  opaque

  claim result >= 0

  if id == 0 { @first } else { number_from(@digits, 0, id) }
}

spec fn number_from(digits: [BitSet], at: Int, id: PartitionId) -> Int {
  decreases digits.size - at
  claim result >= 0

  if not 0 <= at < digits.size { return 0 }
  2 * number_from(digits, at + 1, id) + Int(digits[at].has(id))
}
