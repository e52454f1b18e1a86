// A node number for each partition, in as few bits as the highest needs. They all start at 0, which
// takes no memory.
import bitset { BitSet }
import ./hash_range { PartitionId }

const no_ids = BitSet.new()

// There's a bitmap for each binary digit, the lowest first. Partition 0's number is kept apart, so
// that a small folder needs no bitmaps wherever it moves.
pub type NodeTable { first: Size, digits: List<BitSet> }

pub fn NodeTable.new() -> NodeTable {
  claim every id: PartitionId { result.number_of(id) == 0 }

  NodeTable { first: 0, digits: [] }
}

pub fn NodeTable.get(self, id: PartitionId) -> Size {
  claim result == @number_of(id)

  if id == 0 { return @first }
  var node: Size = 0
  for digit in reverse @digits { node = 2 * node + Int(digit.has(id)) }

  node
}

// Sets a partition's number, unless it has a higher one.
pub fn NodeTable.raise(edit self, id: PartitionId, node: Size) {
  claim every other: PartitionId {
    @number_of(other) == max((old self).number_of(other), if other == id { node } else { 0 })
  }

  if node <= @get(id) { return }
  if id == 0 { @first = node } else { write(edit @digits, 0, id, node) }
}

// Raises each partition's number to the other table's. Every redirect does this, so it works on
// whole bitmaps, and never on one partition at a time.
pub fn NodeTable.raise_all(edit self, other: NodeTable) {
  claim every id: PartitionId {
    @number_of(id) == max((old self).number_of(id), other.number_of(id))
  }

  @first = max(@first, other.first)
  if other.digits.is_empty() { return }
  if @digits.is_empty() {
    @digits = other.digits
    return
  }

  kept = higher_ids(@digits, other.digits)
  @digits.grow_to(other.digits.size, no_ids)
  for at in 0..@digits.size {
    copy_except(edit @digits[at], digit_at(other.digits, at), kept)
  }

  prove every id: PartitionId {
    number_from(@digits, 0, id)
      == max(number_from(old @digits, 0, id), number_from(other.digits, 0, id))
  } by {
    same_digits_spell_the_same(
      @digits,
      if kept.has(id) { old @digits } else { other.digits },
      0,
      id,
    )
  }
}

pub fn NodeTable.size_in_bytes(self) -> Int { @digits.sum(digit => digit.key().size * 8) }

// Returns the partitions whose number is higher in `ours`. The last digit that differs decides.
fn higher_ids(ours: [BitSet], theirs: [BitSet]) -> BitSet {
  claim every id: PartitionId {
    result.has(id) == (number_from(ours, 0, id) > number_from(theirs, 0, id))
  }

  var higher = BitSet.new()
  for at in 0..max(ours.size, theirs.size) {
    // The digits so far break a tie among the rest.
    invariant every id: PartitionId {
      (number_from(ours, 0, id) > number_from(theirs, 0, id))
        == (number_from(ours, at, id) + Int(higher.has(id)) > number_from(theirs, at, id))
    }

    var differing = copy digit_at(ours, at)
    differing.toggle_all(digit_at(theirs, at))
    higher.add_all(differing)
    differing.retain_all(digit_at(theirs, at))
    higher.remove_all(differing)
  }

  higher
}

// Makes a bitmap the same as `source`, except for the partitions in `kept`.
fn copy_except(edit bitmap: BitSet, source: BitSet, kept: BitSet) {
  claim every id: Int {
    bitmap.has(id) == if kept.has(id) { (old bitmap).has(id) } else { source.has(id) }
  }

  bitmap.toggle_all(source)
  bitmap.retain_all(kept)
  bitmap.toggle_all(source)
}

// The digits past the last are leading zeros.
fn digit_at(digits: [BitSet], at: Int) -> read BitSet { digits.get(at) else no_ids }

// Makes a partition's digits from `at` on spell this number.
fn write(edit digits: List<BitSet>, at: Size, id: PartitionId, number: Size) {
  require at <= digits.size
  decreases (number, digits.size - at)

  claim at <= digits.size, every lower in 0..at { identical(digits[lower], (old digits)[lower]) }
  claim every other: PartitionId {
    number_from(digits, at, other)
      == if other == id { number } else { number_from(old digits, at, other) }
  }

  if at == digits.size {
    if number == 0 { return }
    digits.push(BitSet.new())
  }

  // allow(deep-input): a node number has at most 57 digits.
  write(edit digits, at + 1, id, number / 2)
  if number % 2 == 1 { digits[at].add(id) } else { digits[at].remove(id) }
}

pub spec fn NodeTable.number_of(self, id: PartitionId) -> Int {
  opaque

  claim result >= 0

  if id == 0 { @first } else { number_from(@digits, 0, id) }
}

spec fn number_from(digits: [BitSet], at: Int, id: PartitionId) -> Int {
  decreases digits.size - at
  claim result >= 0

  if not 0 <= at < digits.size { return 0 }
  2 * number_from(digits, at + 1, id) + Int(digits[at].has(id))
}

proof fn same_digits_spell_the_same(ours: [BitSet], theirs: [BitSet], at: Size, id: PartitionId) {
  require theirs.size <= ours.size <= Size.max_items()
  require every place in at..ours.size { ours[place].has(id) == digit_at(theirs, place).has(id) }
  decreases ours.size - at

  claim number_from(ours, at, id) == number_from(theirs, at, id)

  if at < ours.size { same_digits_spell_the_same(ours, theirs, at + 1, id) }
}
