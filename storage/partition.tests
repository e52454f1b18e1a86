import ../routing/hash_range { first_range }

const small = Layout { key: [0; 16], node_count: 2, size_limit: 4, max_depth: 2 }

// A number stands for a name, its hash and its value. So odd ones leave in the first split.
fn Partition.insert_number(edit self, n: u64) {
  expect @insert(Record { hash: n, name: "{n}", value: n }) is none
}

fn Partition.numbers(self) -> List<u64> {
  numbers = @records_from(0).map(record => record.value)
  expect numbers.all(n => @get(n, "{n}") == n) and numbers.size == @size()
  numbers.sorted()
}

fn partition_of(numbers: [u64], depth: Int = 0) -> Partition {
  var partition = Partition.new(HashRange { id: 0, depth })
  for n in numbers { partition.insert_number(n) }
  partition
}

// Where the first split's upper half goes.
const new_place = Place { id: 1, node: 1 }

fn ship(edit parent: Partition, edit child: Partition) -> Progress {
  (target, shipment) = parent.shipment() else panic("it's sending")
  child.receive(shipment)
  parent.confirm(target, child.receipt())
}

// Starts a split if one is due, as a node does, and returns true if it did.
fn Partition.split_if_too_large(edit self, layout: Layout) -> Bool {
  if not @is_due_to_split(layout) { return false }
  @start_split(new_place.node)
  true
}

test "a partition splits only when it's over the limit" {
  var partition = partition_of([1, 2, 3, 4])
  expect not partition.split_if_too_large(small)
  partition.insert_number(5)
  expect partition.split_if_too_large(small)
  expect not partition.split_if_too_large(small)
}

test "a partition at the greatest depth just grows" {
  var partition = partition_of([0, 4, 8, 12, 16], depth: 2)
  expect not partition.split_if_too_large(small)
}

test "a quiet split takes one round, and the parent has every name until it ends" {
  var parent = partition_of([1, 2, 3, 4, 5]), child = Partition.new(first_range(1))
  expect parent.split_if_too_large(small) and parent.numbers() == [1, 2, 3, 4, 5]
  expect ship(edit parent, edit child) == :split
  expect parent.numbers() == [2, 4] and child.numbers() == [1, 3, 5]
}

test "changes during the first round are sent in a second, which freezes only the upper half" {
  var parent = partition_of([1, 2, 3, 4, 5]), child = Partition.new(first_range(1))
  expect parent.split_if_too_large(small) and not parent.is_frozen(7)
  parent.insert_number(7)
  expect parent.remove(3, "3") == 3
  expect ship(edit parent, edit child) == :needs_second_round
  expect parent.is_frozen(7) and parent.numbers() == [1, 2, 4, 5, 7]
  parent.insert_number(6)
  expect ship(edit parent, edit child) == :split
  expect parent.numbers() == [2, 4, 6] and child.numbers() == [1, 5, 7]
}

test "a repeat of the first round doesn't end the second or undo it" {
  var parent = partition_of([1, 2, 3, 4, 5]), child = Partition.new(first_range(1))
  expect parent.split_if_too_large(small)
  (_, first) = try parent.shipment()
  expect parent.remove(3, "3") == 3
  expect ship(edit parent, edit child) == :needs_second_round
  expect parent.confirm(new_place, child.receipt()) == :unchanged
  expect ship(edit parent, edit child) == :split
  child.receive(first)
  expect child.numbers() == [1, 5]
}

test "a receipt from an earlier split doesn't end a later one" {
  var parent = partition_of([0, 1, 2, 4, 6, 8]), child = Partition.new(first_range(1))
  expect parent.split_if_too_large(small)
  expect ship(edit parent, edit child) == :split and parent.split_if_too_large(small)
  expect parent.confirm(new_place, child.receipt()) == :unchanged
    and parent.numbers() == [0, 2, 4, 6, 8]
}

test "a half that starts out empty still gets its later names" {
  var parent = partition_of([0, 2, 4, 6, 8]), child = Partition.new(first_range(1))
  expect parent.split_if_too_large(small)
  parent.insert_number(1)
  expect ship(edit parent, edit child) == :needs_second_round
  expect ship(edit parent, edit child) == :split and child.numbers() == [1]
}

test "a split of many blocks keeps removals from any of them" {
  var parent = partition_of(List.filled_by(2000, n => u64(n)))
  var child = Partition.new(first_range(1))
  expect parent.split_if_too_large(small)
  for n in 0..1900 { expect parent.remove(u64(n), "{n}") == u64(n) }
  expect ship(edit parent, edit child) == :needs_second_round
  expect ship(edit parent, edit child) == :split
  expect parent.numbers() == List.filled_by(50, n => u64(1900 + 2 * n))
  expect child.numbers() == List.filled_by(50, n => u64(1901 + 2 * n))
}

test "a move sends every name, freezes them only in its second round, and keeps the range" {
  var leaving = partition_of([0, 2, 4], depth: 1)
  var arriving = Partition.new(leaving.range, Place { id: 0, node: 0 })
  leaving.start_move(1)
  expect leaving.is_moving() and not leaving.is_splitting() and not leaving.is_frozen(6)
  leaving.insert_number(6)
  expect leaving.remove(2, "2") == 2
  expect ship(edit leaving, edit arriving) == :needs_second_round
  expect leaving.is_frozen(4) and leaving.is_frozen(6) and leaving.numbers() == [0, 4, 6]
  expect ship(edit leaving, edit arriving) == :moved

  arriving.open()
  expect arriving.numbers() == [0, 4, 6] and arriving.range == leaving.range
  expect arriving.block_count() == 1
}

test "a moving partition doesn't split" {
  var partition = partition_of([1, 2, 3, 4])
  partition.start_move(1)
  partition.insert_number(5)
  expect not partition.is_due_to_split(small)
}
