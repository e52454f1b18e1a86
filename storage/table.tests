// There are few names, so that steps often share one. Their sizes run from nothing to a whole
// block, and pairs of them have the same hash.
type Pick = Int where 0 <= it < 8
type Step = insert(Pick, u64) | remove(Pick) | reclaim_space

const name_sizes = [0, 1, 30, 31, 2030, 2031, max_name_size - 1, max_name_size]

fn name_of(pick: Pick) -> List<u8> { List.filled(name_sizes[pick], u8(pick)) }
fn hash_of(pick: Pick) -> u64 { u64(pick / 2) << 61 }

fn Table.contents(self) -> List<(List<u8>, u64)> {
  @records_from(0).map(record => (copy record.name, record.value)).sorted()
}

test "a table agrees with a Map" (steps: List<Step>) {
  var table = Table.new(), model = Map<Pick, u64>()
  for step in steps {
    match step {
      :insert(pick, value) => {
        name = name_of(pick)
        expect table.insert(Record { hash: hash_of(pick), name, value }) == model.get(pick)
        if not model.has(pick) { model[pick] = value }
      }
      :remove(pick) => expect table.remove(hash_of(pick), name_of(pick)) == model.swap_remove(pick)
      :reclaim_space => table.reclaim_space()
    }

    for pick in 0..8 {
      expect table.get(hash_of(pick), name_of(pick)) == model.get(pick)
    }

    expect table.size() == model.size
      and table.log.blocks.all(each_block => each_block.size() <= block_size)
  }

  expect table.contents() == model.map((pick, value) => (name_of(pick), value)).sorted()
}

test "a record that exactly fills a block stays in it" {
  var table = Table.new()
  _ = table.insert(Record { hash: 1, name: List.filled(2030, u8('a')), value: 1 })
  _ = table.insert(Record { hash: 2, name: List.filled(2030, u8('b')), value: 2 })
  expect table.block_count() == 1
  _ = table.insert(Record { hash: 3, name: "", value: 3 })
  expect table.block_count() == 2
}

test "a steady turnover of names needs no more blocks" {
  var table = Table.new()
  _ = table.insert(Record { hash: 0, name: "pinned.pdf", value: 7 })
  for n in 1..2000 {
    _ = table.insert(Record { hash: u64(n), name: "draft-{n}.png", value: 0 })
    _ = table.remove(u64(n), "draft-{n}.png")
    table.reclaim_space()
    expect table.block_count() == 1
  }

  expect table.get(0, "pinned.pdf") == 7
}

test "nor does a turnover of names that leave each block half empty" {
  var table = Table.new()
  _ = table.insert(Record { hash: 1, name: List.filled(2031, u8('a')), value: 1 })
  for _ in 0..20 {
    _ = table.insert(Record { hash: 2, name: List.filled(2031, u8('b')), value: 2 })
    _ = table.remove(2, List.filled(2031, u8('b')))
    table.reclaim_space()
    expect table.block_count() <= 2
  }
}
