import splitmix

// These hashes share tags and starting slots, and the last ones' searches wrap around the end.
const crowded: [u64; 6] = [0, 1, 1 << 41, 0xe0 << 56, 0xff << 56, u64.max_value()]

type Crowded = Int where 0 <= it < 6
type Step = add(Crowded) | remove(u8)

test "an index agrees with a plain list when hashes collide" (steps: List<Step>) {
  var index = Index.new(0), added = List<u64>(), live = List<Location>()
  for step in steps {
    match step {
      :add(pick) => {
        index.add(crowded[pick], added.size)
        live.push(added.size)
        added.push(crowded[pick])
      }
      :remove(pick) => if not live.is_empty() {
        location = live.remove(Int(pick) % live.size)
        index.remove(added[location], location)
      }
    }

    expect index.size == live.size
    for location, hash in added { expect index.has(hash, location) == live.has(location) }
  }
}

test "it keeps its entries as it grows and as others are removed" {
  var index = Index.new(0)
  for n in 0..5000 { index.add(splitmix.mix(u64(n)), n) }
  for n in 0..5000 by 2 { index.remove(splitmix.mix(u64(n)), n) }
  for n in 0..5000 { expect index.has(splitmix.mix(u64(n)), n) == (n % 2 == 1) }
}

test "the last location doesn't spill into the tag" {
  var index = Index.new(1)
  index.add(0, (1 << 40) - 1)
  expect index.find(0, _ => true) == (1 << 40) - 1
}
