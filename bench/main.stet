// Times one folder of millions of names, then many small folders, and adding nodes to each. It
// fails on a wrong answer.
//
//     bench [NAMES [SIZE_LIMIT]]
import splitdir { Cluster }

const node_count = 8
const added_nodes = 4
const small_folder_size = 10
const batch_size = 256

// Multiplying by a prime that's larger than the count visits every number once, out of order.
const scatter = 2_654_435_761

type Count = Int where 1 <= it < scatter

type Names { buffer: List<u8> = [] }

data WrongAnswer { phase: Text }
data BadArgument { argument: Text }

fn main() {
  count = argument(0) else 5_000_000
  size_limit = argument(1) else 8000
  time_large_folder(count, size_limit)
  time_batches(count, size_limit)
  time_renames(count, size_limit)
  time_small_folders(count)
}

fn argument(position: Size) -> Count? {
  text = (try Env.args().get(position)).utf8_lossy()
  number = text.to_int() else fail BadArgument { argument: text }
  Count.of(number) else fail BadArgument { argument: text }
}

fn time_large_folder(count: Count, size_limit: Count) {
  var cluster = Cluster.new(Random.bytes(16), node_count, size_limit)
  var writer = cluster.open(1), reader = cluster.open(1), names = Names {}

  timed("create", count, () => {
    for n in 0..count { cluster.create(edit writer, names.get(n), u64(n)) }
    cluster.settle()
    cluster.partitions(1).all(partition => partition.names <= size_limit or partition.depth == 24)
  })

  timed("look up", count, () => {
    for i in 0..count {
      n = i * scatter % count
      if cluster.lookup(edit reader, names.get(n)) != u64(n) { return false }
    }

    true
  })

  timed("miss", count, () => {
    for n in count..2 * count {
      if cluster.lookup(edit reader, names.get(n)) is not none { return false }
    }

    true
  })

  timed("list", count, () => {
    var total = 0, cursor: u64? = 0
    while cursor is some(at) {
      page = cluster.list(edit reader, at)
      total += page.entries.sum(entry => Int(entry.value) + 1)
      cursor = page.next
    }

    total == count * (count + 1) / 2
  })

  timed("remove", count, () => {
    for i in 0..count {
      n = i * scatter % count
      if cluster.remove(edit reader, names.get(n)) != u64(n) { return false }
    }

    cluster.partitions(1).all(partition => partition.names == 0)
  })

  Console.print("{cluster.partitions(1).size} partitions, in a map of {reader.map_size()} bytes")
  Console.print(
    "{writer.redirects} redirects for the writer, and {reader.redirects} for the reader"
  )
}

fn time_batches(count: Count, size_limit: Count) {
  var cluster = Cluster.new(Random.bytes(16), node_count, size_limit)
  var writer = cluster.open(1), reader = cluster.open(1), batch = List.filled(batch_size, Names {})

  timed("create_all", count, () => {
    for start in 0..count by batch_size {
      size = min(batch_size, count - start)
      for i in 0..size { _ = batch[i].get(start + i) }
      entries = List.filled_by(size, i => (batch[i].buffer[..], u64(start + i)))
      if cluster.create_all(edit writer, entries).any(refusal => refusal is not none) {
        return false
      }
    }

    true
  })

  timed("lookup_all", count, () => {
    for start in 0..count by batch_size {
      numbers = List.filled_by(min(batch_size, count - start), i => (start + i) * scatter % count)
      for i, n in numbers { _ = batch[i].get(n) }
      values = cluster.lookup_all(edit reader, batch[..numbers.size].map(name => name.buffer[..]))
      if values != numbers.map(n => some(u64(n))) { return false }
    }

    true
  })

  time_addition("add nodes", edit cluster, count)
}

fn time_renames(count: Count, size_limit: Count) {
  var cluster = Cluster.new(Random.bytes(16), node_count, size_limit)
  var client = cluster.open(1), old_names = Names {}, new_names = Names {}
  for n in 0..count { cluster.create(edit client, old_names.get(n), u64(n)) }
  cluster.settle()

  timed("rename", count, () => {
    for i in 0..count {
      n = i * scatter % count
      value = cluster.rename(edit client, old_names.get(n), new_names.get(count + n))
      if value != u64(n) { return false }
    }

    cluster.node_loads().sum(load => load.names) == count
  })
}

fn time_small_folders(count: Count) {
  var cluster = Cluster.new(Random.bytes(16), node_count), names = Names {}
  folders = count.ceil_div(small_folder_size)
  timed("create in small folders", folders * small_folder_size, () => {
    for folder in 0..folders {
      var client = cluster.open(u64(folder))
      for n in 0..small_folder_size { cluster.create(edit client, names.get(n), u64(n)) }
    }

    cluster.message_count() == 0
  })

  time_addition("add nodes to small folders", edit cluster, folders * small_folder_size)
}

// The time is for each name in the cluster, of which about a third move.
fn time_addition(phase: Str, edit cluster: Cluster, count: Int) {
  timed(phase, count, () => {
    cluster.add_nodes(added_nodes)
    cluster.settle()
    cluster.node_loads().sum(load => load.names) == count
  })
}

// Runs a phase, which returns true if its answers were right.
fn timed<E>(phase: Str, count: Int, run: fn() -> Bool fails E) {
  start = Clock.monotonic()
  if not run() { fail WrongAnswer { phase } }
  nanoseconds = (Clock.monotonic() - start).micros() * 1000
  Console.print("{phase}: {nanoseconds / count} ns a name")
}

// Returns a name of about 26 bytes. Reusing a buffer keeps allocation out of the times.
fn Names.get(edit self, number: Int) -> edit [u8] {
  @buffer.clear()
  @buffer.extend("screenshot-2027-")
  @buffer.extend_number(number, 16)
  @buffer.extend(".png")
  @buffer[..]
}
