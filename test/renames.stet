// Renames every name of a large folder in built code, by a client that has missed all of its splits
// and moves.
import splitdir { Cluster }

const count = 100_000

data Broken { rule: Text }

fn check(holds: Bool, rule: Str) {
  if not holds { fail Broken { rule } }
}

fn main() {
  var cluster = Cluster.new("0123456789abcdef", nodes: 8)
  var uploader = cluster.open(1), renamer = cluster.open(1)
  for n in 0..count { cluster.create(edit uploader, "shot-{n}.png", u64(n)) }
  cluster.settle()
  cluster.add_nodes(4)
  cluster.settle()

  for n in 0..count {
    value = cluster.rename(edit renamer, "shot-{n}.png", "old-{n}.png")
    check(value == u64(n), "a rename returns the value")
  }

  for n in 0..count {
    check(cluster.lookup(edit uploader, "old-{n}.png") == u64(n), "the new name has the value")
    check(cluster.lookup(edit uploader, "shot-{n}.png") is none, "the old name is gone")
  }

  var listed = 0, cursor: u64? = 0
  while cursor is some(at) {
    page = cluster.list(edit uploader, at)
    listed += page.entries.size
    cursor = page.next
  }

  check(listed == count, "a listing has each attachment once")
  check(cluster.node_loads().sum(load => load.names) == count, "one node answers for each name")
}
