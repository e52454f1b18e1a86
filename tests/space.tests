// Checks that the room a directory takes depends on the names that it has, and not on how it came
// to have them.
import splitdir { Cluster }
import ../test/support/shots { create_shots, key, shot }

// With its header, each name takes an eighth of a block.
const name_size = 494
const names_per_block = 8

// A block may be left part full by each of a split's two rounds, and by the latest name.
const spare_blocks = 3

type Nodes = Int where 1 <= it <= 4
type Limit = Int where 1 <= it <= 100

// The first three act on all the names below their number, and a rename takes each to the one
// before it. A message's number picks one of those in flight.
type Step = create(u8) | remove(u8) | rename(u8) | deliver(u8) | lose(u8) | add_node | settle

fn name_of(n: u8) -> Text { "{n}".pad_end(name_size) }

test "a settled partition has at most about twice the blocks that its names need" (
  nodes: Nodes,
  size_limit: Limit,
  steps: List<Step>,
) {
  var cluster = Cluster.new(key, nodes, size_limit, max_depth: 6)
  var client = cluster.open(1)
  cluster.pause_network()
  for step in steps + [:settle] {
    count = cluster.message_count()
    match step {
      :create(end) => for n in 0..end {
        cluster.create(edit client, name_of(n), 0) catch _ {}
      }
      :remove(end) => for n in 0..end {
        _ = cluster.remove(edit client, name_of(n)) catch :busy {}
      }
      :rename(end) => for n in 0..end {
        _ = cluster.rename(edit client, name_of(n), name_of(n -% 1)) catch :busy | :exists(_) {}
      }
      :deliver(pick) => if count > 0 { cluster.deliver(Int(pick) % count) }
      :lose(pick) => if count > 0 { cluster.lose(Int(pick) % count) }
      :add_node => cluster.add_nodes(1)
      :settle => {
        cluster.settle()
        for partition in cluster.partitions(1) {
          expect partition.blocks <= 2 * partition.names / names_per_block + spare_blocks
        }
      }
    }
  }
}

test "names that are removed while they move leave no blocks on their new node" {
  var cluster = Cluster.new(key, nodes: each(1, 4), size_limit: 100)
  var client = cluster.open(1)
  cluster.pause_network()
  create_shots(edit cluster, edit client, 0, 5000)
  for n in 0..5000 { expect cluster.remove(edit client, shot(n)) == u64(n) }
  cluster.settle()

  moved = cluster.partitions(1)[1]
  expect moved.names == 0 and moved.blocks == 0
}
