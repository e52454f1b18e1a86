# splitdir
A directory that spreads itself over simulated storage nodes as it grows, with no coordinator. It maps names (bytes) to 64-bit values, such as a channel's attachments to their file ids. The design follows GIGA+ (Patil and Gibson, 2011). Everything is in memory.

A directory starts as one partition on one node. A partition that passes the size limit moves half of its hash range to another node, and keeps answering while it does. Each client has a bitmap of the splits that it knows of. When it guesses wrong, the node sends back its own bitmap, and the client tries again.

## Using it
Add the package with `stet add PATH_TO_THIS_FOLDER chat/splitdir`.

```stet
import chat/splitdir { Cluster }

fn main() {
  // The key is secret, so that users can't aim their names at one partition.
  var cluster = Cluster.new(Random.bytes(16), nodes: 8)
  channel_id: u64 = 42
  var uploader = cluster.open(channel_id), reader = cluster.open(channel_id)

  for n in 0..100_000 { cluster.create(edit uploader, "shot-{n}.png", u64(n)) }

  // The reader has heard of no splits, so redirects lead it to the name.
  if cluster.lookup(edit reader, "shot-7.png") is some(file) { Console.print("file {file}") }

  var count = 0, cursor: u64? = 0
  while cursor is some(at) {
    page = cluster.list(edit reader, at)
    count += page.entries.size
    cursor = page.next
  }

  Console.print("{count} names in {cluster.partitions(channel_id).size} partitions")
}
```
It prints `file 7`, and then `100000 names in 16 partitions`.

| Call | What it does |
|-|-|
| `Cluster.new(key, nodes, size_limit = 8000, max_depth = 24)` | Makes the nodes. The limit is in names. A partition that has been halved `max_depth` times grows instead of splitting, which keeps a bitmap to 2^`max_depth` bits. |
| `open(directory)` | Returns a client with an empty map. It also works with a copy of the cluster, or another with the same key and settings. |
| `create(edit client, name, value)` | Adds a name of up to 4,078 bytes, which is what fits in a block. It fails with `:exists(value)` or `:name_too_long`. |
| `lookup(edit client, name)`, `remove(edit client, name)` | Return the name's value, or none. |
| `create_all`, `lookup_all` | The same for many names, and faster in a large folder. |
| `list(edit client, cursor)` | Returns one partition's names and the next cursor. A name that's there throughout is listed exactly once, whatever splits meanwhile. |
| `settle()` | Lets every split that's due start and finish, so that no partition short of `max_depth` is left over the limit. Splits also advance a step with each request. |
| `partitions(directory)` | Says where the names are. A client has `redirects`, `known_splits()` and `map_size()`. |
| `pause_network()`, `resume_network()` | Hold and release the messages between nodes. |
| `message_count()`, `deliver(i)`, `duplicate(i)`, `lose(i)`, `time_out()` | Step through a split by hand, with faults. |

A split copies the moving names while they can still be changed, and then sends those changes in a second round. During that round, creating or removing a name in the moving half waits, or fails with `:busy` if the network is paused. Lookups and listings never wait.

To watch a folder spread and a sleeping client catch up, build the demo with `stet build demo/main.stet -o tmp/demo`, and run `tmp/demo`.

## Speed
These are from bench/main.stet, with 5 million names in one folder on 8 nodes, on one core of an AMD EPYC. Single calls mostly wait for memory. The folder ends up with 1,024 partitions, a full map takes 128 bytes, and a new client is redirected about 7 times in all.

| Call | Time for each name |
|-|-|
| `create`, splits included | 370 ns, or 250 ns by `create_all` |
| `lookup` | 570 ns, or 120 ns by `lookup_all` |
| `remove` | 650 ns |
| `list` | 18 ns |

The large folder takes about 70 bytes for each 26-byte name, and a folder of ten names about 1 KB.

## What's proved
- Halving a range leaves each of its hashes in exactly one half, and no two splits make the same partition id.
- Unless there's only one node, the node that's worked out for a new partition isn't its parent's.
- A map sends a hash to the last partition that it knows the hash to have moved to. Adding to a map or merging two forgets nothing and invents nothing.
- If a node has the partition that a client guessed and still redirects, its map has a split that the client's lacked, and that moves the client's guess for that name further on (proved.stet). That the node does have that partition is only tested.
- The function that starts a split does so exactly when the partition is over the limit, isn't splitting already and is short of `max_depth`. That nothing else starts one, and that it's called when it should be, are only tested.

## What's only tested
- That every name is in exactly one partition at every step of a split, and that any client finds it. tests/model.tests compares a cluster with a Map after each step, while messages are delayed, reordered, repeated and lost. Another test has three clients race for the same names.
- The blocks and their index, against plain models, and listings during splits.
- That load spreads evenly. test/millions.stet runs three million names.

A key that isn't 16 bytes, a message position that's out of range, and a client from a cluster with another key or other settings are checked at run time, and panic.

## Where things are
splitdir.stet has the public calls and the simulated network. protocol/ has a node and its messages, storage/ has a partition and its blocks, and routing/ has hash ranges, the bitmap and placement.
