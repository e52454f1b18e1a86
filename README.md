# splitdir
splitdir is a Stet package for directories that can outgrow one storage node. Think of a chat service that keeps a directory of attachments for each channel. Most of those hold a few names, and belong on one node. A few receive millions, and would swamp it. splitdir leaves a small directory on one node and spreads a large one over many as it grows, with no coordinator for every request to pass through.

A *directory* maps *names* to 64-bit *values*, such as each attachment's file name to its file id. A name is any bytes, even none, and names are compared exactly. You pick a directory by a number, such as the channel's id. Every directory exists already and starts out empty, so there's no call to make or delete one.

The nodes and the network between them are simulated. Everything is in your program's memory, and nothing is saved.

## Using it
Make a program, and add the package to it. `PATH_TO_SPLITDIR` is where this README is.

```sh
stet new app tool empty
cd app
stet add PATH_TO_SPLITDIR chat/splitdir
```

Put this in src/main.stet. It uploads 100,000 names to one channel, reads them through a second client, and then adds nodes.

```stet
import chat/splitdir { Cluster }

fn main() {
  // The key is secret, so that users can't aim their names at one partition.
  var cluster = Cluster.new(Random.bytes(16), nodes: 8)
  channel_id: u64 = 42
  var uploader = cluster.open(channel_id), reader = cluster.open(channel_id)

  for n in 0..100_000 { cluster.create(edit uploader, "shot-{n}.png", u64(n)) }

  // The reader has heard of no splits, so redirects lead it to the name.
  if cluster.lookup(edit reader, "shot-7.png") is some(file) { Console.print("file {file}") }

  var count = 0, cursor: u64? = 0
  while cursor is some(at) {
    page = cluster.list(edit reader, at)
    count += page.entries.size
    cursor = page.next
  }

  Console.print("{count} names in {cluster.partitions(channel_id).size} partitions")

  // Four more nodes take their share while uploads go on, and the same clients keep working.
  cluster.add_nodes(4)
  cluster.create(edit uploader, "IMG_0042.png", 1001)
  _ = cluster.rename(edit uploader, "IMG_0042.png", "whiteboard.png")
  cluster.settle()
  loads = cluster.node_loads()
  Console.print("{loads.sum(load => load.names)} names on {loads.size} nodes")
}
```

Then `stet run` prints this:

```text
file 7
100000 names in 16 partitions
100001 names on 12 nodes
```

To watch a directory spread and a sleeping client catch up, go to this package's top, build the demo with `stet build demo/main.stet -o tmp/demo`, and run `tmp/demo`.

## How it works
A directory starts as one *partition* on one node, which stores its names in *blocks*. A partition that passes the size limit *splits*: it sends half of its range of hashes, and so about half of its names, to another node. When you add nodes, whole partitions *move* to them. A partition keeps answering while it splits or moves.

You reach a directory through a *client*, whose *map* is a small bitmap of the splits and moves that it knows of. When it guesses wrong, the node *redirects* it by sending back its own map, and the client tries again within the same call. The design follows GIGA+ (Patil and Gibson, 2011).

A split or a move has up to two *rounds*. The first copies the names that are leaving while they can still be changed, and the second sends those changes. During the second round, creating or removing one of those names waits, or fails with `:busy` if you've paused the network. So does a rename from or to one of them, unless it would change nothing. Lookups and listings never wait.

## The calls
| Call | What it does |
|-|-|
| `Cluster.new(key, nodes, size_limit = 8000, max_depth = 24)` | Makes the nodes. The key is 16 bytes that decide where names go, and the limit is in names. A partition that has been halved `max_depth` times grows instead of splitting, which keeps a bitmap to 2^`max_depth` bits. |
| `open(directory)` | Returns a client with an empty map. It and its cursors also work with a copy of the cluster, or another that was made with the same key and settings, whatever nodes either has added. |
| `create(edit client, name, value)` | Adds a name. It fails with `:exists(value)` or `:name_too_long`. |
| `lookup(edit client, name)`, `remove(edit client, name)` | Return the name's value, or none. |
| `create_all(edit client, entries)`, `lookup_all(edit client, names)` | Create or look up a batch of names, which is faster in a large directory. `create_all` returns each entry's refusal, or none if it was created. |
| `rename(edit client, old_name, new_name)` | Gives the old name's value to the new name in its place, and returns it, or none if the old name is missing. It fails with `:name_too_long`, or with `:exists(value)` if the new name is taken, even with an equal value. |
| `list(edit client, cursor)` | Returns a page with one partition's names, and the next cursor. A name that's there throughout is listed exactly once, whatever splits meanwhile. |
| `add_nodes(count)` | Adds empty nodes, numbered on from the last, and starts the moves to them. It's allowed at any time. |
| `settle()` | Lets every split or move that's due start and finish, so that no partition short of `max_depth` is left over the limit. They also advance a step with each request. |

The other calls are for watching the simulation and giving it faults.

| Call | What it does |
|-|-|
| `partitions(directory)` | Says which node answers for each partition, and whether it's splitting or moving. A client has `redirects`, `known_splits()` and `map_size()`. |
| `node_loads()` | Gives the names that each node answers for and all the blocks that it holds, over all directories. |
| `pause_network()`, `resume_network()` | Hold and release the messages between nodes. |
| `message_count()`, `deliver(i)`, `duplicate(i)`, `lose(i)`, `time_out()` | Step through a split or a move by hand, with faults. Positions count from the oldest message. |

## Warnings and limits
- **If you list for a backup, hold renames until the listing ends.** A listing that's under way may show a rename's old name, its new name, both or neither.
- **Keep the key secret** if users choose the names, or they can aim them at one partition. A client holds the key too.
- A name can have up to 4,078 bytes, which is what fits in a block.
- A key that isn't 16 bytes, a message position that's out of range, and a client from a cluster that was made with another key or other settings each cause a panic.
- Only messages between nodes can be delayed or lost. Nodes don't crash and aren't removed, and a client's request always arrives, once.
- The blocks that are being sent aren't rewritten, so a split or a move may keep the room of removed names for as long as the network is paused.
- A size limit of just a few names makes maps huge and calls slow (see Speed). Where nodes have few partitions, adding more can make the fullest one fuller (see What an addition costs).

## What's proved
The compiler proves these of the real code, down to the bytes in the blocks. They hold however messages are delayed, reordered, repeated or lost, whenever nodes are added, and whatever a client's map says. None of them rules out a panic.

- **Each name is in exactly one partition, and one node answers for it,** at every step of a split or a move. A copy that's still arriving doesn't count until its sender gives the names up, and nothing is answered from it before then. In that same step, a moved partition's old node drops its blocks.
- **Splits, moves and additions keep the names.** Only `create`, `create_all`, `remove` and `rename` change any name or value, and they change just the names that they're given, in that client's directory.
- **Any client gets the right answer.** A name that's created has the value it was given, and one that's removed is gone. `lookup`, `lookup_all` and `remove` return the name's current value.
- **A change that's refused changes no name.** It's only refused if the name is taken or too long, or as `:busy` while the network is paused. `create` and `remove` are only `:busy` for a name that's leaving in the second round of a split or a move.
- **Each entry of a batch is created or refused by itself.** No name is created twice, and one is only called taken if it was there before that entry.
- **After a rename that goes ahead, the new name has the old one's value, and the old name is gone.** No other name changes, and a rename never overwrites another name's value. Its answer is the first of these that applies: the new name is too long, the old one is missing, the two are the same, the new one is taken, or it goes ahead. One that would go ahead is `:busy` exactly when the network is paused and either name is leaving in a second round.
- **A page of a listing has just the names from its cursor up to the next,** each once, with the value that `lookup` gives. The next cursor is a later one, and a name's position in a listing never changes. A rename's two names each have their own position, so a listing that's under way can show both or neither.
- **Every call that a client makes ends,** through any redirects and waits.
- **Only a wrong guess is redirected, and each redirect teaches the client a split or a move.** That takes its next guess in the same call nearer to the name's partition and node. A call never makes a client forget what it knew before, unless its map is from another copy of the cluster and leads nowhere in this one.
- **Only a partition that's over the limit begins a split.** One that's over it and short of `max_depth` is always splitting, moving or waiting for the last message of the split or move that brought it. When `settle` returns, no partition is splitting or moving, and none short of `max_depth` is over the limit.
- **A split halves a hash range exactly, and a move keeps it.** Their messages go only to the sending and the receiving node. Those are different nodes, unless the cluster had only one when the split began.
- **An addition splits nothing, and each partition then belongs where it did or on a new node.** Every split or move that begins sends its names to the node where they belong. When `settle` returns, each partition that has names is where it belongs. The two halves of a split never belong on the same node, unless there's only one. Adding no nodes changes nothing.
- **When a message is delivered, repeated or lost, the others stay in flight and keep their order.** Any new message comes after them.

## What's only tested
- A proper call doesn't panic, and `settle` ends.
- A client keeps what a redirect taught it for its later calls, so that a repeated call isn't redirected while nothing changes. NOTES.md has the exceptions for a batch and a rename.
- Requests alone finish splits and moves, without `settle`.
- `create_all` gives `:busy` only for a name that's leaving in a second round.
- A rename within a partition that's exactly at the limit doesn't split it, and a rename in an unused directory leaves it with no partitions.
- A partition with no names also ends up where it belongs.
- `partitions`, `node_loads`, `redirects`, `known_splits` and `map_size` report the truth. A small directory has blocks on only one node, and removals and renames free their space, so that a settled partition has at most about twice the blocks that its names need.
- Load spreads evenly, an addition moves about as much as that needs, and maps stay small. The scripts run three million names, and add nodes under 1.5 million names and under 24,000 small directories.
- A timeout's messages come in a fixed order.
- A redirect, a timeout and a delivery cost what the next two sections say. The scripts time one job against another, both at the sizes there and in drawn cases.

tests/model.tests also compares a cluster that starts with up to 17 nodes with a Map for each of two directories, after every step. Its steps include renames, batches, single pages of a listing, additions, message faults, pausing and resuming the network, and rolling the cluster back under its clients and their listings. In cluster/requests.tests, three clients race for the same names.

## What an addition costs
Each partition draws one of all the nodes by a keyed hash, and moves only if that's a new one. It never draws the same node as its parent, so the halves of a split stay apart. One that's due both to move and to split moves first.

- **Copying.** Adding k nodes to n moves about k in n + k of the partitions. They all start at once, so their blocks are held twice until they've moved, and the next few requests carry that work. Going from 8 nodes to 12 takes about 0.3 s for one directory of 5 million names, or 1.1 s for 500,000 directories of ten.
- **Deciding.** The call visits every partition, and takes longer the more additions there have been. For 2,048 partitions, each of 1,000 separate additions took 18 ms on average.
- **Evenness.** The draw is by chance, so it's only even where each node has many partitions. Those 5 million names end up at 375,000 to 485,000 a node. Where nodes have few partitions, an addition can make the fullest one fuller. With one directory of 3 million names, going from 100 nodes to 150 took the fullest from 35,465 names to 52,862, and left 4 empty.
- **Maps.** A map gains a bit for each partition and each binary digit of a node's number. For 2,048 partitions it grows from 256 bytes to 1.5 KB on 24 nodes, or 2.8 KB on 1,000.
- **Redirects.** While nothing changes, each node redirects a client at most once. A new client starts at the node where its directory began, so it's redirected once for each move that a small directory has made. A redirect carries a map, so it gets dearer by at most about as much as the map grows. Going from 8 nodes to 12 makes a new client's lookup among 5 million names take two to three times as long.
- **Forwarding.** A node frees a partition's blocks when it leaves, but keeps its map of the directory, which for a small directory is about 450 bytes. That goes for a directory that's first used later too, since it starts on one of the first nodes and moves at its first name.

## Speed
These times are from bench/main.stet, with 5 million names in one directory on 8 nodes, on one core of an AMD EPYC. Single calls mostly wait for memory. The directory ends up with 1,024 partitions, a full map takes 128 bytes, and a new client is redirected about 7 times in all.

| Call | Time for each name |
|-|-|
| `create`, splits included | 370 ns, or 250 ns by `create_all` |
| `lookup` | 570 ns, or 120 ns by `lookup_all` |
| `remove` | 650 ns |
| `rename` | 1.3 µs |
| `list` | 22 ns |

The large directory takes about 70 bytes for each 26-byte name, and a directory of ten names about 1 KB.

A timeout visits each node, but only the partitions that are splitting or moving, so idle directories don't slow the recovery from a lost message. Delivering or losing the oldest or the newest message costs about the same however many are in flight, and any other costs more the further it is from the nearer end.

A map has a bit for every id up to the deepest split's, so it's only small while partitions fill evenly. With a size limit of just a few names they don't: at a limit of 1, 50,000 names make a map of 2 MB, or 66 MB if `max_depth` is 32. Additions multiply that as above. So a tiny limit is allowed, but it costs time as well as memory: at a limit of 1 and a `max_depth` of 32, 150,000 names took 47 s.

## Where things are
| Path | What's there |
|-|-|
| splitdir.stet | The public types, and the calls on names and nodes |
| cluster/ | The rest of that module: the simulated network, the reports and a client's retry loop |
| protocol/ | A node, its share of each directory, its messages and its pages |
| storage/ | A partition and its blocks |
| routing/ | Hash ranges, maps and placement |
| demo/, bench/ | Two programs that use the package |

`stet doc FILE --code` prints a file without its proofs. NOTES.md has the rules that must always hold, and the finer ones that aren't given here.

### Tests
`stet test` runs the .tests files. Those in tests/ each take one topic through a whole cluster. Any other sits beside the file that it tests, and can see inside it.

test/ has *scripts*, which are built programs for cases that are too large for a test or that measure time. Stet only looks for scripts there, and `stet test --scripts` runs them too. test/support/ has the helpers that tests and scripts share.

| Topic | Tests | Scripts in test/ |
|-|-|-|
| Creating, finding and removing names | splitdir.tests | |
| Renaming | tests/renaming.tests | renaming.stet |
| Listing | tests/listing.tests | |
| Splitting | tests/splitting.tests | splitting.stet |
| Adding nodes | tests/growth.tests | growth.stet |
| Clients, their maps and redirects | tests/clients.tests, cluster/requests.tests | redirect_cost_largest.stet, redirect_cost_drawn.stet |
| Messages, their order and timeouts | tests/network.tests | delivery_cost_largest.stet, delivery_cost_drawn.stet, timeout_cost_largest.stet, timeout_cost_drawn.stet |
| Freeing space | tests/space.tests | |
| All of them together, against a Map | tests/model.tests | |

### Proofs
The proofs build up in this order. None of these files has code that runs.

| File | What it says |
|-|-|
| storage/contents.stet | Which names some blocks hold. A table is proved to agree with it. |
| storage/proofs/, protocol/proofs/ | The words for what an index, a partition and one node's share do at each step |
| routing/family.stet | How partitions descend from each other |
| protocol/spread.stet | What's true of a directory across all the nodes, and why each name then has one partition |
| protocol/steps.stet | That each step of a node keeps that true, and keeps the names |
| protocol/listing.stet | That one node's page is true of the whole directory |
| protocol/progress.stet | That each split or move has a message that takes it further |
| protocol/waits.stet | That a request or a handover begins and ends no name's wait, so a rename isn't stopped halfway |
| protocol/growth.stet | That adding nodes keeps all of that true, and only begins moves |
| proofs/splitdir.stet | The words that the claims of a cluster's calls use |

The claims on `NodeSet` and `Cluster` tie those to the running code. Commit proofs/found/, where Stet keeps the proofs that took a long search.

A program that imports this package proves many of its claims again, at its first `stet prove`. After you change or prune a proof, run slow/importer.sh to see that it still can.
