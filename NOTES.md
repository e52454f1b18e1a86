# Notes

## Open questions
- **Does a partition split when it's full, or when it's over the limit?** SPEC.md says both. Here it splits once it holds more names than the limit.
- **Is the size limit in names or in bytes?** Here it's in names.
- **Do partitions merge when names are removed?** SPEC.md doesn't say so, and here they never do. That's also why a map from this cluster is never false, only incomplete.
- **Do clients run where users can read them?** Each holds the secret key, which it needs to route a name. Here they're taken to be inside the service. A user who had the key could aim names at one partition.
- **Does a map have to stay tiny at any size limit?** Here a limit of a few names lets it grow faster than the folder, up to 2^`max_depth` bits. The alternatives are a least limit, or a sparse map.
- **May a partition stop splitting?** SPEC.md lets any full one split. Here one at `max_depth` grows instead, to bound the map.

## Rules that must always hold
1. Every name belongs to exactly one partition, even during a split. No name is lost, doubled or brought back by one.
2. A client reaches the right partition, however old its map is.
3. A client is redirected only when it guessed the wrong partition, and each redirect teaches it something new.
4. Only a partition that exceeds the size limit splits, so a small folder stays on one node.
5. A split moves half of a partition's range to another node, and involves no node but those two.
6. A split that's due starts and finishes once the network runs, whatever messages were lost.
7. A new partition opens only on its parent's word, and never on a client's.
8. A name that's there throughout a listing is in exactly one of its pages.

## Other rules
- Every directory id exists and starts out empty. There's no call to make or delete a directory, and one that's been emptied keeps its partitions.
- A name is any bytes, even none, and names are compared exactly.
- A split halves the hash range, so it moves about half of the names, and not exactly half.
- A partition can be over the limit while its split is under way. A split that has begun finishes even if names are removed meanwhile.
- A partition rewrites its blocks once most of what they hold has been removed. The moving half of a split only does so when it opens on its new node.
- A cluster of one node still splits its partitions, and keeps both halves.
- A client that guesses the wrong partition but the right node is answered, and not redirected, once that node knows that the partition is its own.
- Only messages between nodes can be delayed or lost. Nodes don't crash, and a client's request always arrives, once.
- If the message that ends a split is lost, the new partition opens after the next timeout, or at the first request for it. One that arrived over the limit splits then.
- A client from a copy of the cluster, or from one with the same key and settings, gets right answers. If it guesses a partition that this cluster hasn't made, it drops its map, which doesn't count as a redirect.
- Any number is a cursor, and means the same in every copy of the cluster. One that falls inside a partition gives the rest of it.
