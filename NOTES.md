# Notes

## Open questions
There are none.

## Rules that must always hold
1. Every name belongs to exactly one partition, and exactly one node answers for it, at every step of a split or a move. No split or addition loses, doubles, changes or brings back a name, whatever happens to messages.
2. A client gets the right answer, however old its map is, and however many additions it has missed.
3. A client is redirected only when it guessed the wrong partition or the wrong node, and each redirect teaches it a split or a move.
4. Only a partition that exceeds the size limit splits, so a small folder stays whole, and adding nodes splits nothing.
5. A split sends half of a partition's range to another node, and involves no node but those two.
6. A split or a move that's due starts and finishes once the network runs, whatever messages were lost.
7. A partition opens on a node only on the word of the node that sent it, and never on a client's.
8. A name that's there throughout a listing is in exactly one of its pages.
9. An addition moves no partition between two nodes that were both there before it, and a move changes no range.
10. A renamed attachment keeps its value, and is found by its new name and no longer by its old one. A rename that's refused changes no name.
11. A rename never overwrites another attachment.
12. Adding nodes makes a redirect dearer only about as much as it makes a map larger.
13. Recovering from a lost message costs no more beside folders that have nothing under way.
14. Delivering or losing the oldest or the newest message costs about the same, on average, however many are in flight.

## Other rules
- Every directory id exists and starts out empty. There's no call to make or delete a directory, and one that's been emptied keeps its partitions, which never merge.
- A name is any bytes, even none, and names are compared exactly.
- A rename's answer is the first of these that applies: `:name_too_long` for the new name, none if the old name is missing, the value if the two are the same, and `:exists` if the new name is taken, even with an equal value. Otherwise it goes ahead and returns the value.
- A rename that would go ahead waits if either name is leaving in a second round, or is `:busy` if the network is paused. No other rename is `:busy`.
- A rename within a partition that's exactly at the limit doesn't split it.
- To a listing that's under way, a rename is a removal and a creation, so it may show the attachment under either name, both or neither.
- A folder that's first used after an addition starts on one of the first nodes, and begins any move at its first name.
- A split halves the hash range, so it moves about half of the names, and not exactly half.
- A partition can be over the limit while its split or its move is under way. Either one finishes once it has begun, even if names are removed meanwhile.
- A partition that's due both to move and to split moves first.
- A split or a move that's under way when nodes are added keeps its destination. The partition then moves on if it has to, straight to its latest node.
- A partition rewrites its blocks once most of what they hold has been removed. Names that are being sent are only rewritten when they open on their new node, and after a move they always are.
- A cluster of one node still splits its partitions, and keeps both halves.
- Until nodes are added, a client that guesses the wrong partition but the right node is answered, and not redirected, once that node knows that the partition is its own. After that it's redirected.
- While nothing changes, a repeated call on one name isn't redirected. A repeated batch may be, in a cluster that has never grown, since a redirect for one name can spoil a lucky guess for another. The same goes for the two names of a rename.
- Only messages between nodes can be delayed or lost. Nodes don't crash and aren't removed, and a client's request always arrives, once.
- A timeout repeats a message for every split and move that's under way, in any folder, and not just for the one whose message was lost.
- If the message that ends a split or a move is lost, the partition opens after the next timeout, or at the first request for it. If it's due to move or to split, it begins then. The reports count it on its new node from when the old one gave it up.
- A client from a copy of the cluster, or from one that was made with the same key and settings, gets right answers. If it guesses a partition that this cluster hasn't made, or a node that has never had it here, it drops its map, which doesn't count as a redirect. It may then be redirected for names that it had already found.
- Any number is a cursor, and means the same in every copy of the cluster. One that falls inside a partition gives the rest of it.
