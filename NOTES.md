# Notes

## Rules that must always hold
1. Every name belongs to exactly one partition, and exactly one node answers for it, at every step of a split or a move. No split or addition loses, doubles, changes or brings back a name, whatever happens to messages.
2. A client gets the right answer, however old its map is, and however many additions it has missed. It's redirected only when it guessed the wrong partition or the wrong node, and each redirect teaches it a split or a move.
3. Only a partition that exceeds the size limit splits, so a small directory stays whole, and adding nodes splits nothing.
4. A split sends half of a partition's range to another node, and involves no node but those two. A cluster of one node still splits its partitions, and keeps both halves.
5. A split or a move that's due starts and finishes once the network runs, whatever messages were lost.
6. A partition opens on a node only on the word of the node that sent it, and never on a client's.
7. A name that's there throughout a listing is in exactly one of its pages.
8. An addition moves no partition between two nodes that were both there before it, and a move changes no range.
9. After a rename that goes ahead, the new name has the old one's value, and the old name is gone. A rename never overwrites another name's value, and one that's refused changes no name.
10. Adding nodes makes a redirect dearer only about as much as it makes a map larger.
11. Recovering from a lost message costs no more beside directories that have nothing under way.
12. Delivering or losing the oldest or the newest message costs about the same, on average, however many are in flight.

## Other rules
- Partitions never merge, so a directory that's been emptied keeps them.
- A split or a move that has begun finishes, and keeps its destination, even if names are removed or nodes are added meanwhile. The partition then moves on if it has to, straight to its latest node.
- A partition rewrites its blocks once most of what they hold has been removed, and always when it opens after a move. Names that a split sends can next be rewritten when they open on their new node.
- Until nodes are added, a client that guesses the wrong partition but the right node is answered, once that node knows that the partition is its own. A redirect for another name can spoil such a lucky guess, so a repeated batch or rename may be redirected though nothing has changed. Once nodes have been added, a lucky guess is redirected, and that can't happen.
- A timeout repeats a message for every split and move that's under way, in any directory, and not just for the one whose message was lost.
- If the message that ends a split or a move is lost, the partition opens after the next timeout, or at the first request for it. If it's due to move or to split, it begins then. The reports count it on its new node from when the old one gave it up.
- If a client from another cluster guesses a partition that this one hasn't made, or a node that has never had it here, it drops its map, which doesn't count as a redirect. It may then be redirected for names that it had already found.
- Any number is a cursor, and means the same in every copy of the cluster. One that falls inside a partition gives the rest of it.
