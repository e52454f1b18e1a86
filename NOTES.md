# Notes

## Open questions
- **Does a partition split when it's full, or when it's over the limit?** SPEC.md says both. Here it splits once it holds more names than the limit.
- **Is the size limit in names or in bytes?** Here it's in names.
- **Do partitions merge when names are removed?** SPEC.md doesn't say so, and here they never do. That's also why an old map is never false, only incomplete.

## Rules that must always hold
1. Every name belongs to exactly one partition, even during a split. No name is lost, doubled or brought back by one.
2. A client reaches the right partition, however old its map is.
3. A client is redirected only when it guessed the wrong partition, and each redirect teaches it something new.
4. Only a partition that exceeds the size limit splits, so a small folder stays on one node.
5. A split moves half of a partition's range to another node, and involves no node but those two.
