# Reviews
The three bugs in these two reviews have since been fixed. The owner settled the five points as the program stood, and README.md and NOTES.md now cover them.

## 2027-01-08, at 274102a (after renaming was added)
I found no wrong answer, lost name or panic. There are two bugs, both of speed, and both in the calls that simulate the network. A caller that never uses `deliver` or `lose` meets neither.

### Bugs
Both use README.md's own size, 500,000 folders of ten names going from 8 nodes to 12, in a program made by `stet build`.

**1. Delivering an addition's messages oldest first takes five minutes.**
```stet
var cluster = Cluster.new("0123456789abcdef", nodes: 8)
for folder in 0..500_000 {
  var client = cluster.open(u64(folder))
  for n in 0..10 { cluster.create(edit client, "shot-{n}.png", u64(n)) }
}

cluster.pause_network()
cluster.add_nodes(4)
while cluster.message_count() > 0 { cluster.deliver(0) }
```
- *Right:* the last line takes about a second. README.md offers `deliver` for stepping through moves, and oldest first is the natural order. Newest first, the same number of deliveries (498,732) takes 0.37 s, and `settle()` takes 0.44 s.
- *Seen:* it took 301 s, and ended with the right loads. For 25,000, 50,000 and 100,000 folders it took 0.4 s, 1.7 s and 10 s.

**2. Losing a few messages makes uploads to many folders take minutes.**
```stet
var cluster = Cluster.new("0123456789abcdef", nodes: 8), seen = 0
cluster.add_nodes(4)
for folder in 0..500_000 {
  var client = cluster.open(u64(folder))
  for n in 0..10 {
    cluster.create(edit client, "shot-{n}.png", u64(n))
    if cluster.message_count() > 0 {
      seen += 1
      if seen % 20 == 0 { cluster.lose(0) }
    }
  }
}

cluster.settle()
```
- *Right:* a few seconds. With no losses it takes 1.4 s, and each of the 16,624 lost messages concerns one folder of at most ten names.
- *Seen:* it took 383 s, or 23 ms for each loss, and ended with all 5 million names. With 100 in place of 20, it took 2.6 s, 15 s and 49 s for 125,000, 250,000 and 500,000 folders. It needs no addition: 2 million uploads to one folder, with about 160 losses, took 0.7 s alone and 6.3 s beside 500,000 idle folders.

### For the owner to decide
1. **May a listing miss an attachment that's renamed meanwhile?** README.md and NOTES.md allow it, and nothing tells the lister, so an export or a backup could lose files. In a folder of 100,000, I renamed 1,000 after page 8 of 16. The listing missed 231 attachments and had 257 twice. A loop that put "old-" before each name as it was listed renamed 48,062 of them more than once, and some 8 times.
2. **May a paused split grow without bound?** NOTES.md says that names being sent aren't rewritten. With the network paused, a million renames took a folder of 8,001 names from 62 blocks to 6,299. `settle` brought it back to 73.
3. **Should a tiny size limit be refused?** README.md warns of large maps, but not of the time. At a limit of 1 and a `max_depth` of 32, 150,000 names took 39 s and made a map of 439 MB.
4. **Is placement by chance even enough?** README.md warns of this too. With 3 million names in one folder, 8 nodes had 374,000 to 376,000 each, and after adding 4 they had 205,000 to 357,000. Going from 100 nodes to 150 made the fullest one fuller, from 35,465 names to 52,862, and left 4 empty.
5. **NOTES.md says that a repeated call on one name is "never" redirected.** README.md adds "while nothing changes", which is what the program does. Just after a folder's 8,001st name, 48 of 100 repeated lookups were redirected, as the split ended between the two calls. The redirect is right, so I take the note's wording to be at fault.

### What else I tried
- 60,000 random runs of 1,500 steps through built code, against a Map. They mixed renames, batches, listings, additions, pauses, message faults and clients from diverged copies, on 1 to 64 first nodes, with limits of 1 to 30 and depths of 0 to 12. Names were empty, all zeros, not UTF-8, around half a block and a whole one, and too long. The runs also checked both reports, freed space, that batches answer as single calls do, and that small folders stay whole.
- Creating, renaming and removing 5 million names, with four additions during the renames: at the usual settings, with the network paused, in a single partition, and at limits of 16 and the largest Int.
- A million renames in a folder that's exactly at the limit, which stayed one partition of 88 blocks.
- The spread of 3 million names on 1 to 128 nodes, before and after an addition, and a new client for each lookup.
- The demo and slow/importer.sh.

### What's called proved
I read each sentence against its claims. Those on renaming hold as written. One on redirects said too much: that a client still has what a redirect taught it once the call returns is only tested. In a scratch copy, a `lookup` that put its client back as it was passed all 458 claims, and failed four tests.

## 2027-01-08, at d5e4326 (a second look at the same code)
I found no wrong answer, lost name or unexpected panic. There's one new bug, of speed, and unlike the two above it needs no simulated fault. Those two are still open.

### Bug
**Once nodes have been added, lookups by new clients take minutes in a large folder.** A service meets this if it opens a client for each request. The input has the usual settings and README.md's own size, in a program made by `stet build`.
```stet
var cluster = Cluster.new("0123456789abcdef", nodes: 8)
var uploader = cluster.open(1)
for n in 0..5_000_000 { cluster.create(edit uploader, "shot-{n}.png", u64(n)) }
cluster.add_nodes(4)
cluster.settle()

for n in 0..5_000_000 {
  var reader = cluster.open(1)
  _ = cluster.lookup(edit reader, "shot-{n}.png")
}
```
- *Right:* the last loop takes a few seconds. Without the addition it takes 3.3 s, with nearly as many redirects (14.9 million against 17.0 million), and on a cluster that was made with 12 nodes it takes 2.8 s. Every move has finished by then, and README.md's "What an addition costs" doesn't say that a redirect gets slower.
- *Seen:* it took 71 s, with the right answers. Adding one node in place of four gave 61 s. Twice the names take about four times as long:

| Names | Size limit | 8 nodes | 8 nodes, and 4 added |
|-|-|-|-|
| 2.5 million | 8,000 | not timed | 19 s |
| 5 million | 8,000 | 3.3 s | 71 s |
| 10 million | 8,000 | 8.1 s | 299 s |
| 5 million | 1,000 | 5.4 s | 622 s |

Clients that are kept suffer much less. One reader does the 5 million lookups in 1.6 s. 20,000 uploaders create 5 million names in 4.4 s on 8 nodes and 4 added, against 2.5 s on 12.

### What else I tried
- **Restoring a folder from its listing** into a new cluster with the same key, forward and backward, so that names arrive a partition at a time. 5 million names took 1 s and gave the same partitions on the same nodes. Removing them all left one block for each partition.
- **The deepest ranges.** Two names whose hashes share their low 32 bits, at a limit of 1 and a `max_depth` of 24, 28 and 32, before and after an addition. Lookups, renames, listings and cursors at and just past their position were right. At 32 those two names took 3.5 GB, which adds to the third point for the owner above.
- **Folders whose oldest names expire,** of 8,000 and a million names, through 5 million uploads and five additions. The one that's exactly at the limit never split.
- **The longest names.** 300,000 names of 4,078 bytes, going from 8 nodes to 48, were all found.
- **Many additions under 500,000 small folders.** Ten single ones took 3 s in all and fifty took 22 s, a cost that README.md warns of. The loads ended within 3% of even. A folder of ten names takes about 1 KB, as it says.
- **Importing the package.** A new project that makes every public call passes `stet release` and `stet prove deps`, each in about two minutes.
- **Misuse, from that project's built program.** A client with another key, in each call that takes one, a client with another limit, a key of 17 bytes, a bad message position, no nodes and a negative addition each panic. No message shows the key.

I didn't go through what README.md calls proved, since the review above just did.
