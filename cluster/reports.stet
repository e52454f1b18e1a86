// The calls that say where a cluster's names are, and what a client knows.
part of splitdir

// What `Cluster.partitions` says about each. It has 1 in 2^depth of the directory's hashes, and
// `node` is the one that answers for it now.
pub data PartitionInfo {
  id: Int,
  depth: Int,
  node: Int,
  names: Int,
  blocks: Int,
  is_splitting: Bool,
  is_moving: Bool,
}

// What `Cluster.node_loads` says about a node, over all directories. `names` counts those that it
// answers for, and `blocks` all that it holds, including copies that are still arriving.
pub data NodeLoad { names: Int, blocks: Int }

// Describes the partitions that answer for a directory's names right now, in the order of their
// ids. It looks inside all the nodes at once, as only a simulation can, so it's for reports and
// tests. A directory that has never had a name has none.
pub fn Cluster.partitions(self, directory: DirectoryId) -> List<PartitionInfo> {
  home = @node_set.roster.layout.home_of(directory)
  if not @node_set.members[home].shares.has(directory) { return [] }

  var map = PlaceMap.new(@node_set.roster.layout, directory)
  for each_node in @node_set.members {
    if each_node.shares.get(directory) is some(share) { map.add_all(share.map) }
  }

  map.places().map(place => {
    share = @node_set.members[place.node].shares.get(directory)
      else panic("a transfer only ends once its target has the names")
    partition = share.partition(place.id)
    PartitionInfo {
      id: place.id,
      depth: partition.range.depth,
      node: place.node,
      names: partition.size(),
      blocks: partition.block_count(),
      is_splitting: partition.is_splitting(),
      is_moving: partition.is_moving(),
    }
  })
}

// Describes each node, in the order of their numbers. Like `partitions`, it's for reports and
// tests.
pub fn Cluster.node_loads(self) -> List<NodeLoad> {
  @node_set.members.map(member => {
    var load = NodeLoad { names: 0, blocks: 0 }
    for directory, share in member.shares {
      for id, partition in share.partitions {
        load.blocks += partition.block_count()

        // The names are this node's once they're given up, even if the handover is late.
        if partition.is_open() or @node_set.handover(directory, share.here(id)) is not none {
          load.names += partition.size()
        }
      }
    }

    load
  })
}

// Returns how many splits this client has heard of.
pub fn Client.known_splits(self) -> Int { @map.splits.partitions().size - 1 }

// Returns how many bytes this client's map takes.
pub fn Client.map_size(self) -> Int { @map.size_in_bytes() }
