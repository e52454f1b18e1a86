type Few = Int where 1 <= it <= 9

fn roster_of(node_count: NodeCount, additions: [Int]) -> Roster {
  var roster = Roster.new(Layout { key: [1; 16], node_count, size_limit: 100, max_depth: 24 })
  for count in additions { roster.add_nodes(count) }
  roster
}

test "until nodes are added, partitions go round the first ones" (id: PartitionId, count: Few) {
  roster = roster_of(count, [])
  expect roster.node_for(7, id) == node_of(id, roster.layout.home_of(7), count)
}

test "an addition sends a partition to a new node or nowhere, and never to its parent's" (
  id: PartitionId,
  first: Few,
  additions: List<Few>,
) {
  var roster = roster_of(first, [])
  for count in additions {
    was = roster
    roster.add_nodes(count)
    node = roster.node_for(7, id)
    expect node == was.node_for(7, id) or was.node_count() <= node < roster.node_count()
    expect id == 0 or node != roster.node_for(7, parent_of(id))
  }
}

test "a large folder's partitions even out, and so do small folders" {
  roster = each(
    roster_of(1, [1]),
    roster_of(8, [4]),
    roster_of(2, [2, 4, 8]),
    roster_of(3, List.filled(9, 1)),
  )
  var partitions = List.filled(roster.node_count(), 0)
  var folders = List.filled(roster.node_count(), 0)
  for n in 0..1000 * roster.node_count() {
    partitions[roster.node_for(7, n)] += 1
    folders[roster.node_for(u64(n), 0)] += 1
  }

  expect (partitions + folders).all(count => 880 < count < 1120)
}
