// What a client or a node knows of one directory: which splits have happened, and the last node
// that each partition is known to have reached.
//
// A partition only ever moves to a higher node. So of two reports the higher is the later, and a
// map needs no history of additions.
import ./family { has_made, starts_with }
import ./hash_range { HashRange, PartitionId }
import ./layout { DirectoryId, Layout, NodeCount, Place, node_of }
import ./node_table { NodeTable }
import ./roster { first_node, placed }
import ./split_map { SplitMap }

// `moves` has only the partitions that aren't where the cluster's first `node_count` nodes would
// have them, so it's empty in a cluster that has never grown.
pub type PlaceMap {
  pub readonly home: Size,
  node_count: NodeCount,
  pub readonly splits: SplitMap = SplitMap.new(),
  moves: NodeTable = NodeTable.new(),
}
  claim every id: PartitionId {
    @moves.number_of(id) <= if @splits.knows(id) { Size.largest() } else { 0 }
  }

pub fn PlaceMap.new(layout: Layout, directory: DirectoryId) -> PlaceMap {
  claim result.is_for(layout, directory)
  claim every id: PartitionId {
    result.last_node(id) == if id == 0 { first_node(layout, directory, 0) } else { -1 }
  }

  PlaceMap { home: layout.home_of(directory), node_count: layout.node_count }
}

// Returns the last place that this map knows a hash to have reached.
pub fn PlaceMap.route(self, hash: u64) -> Place {
  claim result == @guess(hash)

  @place_of(@splits.route(hash))
}

// Returns the last place that a partition is known to have reached, if its split is known.
pub fn PlaceMap.last_place(self, id: PartitionId) -> Place? {
  claim if result is some(last) { last.id == id and @points_to(last) } else { @last_node(id) < 0 }

  if @splits.knows(id) { @place_of(id) } else { none }
}

fn PlaceMap.place_of(self, id: PartitionId) -> Place {
  claim result.id == id, not @splits.knows(id) or result.node == @last_node(id)

  Place { id, node: max(node_of(id, @home, @node_count), @moves.get(id)) }
}

// Returns true if the partition is known to have reached this node, or a later one.
pub fn PlaceMap.knows(self, place: Place) -> Bool {
  claim result == @has_heard_of(place)

  @last_place(place.id) is some(last) and last.node >= place.node
}

pub fn PlaceMap.add(edit self, place: Place) {
  claim @has_origin_of(old self)
  claim if place.node >= @first_node(place.id) { @has_gained(old self, place) }

  if place.id > 0 { @splits.add(place.id) }
  if place.node > node_of(place.id, @home, @node_count) { @moves.raise(place.id, place.node) }
}

pub fn PlaceMap.extend(edit self, places: [Place]) {
  claim @has_origin_of(old self), @has_gained_all(old self, places)

  for place in places { @add(place) }
}

pub fn PlaceMap.add_all(edit self, other: PlaceMap) {
  claim @has_origin_of(old self)
  claim every id: PartitionId {
    if @has_origin_of(other) {
      @last_node(id) == max((old self).last_node(id), other.last_node(id))
    }
  }

  @splits.add_all(other.splits)
  @moves.raise_all(other.moves)
}

// Returns the last known place of each partition that it knows, in the order of their ids.
pub fn PlaceMap.places(self) -> List<Place> { @splits.partitions().map(id => @place_of(id)) }

// Returns the last known places of the partitions that this range has made.
pub fn PlaceMap.children_of(self, range: HashRange) -> List<Place> {
  claim are_children(result, range)
  claim every place in result {
    @last_node(place.id) == place.node or @last_node(place.id) < 0
  }

  range.children().map(child => @place_of(child))
}

pub fn PlaceMap.size_in_bytes(self) -> Int { @splits.size_in_bytes() + @moves.size_in_bytes() }

// The rest of this file is for proofs.

// The last node that a partition is known to have reached, or -1 if its split isn't known.
pub spec fn PlaceMap.last_node(self, id: PartitionId) -> Int {
  opaque

  claim if @splits.knows(id) { @first_node(id) <= result <= Size.largest() } else { result == -1 }

  if @splits.knows(id) { max(@first_node(id), @moves.number_of(id)) } else { -1 }
}

pub spec fn PlaceMap.has_heard_of(self, place: Place) -> Bool { @last_node(place.id) >= place.node }
pub spec fn PlaceMap.points_to(self, place: Place) -> Bool { @last_node(place.id) == place.node }

pub spec fn PlaceMap.guess(self, hash: u64) -> Place {
  opaque

  claim result.id == @splits.route(hash), result.node == @last_node(result.id)
  claim starts_with(result.id, hash)
  claim every id: PartitionId {
    if @last_node(id) >= 0 and starts_with(id, hash) { id <= result.id }
  }

  Place { id: @splits.route(hash), node: @last_node(@splits.route(hash)) }
}

// It has heard of this place, and of nothing else that's new.
pub spec fn PlaceMap.has_gained(self, was: PlaceMap, place: Place) -> Bool {
  every id: PartitionId {
    @last_node(id)
      == if id == place.id { max(was.last_node(id), place.node) } else { was.last_node(id) }
  }
}

pub spec fn PlaceMap.has_gained_all(self, was: PlaceMap, places: [Place]) -> Bool {
  if any place in places { place.node < was.first_node(place.id) } { return true }
  (every place in places { @has_heard_of(place) }) and every id: PartitionId {
    @last_node(id) == was.last_node(id)
      or (@last_node(id) > was.last_node(id) and places.has(Place { id, node: @last_node(id) }))
  }
}

// Whether these are places of just the partitions that this range has made.
pub spec fn are_children(places: [Place], range: HashRange) -> Bool {
  opaque

  (every place in places { has_made(range, place.id) }) and every child: PartitionId {
    not has_made(range, child) or any place in places { place.id == child }
  }
}

pub spec fn PlaceMap.first_node(self, id: PartitionId) -> Size { placed(id, @home, @node_count) }

pub spec fn PlaceMap.is_for(self, layout: Layout, directory: DirectoryId) -> Bool {
  @home == layout.home_of(directory) and @node_count == layout.node_count
}

pub spec fn PlaceMap.has_origin_of(self, other: PlaceMap) -> Bool {
  @home == other.home and @node_count == other.node_count
}
