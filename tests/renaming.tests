// Renames attachments. test/renaming.stet renames all of a large folder.
import random
import splitdir { Client, Cluster, Refusal, shot_in_half }
import ../test/support/lister { Lister }
import ../test/support/shots { cluster_in_second_round, create_shots, key, shot }

// Returns a new cluster with these names in folder 1, and that folder's client.
fn folder_with(entries: [(Str, u64)]) -> (Cluster, Client) {
  var cluster = Cluster.new(key, nodes: 8), client = cluster.open(1)
  for (name, value) in entries { cluster.create(edit client, name, value) }
  (cluster, client)
}

// Returns a whole listing, sorted.
fn contents(edit cluster: Cluster, folder: u64 = 1) -> List<(Text, u64)> {
  var lister = Lister { client: cluster.open(folder) }
  _ = lister.read_rest(edit cluster)
  lister.entries.map(entry => (entry.name.utf8_lossy(), entry.value)).sorted()
}

test "a renamed attachment has only its new name, and the old one can be used again" {
  var (cluster, client) = folder_with([("IMG_0042.png", 1001)])
  expect cluster.rename(edit client, "IMG_0042.png", "whiteboard.png") == 1001
  expect cluster.lookup(edit client, "IMG_0042.png") is none
  expect contents(edit cluster) == [("whiteboard.png", 1001)]

  expect cluster.rename(edit client, "IMG_0042.png", "whiteboard.png") is none
  cluster.create(edit client, "IMG_0042.png", 1002)
  expect cluster.lookup(edit client, "whiteboard.png") == 1001
}

test "a taken name, a missing name and the same name each change nothing" {
  var (cluster, client) = folder_with([("a", 1), ("b", 2), ("c", 1)])
  expect cluster.rename(edit client, "a", "b") fails :exists(2)
  expect cluster.rename(edit client, "a", "c") fails :exists(1)
  expect cluster.rename(edit client, "missing", "b") is none
  expect cluster.rename(edit client, "missing", "missing") is none
  expect cluster.rename(edit client, "a", "a") == 1
  expect contents(edit cluster) == [("a", 1), ("b", 2), ("c", 1)]
}

test "a new name that's too long is refused before anything else" {
  var (cluster, client) = folder_with([("a", 7)])
  longest = "x".repeat(4078)
  too_long = "x".repeat(4079)
  expect cluster.rename(edit client, "a", too_long) fails :name_too_long
  expect cluster.lookup(edit client, "a") == 7
  expect cluster.rename(edit client, "missing", too_long) fails :name_too_long
  expect cluster.rename(edit client, too_long, too_long) fails :name_too_long
  expect cluster.rename(edit client, too_long, "b") is none
  expect cluster.rename(edit client, "a", longest) == 7
  expect contents(edit cluster) == [(longest, 7)]
}

test "a change of case is a rename, and either name may be empty" {
  var (cluster, client) = folder_with([("cat.png", 0)])
  for (old_name, new_name) in [("cat.png", "Cat.png"), ("Cat.png", ""), ("", "cat.png")] {
    expect cluster.rename(edit client, old_name, new_name) == 0
    expect contents(edit cluster) == [(new_name, 0)]
  }
}

test "a rename leaves other folders alone, and an unused one unused" {
  var (cluster, client) = folder_with([("a", 1)])
  var second = cluster.open(2), third = cluster.open(3)
  cluster.create(edit second, "a", 2)
  cluster.create(edit second, "b", 3)
  expect cluster.rename(edit client, "a", "b") == 1
  expect contents(edit cluster, 2) == [("a", 2), ("b", 3)]
  expect cluster.rename(edit third, "a", "b") is none
  expect cluster.partitions(3).is_empty()
}

test "a rename doesn't split a folder that's exactly at the limit" {
  var (cluster, client) = folder_with([])
  create_shots(edit cluster, edit client, 0, 8000)
  if each(false, true) { cluster.pause_network() }
  expect cluster.rename(edit client, "shot-7.png", "whiteboard.png") == 7
  expect cluster.message_count() == 0
  cluster.settle()
  expect cluster.partitions(1) is [only] and only.names == 8000
}

test "once a cluster has grown, a repeated rename isn't redirected" (seed: u32) {
  var rng = random.new(seed), cluster = Cluster.new(rng.bytes(16), 2 + rng.below(7), size_limit: 2)
  var writer = cluster.open(1)
  for n in 0..60 { cluster.create(edit writer, "{n}", u64(n)) }
  cluster.add_nodes(1)
  cluster.settle()

  for n in 1..60 {
    var client = cluster.open(1)
    expect cluster.rename(edit client, "{n}", "0") fails :exists(0)
    redirects = client.redirects
    expect cluster.rename(edit client, "{n}", "0") fails :exists(0)
    expect client.redirects == redirects
  }
}

test "a rename is busy if either name is in a paused second round, and waits if it runs" {
  var cluster = cluster_in_second_round()
  var client = cluster.open(1)
  is_old_leaving = each(false, true)
  is_new_leaving = each(false, true)
  old_name = shot(shot_in_half(client, is_old_leaving, 0))
  new_name = shot(shot_in_half(client, is_new_leaving, 20))
  value = try cluster.lookup(edit client, old_name)

  if is_old_leaving or is_new_leaving {
    before = cluster.node_loads()
    for _ in 0..500 {
      expect cluster.rename(edit client, old_name, new_name) fails :busy
    }

    expect cluster.node_loads() == before
    expect cluster.lookup_all(edit client, [old_name.bytes, new_name.bytes]) == [value, none]
    cluster.lose(0)
    cluster.resume_network()
  }

  expect cluster.rename(edit client, old_name, new_name) == value
  cluster.settle()
  expect cluster.lookup_all(edit client, [old_name.bytes, new_name.bytes]) == [none, value]
}

test "a rename that would change nothing is answered in a paused second round" {
  var cluster = cluster_in_second_round()
  var client = cluster.open(1)
  present = shot(shot_in_half(client, true, 0))
  missing = shot(shot_in_half(client, true, 20))
  other = shot(shot_in_half(client, false, 0))
  value = try cluster.lookup(edit client, present)
  other_value = try cluster.lookup(edit client, other)
  expect cluster.rename(edit client, present, "x".repeat(4079)) fails :name_too_long
  expect cluster.rename(edit client, missing, present) is none
  expect cluster.rename(edit client, present, present) == value
  expect cluster.rename(edit client, present, other) fails Refusal.exists(other_value)
  expect cluster.rename(edit client, other, present) fails Refusal.exists(value)
}
