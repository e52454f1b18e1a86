import random
import ../test/support/shots { key, shot }

test "three clients race to create the same names during splits, and each name has one winner" (
  seed: u32,
) {
  var rng = random.new(seed), cluster = Cluster.new(key, nodes: 3, size_limit: 2)
  var clients = List.filled(3, cluster.open(1)), next = [0; 3], winners = Map<Int, u64>()

  can_grow = each(false, true)

  // A turn is one try, so other clients, splits and moves get in between a redirect and its retry.
  while next.any(n => n < 30) {
    who = rng.below(3)
    if next[who] == 30 { continue }
    if can_grow and rng.below(16) == 0 { cluster.add_nodes(1) }
    edit client = clients[who]
    name = shot(next[who])
    hash = client.hash(name)
    request = client.request(hash, name, :create(u64(who)))
    match cluster.send(client, request) {
      :previous(previous) => {
        expect previous == winners.get(next[who])
        if previous is none { winners[next[who]] = u64(who) }
        next[who] += 1
      }
      :redirect(map) => {
        owner = try cluster.partitions(1)
          .first_where(info => hash % (u64(1) << info.depth) == u64(info.id))
        expect Place { id: owner.id, node: owner.node } != request.guess
        known_before = client.map
        client.learn(map)
        next_guess = client.map.route(hash)
        expect not known_before.knows(next_guess)
        expect (next_guess.id, next_guess.node) > (request.guess.id, request.guess.node)
        expect can_grow or (owner.id != request.guess.id and next_guess.id > request.guess.id)
      }
      :frozen => {}
      :not_open => panic("a handover that isn't delayed arrives before any request")
      :page(_) => panic("nobody asked for a page")
    }
  }

  for n in 0..30 {
    expect cluster.lookup(edit clients[0], shot(n)) == winners.get(n)
  }
}
