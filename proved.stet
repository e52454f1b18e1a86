// Laws that span a client and a node. This file is only here for its proofs.
import ./protocol/messages { Message, Request }
import ./protocol/share { Share }
import ./routing/split_map { SplitMap }

// Takes a client's map through one request, and returns true if it was redirected. However old the
// map is, a redirect has a split that it lacked, and moves its guess for that name further on.
pub fn a_redirect_teaches(edit map: SplitMap, edit share: Share, request: Request) -> Bool {
  require request.guess == map.route(request.hash), share.partitions.has(request.guess)

  claim if result { not (old map).knows(map.route(request.hash)) }
  claim if result { map.route(request.hash) > request.guess }

  var outbox = List<Message>()
  :redirect(lesson) = share.answer(request, edit outbox) else return false
  map.add_all(lesson)
  true
}
