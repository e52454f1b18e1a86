// What clients and nodes say to each other.
import ../routing/layout { DirectoryId, Place }
import ../routing/place_map { PlaceMap }
import ../storage/block { Name }
import ../storage/partition { Shipment }
import ./pages { Page }

// `probe` is a lookup that's held up whenever a change would be. `list` asks for a page from
// whichever partition has the request's hash.
pub type Action = create(u64) | lookup | probe | remove | list

// Returns true if it has to wait for a name that's leaving in a transfer's second round.
pub fn Action.can_be_held_up(self) -> Bool { self is :create(_) | :probe | :remove }

// A name's value after the action.
pub spec fn Action.applied_to(self, previous: u64?) -> u64? {
  match self {
    :create(value) => previous else value
    :remove => none
    :lookup | :probe | :list => previous
  }
}

// `guess` is the partition and the node that the client's map gives for the hash.
pub data Request { directory: DirectoryId, hash: u64, name: [u8], action: Action, guess: Place }

// A listing's request has its cursor in place of a hash, with the bits reversed.
pub fn Request.cursor(self) -> u64 { @hash.reverse_bits() }

pub spec fn Request.full_name(self) -> Name { Name { hash: @hash, bytes: @name } }

// `previous` is the value that the name had before the request. `redirect` has the node's own map.
// `not_open` means that the node has had no handover of the guessed partition.
pub type Reply = previous(u64?) | page(Page) | redirect(PlaceMap) | frozen | not_open

// One node's message to another, about the names that `source` is sending to `target`. It may be
// delayed, repeated or lost. No two transfers have the same target.
pub data Message { directory: DirectoryId, source: Place, target: Place, body: Body }

// A shipment comes with the places of its range's children, so that its new node can redirect to
// them. A receipt says how many blocks the target now has.
pub type Body = shipment(Shipment, List<Place>) | receipt(Size) | handed_over

// Messages in flight, oldest first. Taking one out shifts those between it and the nearer end, and
// they're boxed to keep that cheap.
pub type Messages = Deque<Box<Message>>

// Returns the node that it goes to.
pub fn Message.node(self) -> Size {
  if @body is :receipt(_) { @source.node } else { @target.node }
}

pub spec fn Message.is_handover(self, directory: DirectoryId, target: Place) -> Bool {
  @directory == directory and @target == target and @body is :handed_over
}

// The outbox has only been added to.
pub spec fn only_adds_to(before: Messages, outbox: Messages) -> Bool {
  before.size <= outbox.size and every i in 0..before.size { identical(outbox[i], before[i]) }
}

// All the messages but the one at `position` are still in flight, in order, and before any new one.
pub spec fn keeps_the_others(before: Messages, position: Size, after: Messages) -> Bool {
  after.size >= before.size - 1 and every i in 0..before.size {
    i == position or identical(after.get(i - Int(i > position)), some(before[i]))
  }
}
