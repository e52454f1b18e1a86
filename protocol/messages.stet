// What clients and nodes say to each other.
import ../routing/hash_range { PartitionId }
import ../routing/layout { DirectoryId }
import ../routing/split_map { SplitMap }
import ../storage/block { Name }
import ../storage/partition { Receipt, Shipment }

// For `list`, a request's hash is the cursor with its bits reversed.
pub type Action = create(u64) | lookup | remove | list

pub fn Action.is_change(self) -> Bool { self is :create(_) | :remove }

// A name's value after the action.
pub spec fn Action.applied_to(self, previous: u64?) -> u64? {
  match self {
    :create(value) => previous else value
    :remove => none
    :lookup | :list => previous
  }
}

// `guess` is the partition that the client's map gives for the hash.
pub data Request {
  directory: DirectoryId,
  hash: u64,
  name: [u8],
  action: Action,
  guess: PartitionId,
}

pub spec fn Request.full_name(self) -> Name { Name { hash: @hash, bytes: @name } }

// `previous` is the value that the name had before the request. `redirect` has the node's own map.
// `not_open` means that the node has had no handover of the guessed partition.
pub type Reply = previous(u64?) | page(Page) | redirect(SplitMap) | frozen | not_open

pub data Entry { name: List<u8>, value: u64 }

// One partition's names from a cursor on, and the cursor for the next page, unless this is the
// last.
pub data Page { entries: List<Entry>, next: u64? }

// One node's message to another, about a split. It may be delayed, repeated or lost.
pub data Message { node: Size, directory: DirectoryId, body: Body }

pub type Body = shipment(Shipment) | receipt(Receipt) | handed_over(PartitionId)
