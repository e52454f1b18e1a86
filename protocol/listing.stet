// Proves that a page from one node says the truth about the whole directory.
import ../routing/hash_range { a_range_is_a_run, position_of }
import ../routing/layout { Place }
import ../storage/block { Name }
import ./messages { Request }
import ./pages { Page, has_true_hash, is_page_of }
import ./spread { Spread, a_name_has_one_partition, place_basics }
import ./steps { answering_is_safe, differs_at, has_same_names }

// A page has just the directory's names from its cursor up to the next, which is a later one.
pub spec fn is_true_page(spread: Spread, cursor: u64, page: Page) -> Bool {
  opaque

  if not spread.has_true_hashes() { return true }
  (if page.next is some(end) { cursor < end } else { true })
    and page.has_no_name_twice()
    and every name: Name {
      if has_true_hash(name, spread.roster.layout, spread.directory) {
        page.value_of(name.bytes)
          == if page.spans(cursor, name.hash) { spread.value_of(name) } else { none }
      }
    }
}

proof fn the_owners_page_is_true(spread: Spread, hash: u64, page: Page) {
  spec cursor = hash.reverse_bits()

  require spread.is_sound()
  require spread.partition(spread.owner(hash)) is some(found)
    and is_page_of(page, found, cursor, spread.roster.layout, spread.directory)

  claim is_true_page(spread, cursor, page)

  owner = spread.owner(hash)
  found = spread.partition(owner) else return
  a_name_has_one_partition(spread, Name { hash, bytes: [] }, owner)
  a_range_is_a_run(found.range, cursor, hash)
  prove every name: Name {
    found.value_of(name) == if found.range.covers(name.hash) { spread.value_of(name) } else { none }
  } by {
    a_name_has_one_partition(spread, name, owner)
  }

  prove every other: u64 {
    if page.next == found.range.end() {
      page.spans(cursor, other) == (position_of(other) >= cursor and found.range.covers(other))
    }
  } by {
    a_range_is_a_run(found.range, cursor, other)
  }
}

pub proof fn a_node_sends_a_true_page(was: Spread, now: Spread, request: Request, page: Page) {
  spec number = request.guess.node

  require was.is_sound(), differs_at(was, now, number)
  require now.shares[number].has_answered(was.shares[number], was.roster, request, :page(page))

  claim is_true_page(now, request.cursor(), page)

  id = was.shares[number].map.guess(request.hash).id
  place_basics(was, Place { id, node: number })
  a_name_has_one_partition(was, request.full_name(), id)
  the_owners_page_is_true(was, request.hash, page)
  prove has_same_names(was, now) by { answering_is_safe(was, now, request, :page(page)) }
  a_page_stays_true(was, now, request.cursor(), page)
}

proof fn a_page_stays_true(was: Spread, now: Spread, cursor: u64, page: Page) {
  require was.roster == now.roster, was.directory == now.directory, has_same_names(was, now)
  require is_true_page(was, cursor, page)

  claim is_true_page(now, cursor, page)
}
