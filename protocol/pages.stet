// A page of a listing, and how a partition fills one.
import ../routing/hash_range { position_of }
import ../routing/layout { DirectoryId, Layout }
import ../storage/block { Name, Record }
import ../storage/contents { are_distinct, value_among }
import ../storage/partition { Partition }

pub data Entry { name: List<u8>, value: u64 }

// One partition's names from a cursor on, and the cursor for the next page, unless this is the
// last.
pub data Page { entries: List<Entry>, next: u64? }

// A cursor is inside the range if it's from a copy of the cluster that has made more splits.
pub fn page_of(holder: Partition, cursor: u64) -> Page {
  claim every layout: Layout {
    every directory: DirectoryId { is_page_of(result, holder, cursor, layout, directory) }
  }

  records = holder.records_from(cursor)
  entries = records.map(record => Entry { name: record.name, value: record.value })
  page = Page { entries, next: holder.range.end() }
  prove every layout: Layout {
    every directory: DirectoryId { is_page_of(page, holder, cursor, layout, directory) }
  } by {
    hashes_can_be_left_out(page, records, layout, directory)
  }

  page
}

pub spec fn Page.value_of(self, name: [u8]) -> u64? {
  opaque

  claim if result is some(value) {
    any entry in @entries { entry.name == name and entry.value == value }
  } else {
    every entry in @entries { entry.name != name }
  }

  @entries[try @entries.find_where(entry => entry.name == name)].value
}

pub spec fn Page.has_no_name_twice(self) -> Bool {
  every i in 0..@entries.size {
    every j in 0..i { @entries[i].name != @entries[j].name }
  }
}

// Whether a hash's position is from the page's cursor up to the next.
pub spec fn Page.spans(self, cursor: u64, hash: u64) -> Bool {
  cursor <= position_of(hash) and if @next is some(end) { position_of(hash) < end } else { true }
}

pub spec fn has_true_hash(name: Name, layout: Layout, directory: DirectoryId) -> Bool {
  opaque

  name.bytes.size <= Size.max_items() and name.hash == layout.hash(directory, name.bytes)
}

// Whether a page has just this partition's names, from the cursor on. An entry has no hash, so that
// can only be said of a partition that keeps each name under its own.
pub spec fn is_page_of(
  page: Page,
  holder: Partition,
  cursor: u64,
  layout: Layout,
  directory: DirectoryId,
) -> Bool {
  opaque

  has_true_hashes = every name: Name {
    holder.value_of(name) is none or has_true_hash(name, layout, directory)
  }

  if not (holder.is_sound() and has_true_hashes) { return true }
  page.next == holder.range.end() and page.has_no_name_twice() and every name: Name {
    if has_true_hash(name, layout, directory) {
      page.value_of(name.bytes)
        == if position_of(name.hash) >= cursor { holder.value_of(name) } else { none }
    }
  }
}

proof fn hashes_can_be_left_out(
  page: Page,
  records: [Record],
  layout: Layout,
  directory: DirectoryId,
) {
  require page.entries.size == records.size
  require every i, record in records {
    page.entries[i].name == record.name and page.entries[i].value == record.value
  }

  claim if are_distinct(records)
      and every record in records { has_true_hash(record.full_name(), layout, directory) } {
    page.has_no_name_twice() and every name: Name {
      if has_true_hash(name, layout, directory) {
        page.value_of(name.bytes) == value_among(records, name)
      }
    }
  }
}
