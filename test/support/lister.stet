// Reads a folder's listing, a page at a time or all at once.
import splitdir { Client, Cluster, Entry }

// `entries` has those of all the pages so far.
pub data Lister { client: Client, cursor: u64? = 0, entries: List<Entry> = [] }

pub fn Lister.read_page(edit self, edit cluster: Cluster) {
  page = cluster.list(edit @client, @cursor else panic("there's another page"))
  @entries.extend(page.entries)
  @cursor = page.next
}

// Reads the pages that are left, and returns how many there were.
pub fn Lister.read_rest(edit self, edit cluster: Cluster) -> Int {
  var pages = 0
  while @cursor is not none {
    @read_page(edit cluster)
    pages += 1
  }

  pages
}

pub fn Lister.sorted_values(self) -> List<u64> { @entries.map(entry => entry.value).sorted() }
