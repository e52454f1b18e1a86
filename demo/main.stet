// A chat service with a quiet channel and a busy one. Watch the busy one spread over the nodes, and
// a laptop that slept through it all catch up.
import splitdir { Client, Cluster }

const node_count = 6
const quiet_channel = 1
const busy_channel = 2
const busy_files = 200_000

fn main() {
  // A fixed key makes the output repeat. A real service would use Random.bytes(16).
  var cluster = Cluster.new("demo key, public", node_count)
  var quiet = cluster.open(quiet_channel), uploader = cluster.open(busy_channel)
  var laptop = cluster.open(busy_channel)

  print_row("files on each node", List.filled_by(node_count, node => "node {node}"), "partitions")
  upload(edit cluster, edit quiet, 0, 40)
  print_spread(cluster, "#book-club", quiet_channel)

  var uploaded = 0
  for total in [8000, 8001, 20_000, 50_000, busy_files] {
    upload(edit cluster, edit uploader, uploaded, total)
    uploaded = total
    print_spread(cluster, "#screenshots", busy_channel)
  }

  Console.print("\nThe uploader was redirected {uploader.redirects} times.")
  Console.print("A laptop wakes up with an empty map, and looks up every file:")
  catch_up(edit cluster, edit laptop)
}

fn file_name(number: Int) -> Text { "shot-{number}.png" }

fn upload(edit cluster: Cluster, edit client: Client, start: Int, end: Int) {
  for number in start..end { cluster.create(edit client, file_name(number), u64(number)) }
  cluster.settle()
}

fn catch_up(edit cluster: Cluster, edit laptop: Client) {
  var found = 0
  for number in 0..busy_files {
    before = laptop.redirects
    if cluster.lookup(edit laptop, file_name(number)) == u64(number) { found += 1 }
    if laptop.redirects > before {
      redirects = (laptop.redirects - before).with_noun("redirect", "redirects")
      Console.print(
        "  {file_name(number)}: {redirects}, and it knows {laptop.known_splits()} splits"
      )
    }
  }

  Console.print("It found {found.with_commas()} files, with a map of {laptop.map_size()} bytes.")
}

fn print_spread(cluster: Cluster, title: Str, channel: u64) {
  partitions = cluster.partitions(channel)
  var files = [0; node_count]
  for partition in partitions { files[partition.node] += partition.names }
  cells = files.map(count => if count == 0 { "-" } else { count.with_commas() })
  print_row(
    "{title.pad_end(12)} {files.sum().with_commas().pad_start(7)}",
    cells,
    "{partitions.size}",
  )
}

fn print_row(title: Str, cells: [Text], last: Str) {
  Console.print(
    title.pad_end(20) + cells.map(cell => cell.pad_start(8)).join("") + last.pad_start(12)
  )
}
