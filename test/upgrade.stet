// Starts the built server on old-data/, which was written by a build that kept each withdrawal in
// its version. All of its files are head office's:
//
//     pie     a master that said "Pie", and then took north's bytes
//     north   a copy of it, edited to "Pie, pecans", which was withdrawn for "Nuts"
//     south   a copy of it, edited to "Pie, lemon"
//     other   another master, with north's bytes
import io
import json { Json }
import ./harness { Site }

const old_data = embed "old-data/"
const data_folder: Path = "data"

data Block is Json { reason: Text }
data FileRef is Json { path: Text }
data FileView is Json { version: Text, blocked_by: Block?, flagged_by: FileRef? }

fn describe(head: Site, name: Str) -> FileView {
  head.api.get_json<FileView>("/info/head-office/{name}")
}

fn check_blocks(head: Site) {
  if describe(head, "pie").blocked_by?.reason != some("Nuts") { panic("the master isn't blocked") }
  for (name, text) in [("south", "Pie, lemon"), ("other", "Pie, pecans")] {
    if head.download(name) != text { panic("{name} isn't served") }
  }
}

// An edit that was stored then still knows which version it left.
fn check_rollback(head: Site) {
  if describe(head, "south").flagged_by is none { panic("a flag was lost") }
  _ = head.upload("pie", "Pie")
  if describe(head, "south").flagged_by is not none { panic("a rollback didn't clear its flag") }
}

fn main() {
  io.make_folders("data/blobs")
  for (name, bytes) in old_data {
    io.save(data_folder.inside(name) else panic("{name} isn't a path"), bytes)
  }

  var server = harness.start(adds_admin: false)
  head = server.head_office()
  check_blocks(head)

  north = describe(head, "north")
  if north.blocked_by is none { panic("the withdrawal was lost") }
  head.withdraw(north.version, "Again")
  head.delete("north")

  server.kill_and_restart()
  check_blocks(head)
  check_rollback(head)
  server.stop()
}
