// Runs the built server with the largest file, the most generations and versions, and a large chain
// of shops, and kills it to see that they're really on the disk.
import json { Json }
import tasks
import web
import ./harness { Site, largest_file }

data UpdatePreview is Json { follow: List<Text>, flagged: List<Text> }
data WithdrawalPreview is Json { blocked: List<Text> }

const generations = 100
const most_versions = 10_000
const shops = 5000

fn is_full(head: Site, name: Str, text: Str) -> Bool {
  head.try_upload(name, text) is :response(reply)
    and reply.status == 409
    and reply.body.contains("too_many_versions")
}

// Deleting one version makes room for one more. The rest are all deleted with their file, in one
// change, which has to fit in that change's time.
fn fill_and_delete(head: Site) {
  _ = head.upload("busy", "0 0")
  second = head.upload("busy", "0 1")

  // Uploading those two again makes no new version.
  _ = tasks.map_index(
    20,
    batch => for n in 0..most_versions / 20 { _ = head.upload("busy", "{batch} {n}") },
  )
  if not is_full(head, "busy", "more") { panic("a file took too many versions") }
  head.delete_version(second)
  _ = head.upload("busy", "more")
  if not is_full(head, "busy", "yet more") { panic("a deletion made too much room") }
  if head.api.send("/preview/update/head-office/busy", web.Request {}).status() != 409 {
    panic("a file has room for too many versions")
  }

  head.delete("busy")
}

// So does finding and remembering the blocked ones, even in the longest chain of edits.
fn block_and_delete(head: Site) {
  unsafe = head.upload("recalled", "nuts")
  head.copy_file("recalled", "chain")
  _ = tasks.map_index(
    20,
    batch => for n in 0..most_versions / 20 { _ = head.upload("chain", "{batch} {n}") },
  )
  head.withdraw(unsafe)
  _ = head.upload("recalled", "seeds")
  head.delete("chain")

  head.copy_file("recalled", "chain")
  if head.try_upload("chain", "19 499").status() != 403 { panic("a blocked edit came back") }

  for name in ["chain", "recalled"] { head.delete(name) }
}

fn main() {
  var server = harness.start()
  head = server.head_office()

  first = head.upload("card-0", "v1")
  for n in 1..=generations { head.copy_file("card-{n - 1}", "card-{n}") }
  _ = tasks.map_index(
    20,
    batch => for n in 0..shops / 20 { head.copy_file("card-1", "shop-{batch}-{n}") },
  )
  _ = head.upload("card-{generations}", "edited")

  update = head.api.get_json<UpdatePreview>("/preview/update/head-office/card-0")
  if update.follow.size != shops + generations - 1 or update.flagged.size != 1 {
    panic("the preview of the update is wrong")
  }

  fill_and_delete(head)
  block_and_delete(head)
  poster = List.filled_by(largest_file, at => u8(at % 251))
  _ = head.upload("card-0", poster)
  head.withdraw(first)

  server.kill_and_restart()
  if head.download("card-{generations - 1}") != poster { panic("the update didn't arrive whole") }
  blocked = head.api.get_json<WithdrawalPreview>("/preview/withdrawal/{first}").blocked
  if blocked != ["head-office/card-{generations}"] { panic("the wrong files are blocked") }
  status = head.api.send("/files/head-office/card-{generations}", web.Request {}).status()
  if status != 403 { panic("a blocked file wasn't refused") }

  server.stop()
}
