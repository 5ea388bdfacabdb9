// One shop fills its quota with copies of a master, at the longest paths. Head office can still
// preview a change to that master, and list the copies that are blocked, on the built server. It
// takes about a minute:
//
//     stet build && PROGRAM=tmp/main stet run slow/wide.stet
import io
import json { Json }
import tasks
import web
import /test/harness { Server, Site, Stored }

data Preview is Json { follow: List<Text> = [], blocked: List<Text> = [], next: Text? }
data FilePage is Json { files: List<Stored>, next: Text? }

const url: Url = "http://127.0.0.1:8098"
const copies = 100_000

fn count_listed(head: Site, path: Url) -> Int {
  var listed = 0, from = ""
  loop {
    reply = head.api.request("{path}?from={from}", web.Request { max_body: 32 << 20 })
    page = reply.parse_json<Preview>()
    listed += page.follow.size + page.blocked.size
    from = page.next else return listed
  }
}

fn blocked_page(head: Site, from: Str) -> FilePage {
  head.api.get_json<FilePage>("/files?prefix=shop/&only=blocked&limit=200&from={from}")
}

fn main() {
  io.with_temp_folder(folder => fill_and_preview(harness.start_in(folder, url)))
}

fn fill_and_preview(server: Server) {
  (head, shop) = (server.head_office(), server.open_site("shop"))
  version = head.upload("rye", "v1")
  name = "\"".repeat(1000)  // In JSON, each of these takes two bytes.
  _ = tasks.map_index(
    50,
    batch => for n in 0..copies / 50 { shop.copy_file("rye", "{batch}-{n}{name}") },
  )

  if count_listed(head, "/preview/update/head-office/rye") != copies {
    panic("the preview of the update is wrong")
  }

  if count_listed(head, "/preview/withdrawal/{version}") != copies + 1 {
    panic("the preview of the withdrawal is wrong")
  }

  var page = blocked_page(head, "")
  for _ in 1..copies / 5000 {
    if not page.files.is_empty() { panic("a file is listed that isn't blocked") }
    page = blocked_page(head, page.next else break)
  }

  if page.next is not none { panic("a page ended too early") }
  head.withdraw(version)
  if blocked_page(head, "").files.size != 200 { panic("a page of blocked files isn't full") }

  server.stop(60s)
}
