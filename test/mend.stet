// Mends the largest file on the built server, and downloads a card while it's uploaded over and
// over. A scene never frees stored bytes between a download's finding and opening them, but this
// does.
import io
import tasks
import web
import ./harness { Site, largest_file }

const blobs: Path = "data/blobs"

fn serves(head: Site, path: Url, bytes: [u8]) -> Bool {
  head.api.send(path, web.Request { max_body: largest_file }) is :response(reply)
    and reply.status == 200
    and reply.body == bytes
}

fn race(head: Site) {
  sign = "Open at 7"
  version = head.upload("sign", sign)
  _ = tasks.map_index(
    12,
    i => for _ in 0..1000 {
      is_right = match i % 3 {
        0 => head.upload("sign", sign) == version
        1 => serves(head, "/files/head-office/sign", sign)
        else => serves(head, "/versions/{version}/content", sign)
      }

      if not is_right { panic("an upload of the same bytes disturbed a card") }
    },
  )
}

fn main() {
  var server = harness.start()
  head = server.head_office()

  poster = List.filled_by(largest_file, at => u8(at % 251))
  version = head.upload("poster", poster)
  server.stop()
  for name in io.list_names(blobs).filter(it => it.size == 32) {
    io.save(blobs.inside(name) else panic("{name} isn't a path"), poster[..4])
  }

  server.start_again()
  if serves(head, "/files/head-office/poster", poster) { panic("the poster wasn't damaged") }
  if head.upload("poster", poster) != version { panic("mending made another version") }
  server.kill_and_restart()
  if not serves(head, "/files/head-office/poster", poster) { panic("the poster wasn't mended") }

  race(head)
  server.stop()
}
