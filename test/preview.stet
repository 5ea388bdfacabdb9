// The built server answers a preview's fullest page, which is 10,000 of the longest paths.
import json { Json }
import tasks
import web
import ./harness { Site, Stored }

data Preview is Json { follow: List<Text> = [], blocked: List<Text> = [], next: Text? }

const fullest_page = 10_000
const longest_path = 1024
const folder = "head-office/"

// In JSON, each of these quotes takes two bytes.
fn long_name(n: Int) -> Text { n.zero_pad(5).pad_end(longest_path - folder.size, '"') }

fn long_path(n: Int) -> Text { folder + long_name(n) }

fn preview(head: Site, path: Url) -> Preview {
  head.api.request(path, web.Request { max_body: 32 << 20 }).parse_json<Preview>()
}

fn main() {
  server = harness.start()
  head = server.head_office()

  version = head.upload("rye", "v1")
  _ = tasks.map_index(
    50,
    batch => for n in 0..fullest_page / 50 { head.copy_file("rye", long_name(n * 50 + batch)) },
  )

  update = preview(head, "/preview/update/head-office/rye")
  if update.follow != List.filled_by(fullest_page, long_path) or update.next is not none {
    panic("the preview of the update is wrong")
  }

  // A withdrawal's first page has the master too.
  move = json.object().put("from", "head-office/rye").put("to", long_path(fullest_page))
  _ = head.api.post_json<Stored>("/move", move.finish())
  withdrawal = preview(head, "/preview/withdrawal/{version}")
  if withdrawal.blocked.count(path => path.size == longest_path) != fullest_page
      or withdrawal.next is none {
    panic("the preview of the withdrawal is wrong")
  }

  server.stop()
}
