// A master has the most versions, and each names the most sources. On the built server, a page of
// its copies has to be found without walking all of those for each one. Its last version has to
// be deleted in time, and then the whole file.
import json { Json }
import tasks
import ./harness { Site, Stored, upload_of }

data FilePage is Json { files: List<Stored> }

const most_versions = 10_000
const most_sources = 10

fn merge(head: Site, text: Str, sources: [Text]) -> Text {
  path: Url = "/files/head-office/merged?made_from={sources.join(",")}"
  head.api.request(path, upload_of(text)).parse_json<Stored>().version
}

fn main() {
  server = harness.start()
  head = server.head_office()

  unrelated = head.upload("merged", "unrelated")
  first = List.filled_by(most_sources, n => head.upload("merged", "first {n}"))
  var latest = copy first
  for round in 2..most_versions / most_sources {
    latest = tasks.map_index(most_sources, n => merge(head, "{round} {n}", latest))
  }

  last = merge(head, "last", latest)
  for n in 0..200 { head.copy_file("merged", "merged-{n}") }
  for (version, expected) in [(unrelated, 0), (first[0], 200)] {
    if merge(head, "last", first) != last { panic("the same bytes made another version") }
    head.withdraw(version)
    page = head.api.get_json<FilePage>("/files?prefix=head-office/merged-&only=blocked&limit=200")
    if page.files.size != expected { panic("the wrong copies of a merge are blocked") }
  }

  head.delete_version(unrelated)
  _ = head.upload("merged", "corrected")
  if head.try_delete("/versions/{latest[0]}") != 409 { panic("a source was deleted") }
  head.delete_version(last)
  for n in 0..200 { head.delete("merged-{n}") }
  head.delete("merged")

  server.stop()
}
