// Fills the built server's real quotas, of 100,000 versions and of 20 GiB, and sees that a copy can
// still be mended or go back to its parent's bytes, and that deleting a version makes room. It
// takes minutes, and 21 GiB of disk:
//
//     stet build && PROGRAM=tmp/main stet run slow/quota.stet
import io
import json { Json }
import tasks
import /test/harness { Server, Site }

data FileView is Json { status: Text, version: Text }

const url: Url = "http://127.0.0.1:8097"

fn upload(site: Site, name: Str, bytes: [u8], status: Int) {
  answered = site.try_upload(name, bytes).status()
  if answered != status {
    panic("{site.name}/{name} got {answered else 0}, and not {status}")
  }
}

fn describe_card(site: Site) -> FileView { site.api.get_json<FileView>("/info/{site.name}/rye") }

// `fill` has to use up the quota of a site that has stored one version, of four bytes.
fn try_full_site<E>(site: Site, refusal: Int, fill: fn(Site) fails E) {
  site.copy_file("rye", "rye")
  upload(site, "rye", "ours", 200)

  edited = describe_card(site).version
  fill(site)
  upload(site, "rye", "x", refusal)
  upload(site, "rye", "ours", 200)
  upload(site, "rye", "v1", 200)
  if describe_card(site).status != "following" { panic("{site.name}'s copy doesn't follow again") }

  site.delete_version(edited)
  upload(site, "rye", "mine", 200)
  upload(site, "rye", "x", refusal)
}

fn main() {
  io.with_temp_folder(folder => fill_quotas(harness.start_in(folder, url)))
}

fn fill_quotas(server: Server) {
  upload(server.head_office(), "rye", "v1", 201)

  try_full_site(server.open_site("many"), 507, site => {
    _ = tasks.map_index(
      41,
      file => for n in 0..99_999 / 41 {
        upload(site, "{file}", "{n}", if n == 0 { 201 } else { 200 })
      },
    )
  })

  try_full_site(server.open_site("large"), 403, site => {
    poster = List.filled(80 << 20, u8(0))
    for n in 1..256 { upload(site, "{n}", poster, 201) }
    upload(site, "256", poster[4..], 201)
  })

  server.stop(60s)
}
