// A scene runs the real server on a simulated network, disk and clock. This file starts that
// server, and has the scenes that try every route. The rest are in scenes/, by topic.
import tasks
import server/access_test { Customer }
import server/attachments
import server/request_search
import server/scenarios { kill, start }
import ./scenes/helpers {
  Bakery, Damage, Refusal, add_account, cards, copy_file, damage, delete_version, download, flagged,
  history_of, info, log_in, move_file, open_bakery, open_site, refusal_of, regions, save, save_from,
  server_settings, upload, upload_from, withdraw,
}

with scenarios

pub fn with_server(scene: fn()) { scenarios.run(main, settings: server_settings, scene) }

pub fn with_quota(quota: attachments.Options, scene: fn()) {
  options = saved_state.Options { ..store_options, files: quota }
  scenarios.run(() => {
    serve(options)
    0
  }, settings: server_settings, scene)
}

// The region's card is edited, and that uses up its quota of two versions or of eight bytes.
fn with_full_region(quota: attachments.Options, scene: fn(Bakery)) {
  with_quota(quota, () => {
    bakery = open_bakery()
    for text in ["ours", "mine"] {
      expect upload(bakery.north, "north/rye", text).status() == 200
    }

    scene(bakery)
  })
}

const two_versions = attachments.Options { max_files_per_owner: 2 }
const eight_bytes = attachments.Options { max_bytes_per_owner: 8 }

test "a site at its quota can store no more, until it deletes a file" {
  (quota, refusal) = each((two_versions, Refusal.too_many_files), (eight_bytes, Refusal.over_quota))
  with_full_region(quota, (Bakery { head, north, shop, .. }) => {
    expect refusal_of(upload(north, "north/rye", "x")) == refusal
    expect refusal_of(upload(north, "north/bun", "x")) == refusal
    expect cards(head) == "v1 | mine | mine" and download(head, "north/bun") == "not_found"
    expect upload(shop, "shop/bun", "x").status() == 201

    expect shop.delete("/files/shop/rye").status() == 204
    expect north.delete("/files/north/rye").status() == 204
    expect upload(north, "north/bun", "12345678").status() == 201
  })
}

test "a site at its quota can still go back to its parent's bytes, follow and copy" {
  with_full_region(each(two_versions, eight_bytes), (Bakery { head, north, .. }) => {
    expect upload(north, "north/rye", "ours").status() == 200
    _ = withdraw(head, info(head, "head-office/rye", "version"))
    _ = upload(head, "head-office/rye", "v2")
    expect cards(head) == "v2 | blocked | blocked"

    expect upload(north, "north/rye", "v2").text_at("status") == "following"
    expect cards(head) == "v2 | v2 | v2"
    expect copy_file(north, "north/rye", "north/spare").status() == 201
  })
}

test "deleting a blocked copy frees its quota, even on a full disk" {
  with_full_region(each(two_versions, eight_bytes), (Bakery { head, north, shop, .. }) => {
    _ = withdraw(head, info(head, "head-office/rye", "version"))
    expect shop.delete("/files/shop/rye").status() == 204
    scenarios.main_host().edit_disk(disk => disk.free_bytes = 0)
    expect upload(shop, "shop/bun", "x").status() == 507
    expect north.delete("/files/north/rye").status() == 204
    scenarios.main_host().edit_disk(disk => disk.free_bytes = 1 << 30)
    expect upload(north, "north/bun", "12345678").status() == 201
  })
}

test "head office at its quota makes room by deleting an old version, even on a full disk" {
  two_signs = attachments.Options { max_bytes_per_owner: 2 << 20 }
  (quota, refusal) = each((two_versions, Refusal.too_many_files), (two_signs, Refusal.over_quota))
  with_quota(quota, () => {
    head = log_in("admin")
    path = "head-office/sign"
    first = save(head, path, "a".repeat(1 << 20))
    _ = save(head, path, "b".repeat(1 << 20))
    correction = "c".repeat(1 << 20)
    expect refusal_of(upload(head, path, correction)) == refusal

    expect delete_version(head, first).status() == 204
    expect upload(head, path, correction).status() == 200
    expect refusal_of(upload(head, path, "d")) == refusal

    scenarios.main_host().edit_disk(disk => disk.free_bytes = 0)
    expect delete_version(head, history_of(head, path)[1]).status() == 204
  })
}

test "a region deletes a blocked edit on a full disk, and gets its quota back" {
  with_full_region(each(two_versions, eight_bytes), (Bakery { head, north, .. }) => {
    _ = withdraw(head, info(head, "head-office/rye", "version"))
    _ = save(north, "north/rye", "v1")
    scenarios.main_host().edit_disk(disk => disk.free_bytes = 0)
    for id in history_of(head, "north/rye") { expect delete_version(north, id).status() == 204 }
    scenarios.main_host().edit_disk(disk => disk.free_bytes = 1 << 30)
    expect upload(north, "north/bun", "12345678").status() == 201
  })
}

test "uploading a damaged card again mends it, even at the site's quota" {
  one_version = attachments.Options { max_files_per_owner: 1 }
  nine_bytes = attachments.Options { max_bytes_per_owner: 9 }
  with_quota(each(store_options.files, one_version, nine_bytes), () => {
    Bakery { head, .. } = open_bakery("rye", "Rye, salt", ["north"])
    v1 = info(head, "head-office/rye", "version")
    described = head.get("/versions/{v1}").body
    damage("Rye, salt", each(Damage.all))
    for site in ["head-office", "north"] { expect head.get("/files/{site}/rye").status() == 503 }

    expect save(head, "head-office/rye", "Rye, salt") == v1
    for _ in 0..2 {
      expect history_of(head, "head-office/rye") == [v1]
      expect head.get("/versions/{v1}").body == described
      expect cards(head, "rye", regions) == "Rye, salt | Rye, salt | not_found"
      expect head.get("/versions/{v1}/content").body == "Rye, salt"
      kill()
      start([])
    }
  })
}

// Each of these files is a copy of the one before.
table Holder | site: Str {
  master     | "head-office"
  spare      | "head-office"
  region     | "north"
  returned   | "head-office"
}

fn Holder.path(self) -> Text { "{@site}/{@name}" }

test "wherever a damaged version was made, its own site's upload leaves it whole" {
  with_server(() => {
    head = log_in("admin")
    north = open_site(head, "north")
    staff = Map.of(Holder.all, holder => (holder, if holder is :region { north } else { head }))
    _ = save(head, Holder.master.path(), "Card 1")
    for at in 1..Holder.all.size {
      (parent, holder) = (Holder.all[at - 1], Holder.all[at])
      expect copy_file(staff[holder], parent.path(), holder.path()).status() == 201
    }

    // The last upload may keep a version, go back to one, follow again or make a new one.
    editor = each(Holder.all)
    for n in 2..=each(2, 3) { _ = save(staff[editor], editor.path(), "Card {n}") }
    damage("Card", :removed)
    (holder, text) = (each(Holder.all), each("Card 1", "Card 2"))
    version = save(staff[holder], holder.path(), text)

    if head.get("/versions/{version}").text_at("made_in.path").starts_with("{holder.site}/") {
      expect download(head, holder.path()) == text
      expect head.get("/versions/{version}/content").body == text
    }
  })
}

test "a mended version counts once, and another site's upload doesn't take it over" {
  (quota, refusal) = each((two_versions, Refusal.too_many_files), (eight_bytes, Refusal.over_quota))
  with_full_region(quota, (Bakery { head, north, shop, .. }) => {
    for _ in 0..6 {
      damage("mine", :removed)
      expect upload(north, "north/rye", "mine").status() == 200
    }

    expect upload(shop, "shop/rye", "mine").text_at("status") == "following"
    expect cards(head) == "v1 | mine | mine"
    expect refusal_of(upload(north, "north/bun", "x")) == refusal
    for text in ["buns", "pies"] { expect upload(shop, "shop/{text}", text).status() == 201 }

    mine = info(head, "north/rye", "version")
    _ = save(north, "north/rye", "ours")
    expect delete_version(north, mine).status() == 204
    expect upload(north, "north/bun", "buns").status() == 201
  })
}

test "a card that's uploaded over and over can be downloaded all the while" {
  with_server(() => {
    Bakery { head, north, .. } = open_bakery("sign", "Open at 7", [])
    _ = tasks.map_index(
      2,
      i => for _ in 0..200 {
        if i == 0 {
          expect upload(head, "head-office/sign", "Open at 7").status() == 200
        } else {
          expect download(north, "head-office/sign") == "Open at 7"
        }
      },
    )

    expect history_of(head, "head-office/sign").size == 1
  })
}

// `simulate` runs these many times. With `only: []`, just the order of the server's tasks changes.
test "an edit that races an update is kept" {
  with_server(() => {
    Bakery { head, north, .. } = open_bakery()
    v1 = info(head, "head-office/rye", "version")
    replies = simulate(only: [], () => tasks.map_index(2, i => {
      if i == 0 {
        upload(north, "north/rye", "ours")
      } else {
        upload(head, "head-office/rye", "v2")
      }
    }))

    expect replies.all(reply => reply.status() == 200)
    expect cards(head) == "v2 | ours | ours"
    edited_first = head.get("/history/north/rye").text_at("versions.0.edit_of") == v1
    expect flagged(head) == if edited_first { "north shop" } else { "" }
  })
}

test "an edit or a copy that races a withdrawal doesn't escape it" {
  with_server(() => {
    Bakery { head, north, shop, .. } = open_bakery()
    v1 = info(head, "head-office/rye", "version")
    replies = simulate(only: [], () => tasks.map_index(3, i => match i {
      0 => withdraw(head, v1)
      1 => upload(north, "north/rye", "ours")
      else => copy_file(shop, "shop/rye", "shop/spare")
    }))

    expect cards(head) == "blocked | blocked | blocked"
    expect download(head, "shop/spare")
      == if replies[2].status() == 201 { "blocked" } else { "not_found" }
  })
}

test "a merge only catches up if the parent still has that version when the upload ends" {
  with_server(() => {
    Bakery { head, north, .. } = open_bakery()
    ours = save(north, "north/rye", "ours")
    v2 = save(head, "head-office/rye", "v2")
    replies = tasks.map_index(2, i => {
      if i == 0 {
        return upload_from(north.with_slow_body(10s), "north/rye", "merged", [ours, v2])
      }

      scenarios.wait(5s)
      upload(head, "head-office/rye", "v3")
    })

    expect replies.all(reply => reply.status() == 200)
    expect flagged(head) == "north shop"
    _ = save(head, "head-office/rye", "v2")
    expect flagged(head) == "north shop"
  })
}

test "a merge that's sent twice, and races a withdrawal of its source, doesn't escape it" {
  with_server(() => {
    Bakery { head, north, .. } = open_bakery()
    ours = save(north, "north/rye", "ours")
    v2 = save(head, "head-office/rye", "v2")
    replies = simulate(only: [], () => tasks.map_index(3, i => {
      if i == 2 {
        withdraw(head, v2)
      } else {
        upload_from(north, "north/rye", "merged", [ours, v2])
      }
    }))

    expect replies.all(reply => reply.status() == 200 or refusal_of(reply) == :blocked)
    is_merged = replies[..2].any(reply => reply.status() == 200)
    expect cards(head)
      == if is_merged { "blocked | blocked | blocked" } else { "blocked | ours | ours" }
    expect head.get("/history/north/rye").int_at("versions.size") == if is_merged { 2 } else { 1 }
  })
}

test "an upload of a blocked edit that races the deletion of its copy is refused" {
  with_server(() => {
    Bakery { head, north, south, .. } = open_bakery("rye", "v1", regions)
    v1 = info(head, "head-office/rye", "version")
    _ = save(north, "north/rye", "ours")
    _ = withdraw(head, v1)
    _ = save(head, "head-office/rye", "v2")
    replies = simulate(only: [], () => tasks.map_index(2, i => {
      if i == 0 { north.delete("/files/north/rye") } else { upload(south, "south/rye", "ours") }
    }))

    expect replies[0].status() == 204 and refusal_of(replies[1]) == :blocked
    expect cards(head, "rye", regions) == "v2 | not_found | v2"
  })
}

test "of a copy and a deletion of its parent, exactly one succeeds" {
  with_server(() => {
    Bakery { north, shop, .. } = open_bakery()
    statuses = simulate(only: [], () => tasks.map_index(2, i => {
      if i == 0 {
        copy_file(north, "shop/rye", "north/back").status()
      } else {
        shop.delete("/files/shop/rye").status()
      }
    }))

    expect statuses == [201, 409] or statuses == [404, 204]
  })
}

test "of a version's deletion and an upload that names it, exactly one succeeds" {
  with_server(() => {
    Bakery { head, north, .. } = open_bakery()
    v1 = info(head, "head-office/rye", "version")
    _ = save(head, "head-office/rye", "v2")
    replies = simulate(only: [], () => tasks.map_index(2, i => {
      if i == 0 { delete_version(head, v1) } else { upload_from(north, "north/rye", "ours", [v1]) }
    }))

    if replies[0].status() == 204 {
      expect refusal_of(replies[1]) == :bad_source and cards(head) == "v2 | v2 | v2"
    } else {
      expect refusal_of(replies[0]) == :in_use and cards(head) == "v2 | ours | ours"
    }
  })
}

test "a copy that goes back to a version as it's deleted has those bytes either way" {
  with_server(() => {
    Bakery { head, north, .. } = open_bakery()
    v1 = info(head, "head-office/rye", "version")
    _ = save(head, "head-office/rye", "v2")
    replies = simulate(only: [], () => tasks.map_index(2, i => {
      if i == 0 { delete_version(head, v1) } else { upload(north, "north/rye", "v1") }
    }))

    is_back = replies[1].text_at("version") == v1
    expect if is_back { refusal_of(replies[0]) == :in_use } else { replies[0].status() == 204 }
    expect cards(head) == "v2 | v1 | v1"
  })
}

test "a version that's deleted, withdrawn and downloaded at once is refused only if it was withdrawn" {
  with_server(() => {
    Bakery { head, north, .. } = open_bakery()
    v1 = info(head, "head-office/rye", "version")
    _ = save(head, "head-office/rye", "v2")
    replies = simulate(only: [], () => tasks.map_index(3, i => match i {
      0 => delete_version(head, v1)
      1 => withdraw(head, v1)
      else => north.get("/versions/{v1}/content")
    }))

    expect replies[0].status() == 204 and replies[1].status() is 200 | 404
    expect replies[2].body == "v1"
      or replies[2].status() == 404
      or refusal_of(replies[2]) == :blocked
    expect upload(north, "north/rye", "v1").status()
      == if replies[1].status() == 200 { 403 } else { 200 }
  })
}

test "a download that races an upload of the same bytes gets them" {
  with_server(() => {
    Bakery { head, north, .. } = open_bakery()
    v1 = info(head, "head-office/rye", "version")
    replies = simulate(only: [], () => tasks.map_index(4, i => match i {
      0 => north.get("/files/north/rye")
      1 => north.get("/versions/{v1}/content")
      else => upload(head, "head-office/rye", "v1")
    }))

    expect replies.all(reply => reply.status() == 200)
    expect replies[..2].all(reply => reply.body == "v1")
  })
}

test "whatever fails, an upload of the same bytes never damages a card, and mends it if accepted" {
  set_time_limit(5m)
  with_server(() => {
    Bakery { head, .. } = open_bakery()
    was_damaged = each(false, true)
    if was_damaged { damage("v1", :changed) }
    uploaded = simulate(() => upload(head, "head-office/rye", "v1"))

    if uploaded.end is :status(200) or not was_damaged { expect cards(head) == "v1 | v1 | v1" }
    expect history_of(head, "head-office/rye").size == 1
  })
}

test "whatever fails, a blocked version is deleted whole or not at all, and stays refused" {
  set_time_limit(5m)
  with_server(() => {
    Bakery { head, .. } = open_bakery()
    v1 = info(head, "head-office/rye", "version")
    v2 = save_from(head, "head-office/rye", "v2", [v1])
    v3 = save(head, "head-office/rye", "v3")
    _ = withdraw(head, v1)
    deleted = simulate(() => delete_version(head, v2))

    is_kept = head.get("/versions/{v2}").status() == 200
    if deleted.end is :status(204) { expect not is_kept }
    expect history_of(head, "head-office/rye") == if is_kept { [v3, v2, v1] } else { [v3, v1] }
    expect refusal_of(upload(head, "head-office/rye", "v2")) == :blocked
    expect cards(head) == "v3 | v3 | v3"
  })
}

// This has a crash, a power loss, a full disk or a failed sync at each write in turn.
test "whatever fails, an update or a withdrawal reaches every follower or none" {
  set_time_limit(5m)
  with_server(() => {
    Bakery { head, .. } = open_bakery()
    v1 = info(head, "head-office/rye", "version")
    (withdrawn, updated) =
      simulate(() => (withdraw(head, v1), upload(head, "head-office/rye", "v2")))

    is_withdrawn = head.get("/versions/{v1}").json_at("blocked_by") != "null"
    if withdrawn.end is :status(200) { expect is_withdrawn }
    is_updated = info(head, "head-office/rye", "version") != v1
    if updated.end is :status(200) { expect is_updated }
    expect cards(head)
      == if is_updated {
        "v2 | v2 | v2"
      } else if is_withdrawn {
        "blocked | blocked | blocked"
      } else {
        "v1 | v1 | v1"
      }
  })
}

// Sends each route a request that works, for the next two tests to copy and vary.
fn set_up_site(name: Str) -> Customer {
  head = log_in("admin")
  site = open_site(head, name)
  _ = upload(head, "head-office/{name}", "{name} v1")
  _ = copy_file(site, "head-office/{name}", "{name}/rye")
  _ = copy_file(site, "{name}/rye", "{name}/spare")
  _ = move_file(site, "{name}/spare", "{name}/window")
  version = upload(site, "{name}/rye", "{name}'s own").text_at("version")
  _ = upload_from(site, "{name}/rye", "{name}'s merge", [version])
  for path in ["files", "info", "history", "preview/update"] { _ = site.get("/{path}/{name}/rye") }
  _ = site.get("/files?only=flagged")
  _ = site.get("/preview/withdrawal/{version}")
  _ = site.get("/versions/{version}/content")
  _ = withdraw(head, upload(site, "{name}/old", "{name}'s old card").text_at("version"))
  _ = site.delete("/files/{name}/old")
  mistake = save(site, "{name}/sign", "{name}'s mistake")
  _ = upload(site, "{name}/sign", "{name}'s sign")
  _ = delete_version(site, mistake)
  _ = add_account(head, "{name}-leaver", name)
  _ = head.delete("/accounts/{name}-leaver")
  Customer { people: [site], staff: [head], staff_only: ["/accounts/*", "/versions/:id/withdraw"] }
}

// Every site may read every file, so this looks for a stranger getting in, or a site doing what's
// only for head office.
test "each route keeps out those who may not use it" {
  set_time_limit(5m)
  access_test.run(with_server, set_up_site, [:shared("/*")])
}

test "no sequence of requests breaks a rule or panics" (seed: request_search.Seed) {
  request_search.run(with_server, seed, set_up_site)
}
