// A scene runs the real server on a simulated network, disk and clock. This file starts that
// server, and has the scenes that try every route. The rest are in scenes/, by topic.
import json
import tasks
import server/access_test { Customer }
import server/attachments
import server/request_search
import server/scenarios { anonymous, kill, start }
import ./scenes/helpers {
  Bakery, Damage, Refusal, add_account, cards, copy_file, damage, delete_version, download, flagged,
  flagged_by, history_of, info, log_in, move_file, open_bakery, open_site, paths_in, refusal_of,
  regions, save, save_from, server_settings, upload, upload_from, withdraw,
}

with scenarios

pub fn with_server(scene: fn()) { scenarios.run(main, settings: server_settings, scene) }

pub fn with_quota(quota: attachments.Options, scene: fn()) {
  options = saved_state.Options { ..store_options, files: quota }
  scenarios.run(() => {
    serve(options)
    0
  }, settings: server_settings, scene)
}

test "a withdrawal blocks every follower until the master is corrected" {
  with_server(() => {
    Bakery { head, north, shop, .. } = open_bakery()
    v1 = info(head, "head-office/rye", "version")
    expect withdraw(north, v1).status() == 403
    expect withdraw(head, "unknown").status() == 404
    expect withdraw(head, v1).text_at("blocked_by.version") == v1
    expect cards(head) == "blocked | blocked | blocked"
    expect info(shop, "shop/rye", "blocked_by.reason") == "undeclared nuts"
    expect refusal_of(copy_file(shop, "shop/rye", "shop/spare")) == :blocked
    expect refusal_of(upload(shop, "shop/rye", "v1, edited")) == :blocked

    _ = upload(head, "head-office/rye", "v2")
    expect cards(head) == "v2 | v2 | v2"
  })
}

test "edits of a withdrawn version are blocked, even after the master has moved on" {
  with_server(() => {
    Bakery { head, north, shop, .. } = open_bakery()
    v1 = info(head, "head-office/rye", "version")
    for text in ["ours", "ours again"] { _ = upload(north, "north/rye", text) }
    _ = upload(shop, "shop/rye", "mine")
    _ = upload(head, "head-office/rye", "v2")
    _ = withdraw(head, v1)
    expect cards(head) == "v2 | blocked | blocked"

    // Each site gets out by going back to its parent's bytes.
    _ = upload(north, "north/rye", "v2")
    expect cards(head) == "v2 | v2 | blocked"
    _ = upload(shop, "shop/rye", "v2")
    expect cards(head) == "v2 | v2 | v2"
  })
}

test "a withdrawal spares earlier edits, ancestors, and an unrelated file with the same bytes" {
  with_server(() => {
    Bakery { head, north, shop, .. } = open_bakery()
    _ = upload(shop, "shop/rye", "mine")
    _ = upload(north, "north/lookalike", "v2")
    _ = withdraw(head, upload(head, "head-office/rye", "v2").text_at("version"))
    expect cards(head) == "blocked | blocked | mine"
    expect download(head, "north/lookalike") == "v2"

    _ = upload(head, "head-office/rye", "v3")
    _ = withdraw(head, upload(north, "north/rye", "ours").text_at("version"))
    expect cards(head) == "v3 | blocked | mine"
  })
}

test "uploading a saved download doesn't get round a withdrawal, before it or after" {
  with_server(() => {
    Bakery { head, north, shop, .. } = open_bakery()
    v1 = info(head, "head-office/rye", "version")
    _ = upload(head, "head-office/rye", "v2")
    _ = upload(shop, "shop/rye", "v1")
    _ = withdraw(head, v1)
    expect cards(head) == "v2 | v2 | blocked"
    expect refusal_of(upload(north, "north/rye", "v1")) == :blocked
    expect refusal_of(upload(head, "head-office/rye", "v1")) == :blocked
  })
}

test "a saved download doesn't get round a withdrawal if head office adopted a region's bytes" {
  with_server(() => {
    Bakery { head, north, shop, .. } = open_bakery()
    edited = upload(north, "north/rye", "ours").text_at("version")
    adopted = upload(head, "head-office/rye", "ours").text_at("version")
    _ = upload(north, "north/rye", "ours")
    _ = upload(head, "head-office/rye", "v3")

    // The shop has had both versions, and may have saved either.
    expect upload(shop, "shop/rye", "ours").status() == 200
    unsafe = each(edited, adopted)
    expect head.get("/preview/withdrawal/{unsafe}").body == `{"blocked":["shop/rye"]}`
    _ = withdraw(head, unsafe)
    expect cards(head) == "v3 | v3 | blocked"
  })
}

test "a withdrawal finds an update that a region merged, even if it first uploaded that while flagged" {
  with_server(() => {
    Bakery { head, north, .. } = open_bakery()
    v1 = info(head, "head-office/rye", "version")
    _ = upload(north, "north/rye", "ours")
    v2 = upload(head, "head-office/rye", "v2").text_at("version")
    merged = upload(north, "north/rye", "v2, our way").text_at("version")

    // That left it flagged, so it uploads its parent's bytes, and then its edit.
    for text in ["v2", "v2, our way"] { expect upload(north, "north/rye", text).status() == 200 }
    expect flagged(head) == ""

    _ = upload(head, "head-office/rye", "v3")
    _ = withdraw(head, each(v1, merged, v2))
    expect cards(head) == "v3 | blocked | blocked"
  })
}

test "a withdrawal spares a copy that tries the update, and goes back to its older edit" {
  with_server(() => {
    Bakery { head, north, .. } = open_bakery()
    _ = upload(north, "north/rye", "ours")
    v2 = upload(head, "head-office/rye", "v2").text_at("version")
    _ = upload(north, "north/rye", "v2")
    if each(false, true) { _ = withdraw(head, v2) }
    expect upload(north, "north/rye", "ours").status() == 200
    _ = withdraw(head, v2)
    expect cards(head) == "blocked | ours | ours"
  })
}

test "withdrawing a repeat blocks what was made from the same bytes, and names the first of them" {
  with_server(() => {
    Bakery { head, north, shop, .. } = open_bakery()
    _ = upload(north, "north/rye", "ours")
    _ = upload(head, "head-office/rye", "v2")
    merged = upload(north, "north/rye", "v2, our way").text_at("version")
    _ = upload(shop, "shop/rye", "mine")
    for text in ["v2", "v2, our way"] { _ = upload(north, "north/rye", text) }
    expect head.get("/history/north/rye").text_at("versions.0.repeats.0") == merged

    // This second repeat has a source in the master too.
    adopted = upload(head, "head-office/rye", "v2, our way").text_at("version")
    _ = upload(head, "head-office/rye", "v4")
    repeat = upload(north, "north/rye", "v2, our way").text_at("version")
    expect head.get("/preview/withdrawal/{repeat}").body == `{"blocked":["north/rye","shop/rye"]}`
    expect withdraw(head, repeat).text_at("blocked_by.version") == merged
    expect cards(head) == "v4 | blocked | blocked"
    expect head.get("/versions/{adopted}").text_at("blocked_by.version") == merged
  })
}

test "a withdrawal blocks the same bytes in the whole family, and in no other" {
  with_server(() => {
    Bakery { head, north, south, shop } = open_bakery("tart", "Tart", ["north", "south", "shop"])
    edited = save(north, "north/tart", "Tart, pecans")
    _ = save(shop, "shop/tart", "Tart, pecans, cream")
    _ = save(south, "south/tart", "Tart, lemon")
    _ = save(south, "south/own", "Tart, pecans")
    adopted = save(head, "head-office/tart", "Tart, pecans")

    unsafe = each(adopted, edited)
    expect head.get("/preview/withdrawal/{unsafe}").body
      == `{"blocked":["head-office/tart","north/tart","shop/tart"]}`
    _ = withdraw(head, unsafe, "Pecans")
    for path in ["head-office/tart", "north/tart", "shop/tart"] {
      expect refusal_of(head.get("/files/{path}")) == :blocked
      expect info(head, path, "blocked_by.reason") == "Pecans"
      expect info(head, path, "blocked_by.version") == unsafe
    }

    for version in [adopted, edited] {
      expect refusal_of(head.get("/versions/{version}/content")) == :blocked
    }

    expect download(head, "south/tart") == "Tart, lemon"
    expect download(head, "south/own") == "Tart, pecans"
  })
}

test "deleting the copy whose version was withdrawn unblocks nothing" {
  with_server(() => {
    Bakery { head, north, .. } = open_bakery("pie", "Pie", regions)
    edited = save(north, "north/pie", "Pie, pecans")
    adopted = save(head, "head-office/pie", "Pie, pecans")
    _ = withdraw(head, edited, "Nuts")
    expect cards(head, "pie", regions) == "blocked | blocked | blocked"

    expect north.delete("/files/north/pie").status() == 204
    expect cards(head, "pie", regions) == "blocked | not_found | blocked"
    for path in ["head-office/pie", "south/pie"] {
      expect info(head, path, "blocked_by.reason") == "Nuts"
      expect info(head, path, "blocked_by.version") == adopted
    }

    expect upload(head, "head-office/pie", "Pie").status() == 200
    expect cards(head, "pie", regions) == "Pie | not_found | Pie"
  })
}

test "a copy can go back to its parent's bytes even if they're withdrawn" {
  with_server(() => {
    Bakery { head, north, .. } = open_bakery("sign", "Sign", ["north"])
    _ = save(north, "north/sign", "Sign, north")
    _ = withdraw(head, save(head, "head-office/sign", "Sign 2"))
    expect download(head, "north/sign") == "Sign, north"

    reply = upload(north, "north/sign", "Sign 2")
    expect reply.status() == 200 and reply.text_at("status") == "following"
    expect refusal_of(head.get("/files/north/sign")) == :blocked
    _ = save(head, "head-office/sign", "Sign 3")
    expect download(head, "north/sign") == "Sign 3"
  })
}

test "a family refuses withdrawn bytes through a deletion and a restart, until its master goes" {
  with_server(() => {
    Bakery { head, north, .. } = open_bakery("bun", "Bun", ["north"])
    _ = withdraw(head, save(north, "north/bun", "Bun, almonds"))
    _ = copy_file(north, "head-office/bun", "north/second")
    expect refusal_of(upload(north, "north/second", "Bun, almonds")) == :blocked
    for name in ["bun", "second"] { expect north.delete("/files/north/{name}").status() == 204 }
    kill()
    start([])

    expect copy_file(north, "head-office/bun", "north/bun").status() == 201
    expect refusal_of(upload(north, "north/bun", "Bun, almonds")) == :blocked
    expect refusal_of(upload(head, "head-office/bun", "Bun, almonds")) == :blocked
    expect cards(head, "bun", regions) == "Bun | Bun | not_found"
    expect upload(north, "north/bun", "Bun, raisins").status() == 200
    expect upload(north, "north/own", "Bun, almonds").status() == 201

    expect north.delete("/files/north/bun").status() == 204
    expect head.delete("/files/head-office/bun").status() == 204
    expect upload(head, "head-office/bun", "Bun, almonds").status() == 201
    expect download(head, "head-office/bun") == "Bun, almonds"
  })
}

test "every copy refuses a blocked edit, even once the copy that held it is deleted" {
  with_server(() => {
    Bakery { head, north, .. } = open_bakery("rye", "Rye, nuts", ["north"])
    unsafe = info(head, "head-office/rye", "version")
    _ = save(north, "north/rye", "Rye, nuts, salt")
    _ = withdraw(head, unsafe)
    _ = save(head, "head-office/rye", "Rye")
    _ = copy_file(north, "head-office/rye", "north/rye2")
    expect refusal_of(upload(north, "north/rye2", "Rye, nuts, salt")) == :blocked

    for name in ["rye", "rye2"] { expect north.delete("/files/north/{name}").status() == 204 }
    if each(false, true) {
      kill()
      start([])
    }

    _ = copy_file(north, "head-office/rye", "north/rye")
    expect refusal_of(upload(north, "north/rye", "Rye, nuts, salt")) == :blocked
    expect info(head, "north/rye", "status") == "following"
    expect upload(north, "north/rye", "Rye, salt").status() == 200
  })
}

test "a master may take a blocked edit as its correction, and its copies may then go back to that" {
  with_server(() => {
    Bakery { head, north, south, .. } = open_bakery("loaf", "Loaf, nuts", regions)
    unsafe = info(head, "head-office/loaf", "version")
    _ = save(north, "north/loaf", "Loaf")
    _ = withdraw(head, unsafe)
    expect cards(head, "loaf", regions) == "blocked | blocked | blocked"

    expect upload(head, "head-office/loaf", "Loaf").status() == 200
    expect cards(head, "loaf", regions) == "Loaf | blocked | Loaf"
    expect upload(north, "north/loaf", "Loaf").text_at("status") == "following"
    expect cards(head, "loaf", regions) == "Loaf | Loaf | Loaf"

    _ = save(head, "head-office/loaf", "Loaf, seeds")
    reply = upload(south, "south/loaf", "Loaf")
    expect reply.status() == 200 and reply.text_at("status") == "edited"
    expect download(head, "south/loaf") == "Loaf"
  })
}

test "an edit that was deleted before it was blocked is forgotten" {
  with_server(() => {
    Bakery { head, north, south, .. } = open_bakery("rye", "Rye, nuts", regions)
    unsafe = info(head, "head-office/rye", "version")
    _ = save(north, "north/rye", "Rye, nuts, salt")
    expect north.delete("/files/north/rye").status() == 204
    _ = withdraw(head, unsafe)
    _ = save(head, "head-office/rye", "Rye")
    expect upload(south, "south/rye", "Rye, nuts, salt").status() == 200
  })
}

test "a recall finds a master's later version and a region's merge, and both can be redone" {
  with_server(() => {
    Bakery { head, north, .. } = open_bakery("rye", "Rye, salt", ["north", "south", "shop"])
    v1 = info(head, "head-office/rye", "version")
    n1 = save(north, "north/rye", "Rye, sea salt")
    v2 = save_from(head, "head-office/rye", "Rye, salt, nuts", [v1])
    expect paths_in(head.get("/files?only=flagged")) == "north/rye shop/rye"

    n2 = save_from(north, "north/rye", "Rye, sea salt, nuts", [n1, v2])
    merged = head.get("/versions/{n2}")
    expect merged.json_at("made_from") == json.encode([n1, v2])
      and merged.json_at("edit_of") == "null"
    expect paths_in(head.get("/files?only=flagged")) == ""
    expect download(head, "shop/rye") == "Rye, sea salt, nuts"
    expect save_from(north, "north/rye", "Rye, sea salt, nuts", [n1, v2]) == n2
    expect head.get("/history/north/rye").int_at("versions.size") == 2

    v3 = save_from(head, "head-office/rye", "Rye, salt, nuts. 40 min", [v2])
    expect paths_in(head.get("/files?only=flagged")) == "north/rye shop/rye"
    all_four = ["head-office/rye", "north/rye", "shop/rye", "south/rye"]
    expect head.get("/preview/withdrawal/{v2}").json_at("blocked") == json.encode(all_four)
    _ = withdraw(head, v2)
    expect paths_in(head.get("/files?only=blocked")) == all_four.join(" ")
    expect head.get("/versions/{n1}/content").body == "Rye, sea salt"

    expect refusal_of(upload_from(head, "head-office/rye", "Rye, salt, seeds", [v3])) == :blocked
    expect refusal_of(head.get("/preview/update/head-office/rye?made_from={v3}")) == :blocked
    expect refusal_of(upload_from(head, "head-office/rye", "Rye, salt, nuts. 40 min", [v1]))
      == :blocked
    v4 = save_from(head, "head-office/rye", "Rye, salt, seeds", [v1])
    expect download(head, "south/rye") == "Rye, salt, seeds"
    expect refusal_of(upload(north, "north/rye", "Rye, sea salt, seeds")) == :blocked
    expect refusal_of(upload_from(north, "north/rye", "Rye, sea salt, seeds", [n2, v4])) == :blocked
    expect refusal_of(upload_from(north, "north/rye", "Rye, sea salt, nuts", [v4])) == :blocked
    expect north.get("/preview/update/north/rye?made_from={n1},{v4}").body
      == `{"follow":["shop/rye"],"flagged":[]}`

    expect upload_from(north, "north/rye", "Rye, sea salt, seeds", [n1, v4]).status() == 200
    for site in ["north", "shop"] {
      expect download(head, "{site}/rye") == "Rye, sea salt, seeds"
    }

    for only in ["flagged", "blocked"] { expect paths_in(head.get("/files?only={only}")) == "" }
  })
}

test "an edit of an old download is descended from that, and flagged until it catches up" {
  with_server(() => {
    Bakery { head, south, .. } = open_bakery("sign", "Nut free", ["south"])
    v1 = info(head, "head-office/sign", "version")
    v2 = save(head, "head-office/sign", "May contain nuts")
    edited = save_from(south, "south/sign", "Nut free! 2 pounds", [v1])
    expect info(head, "south/sign", "status") == "edited"
    expect flagged_by(head, "south/sign") == "south/sign"
    expect head.get("/preview/withdrawal/{v1}").body == `{"blocked":["south/sign"]}`
    expect head.get("/preview/withdrawal/{v2}").body == `{"blocked":["head-office/sign"]}`

    expect save(head, "head-office/sign", "Nut free") == v1
    expect flagged_by(head, "south/sign") == "south/sign"
    if each(false, true) {
      kill()
      start([])
      expect flagged_by(head, "south/sign") == "south/sign"
    }

    expect save_from(south, "south/sign", "Nut free! 2 pounds", [v1]) == edited
    expect flagged_by(head, "south/sign") is none
  })
}

test "the sources that a copy names decide its own flag, and never an ancestor's" {
  with_server(() => {
    Bakery { head, north, shop, .. } = open_bakery("bun", "Bun", ["north"])
    n1 = save(north, "north/bun", "Bun, raisins")
    _ = copy_file(shop, "north/bun", "shop/bun")
    s1 = save(shop, "shop/bun", "Bun, raisins, icing")
    v2 = save(head, "head-office/bun", "Bun 2")
    _ = save_from(shop, "shop/bun", "Bun, raisins, more icing", [s1, n1])
    expect flagged_by(head, "shop/bun") == "north/bun"

    n2 = save_from(north, "north/bun", "Bun, raisins", [n1, v2])
    expect n2 != n1 and head.get("/versions/{n2}").json_at("repeats") == `["` + n1 + `"]`
    expect flagged_by(head, "north/bun") is none
    expect flagged_by(head, "shop/bun") == "shop/bun"

    _ = save_from(north, "north/bun", "Bun, sultanas", [n2])
    expect flagged_by(head, "north/bun") is none
    _ = save_from(north, "north/bun", "Bun, currants", [n1])
    expect flagged_by(head, "north/bun") == "north/bun"
  })
}

test "a merge that's sent again after an update has a flag that a rollback clears" {
  with_server(() => {
    Bakery { head, north, .. } = open_bakery()
    ours = save(north, "north/rye", "ours")
    v2 = save(head, "head-office/rye", "v2")
    merged = save_from(north, "north/rye", "merged", [ours, v2])
    _ = save(head, "head-office/rye", "v3")
    expect save_from(north, "north/rye", "merged", [ours, v2]) == merged
    expect flagged(head) == "north shop"
    _ = save(head, "head-office/rye", "v2")
    expect flagged(head) == ""
  })
}

test "a rollback that names the version it replaces keeps the good card from its withdrawal" {
  with_server(() => {
    Bakery { head, south, .. } = open_bakery("rye", "Rye", regions)
    path = "head-office/rye"
    v1 = info(head, path, "version")
    _ = save(south, "south/rye", "Rye, seeds")
    v2 = save_from(head, path, "Rye, nuts", [v1])
    expect flagged_by(head, "south/rye") == "south/rye"

    for _ in 0..2 { expect save_from(head, path, "Rye", [v2]) == v1 }
    expect history_of(head, path) == [v2, v1]
    expect flagged_by(head, "south/rye") is none
    expect head.get("/preview/withdrawal/{v2}").body == `{"blocked":[]}`

    expect withdraw(head, v2).status() == 200
    expect cards(head, "rye", regions) == "Rye | Rye | Rye, seeds"
    expect refusal_of(upload_from(head, path, "Rye", [v2])) == :blocked
    expect upload_from(head, path, "Rye", [v1]).status() == 200
    expect upload(head, path, "Rye").status() == 200
  })
}

test "a region that undoes its merge isn't descended from it, but is from an update that it names" {
  with_server(() => {
    Bakery { head, north, .. } = open_bakery("bun", "Bun", ["north"])
    n1 = save(north, "north/bun", "Bun, raisins")
    v2 = save(head, "head-office/bun", "Bun, nuts")
    n2 = save_from(north, "north/bun", "Bun, raisins, nuts", [n1, v2])
    expect save_from(north, "north/bun", "Bun, raisins", [n2]) == n1
    expect head.get("/preview/withdrawal/{v2}").body == `{"blocked":["head-office/bun"]}`

    n3 = save_from(north, "north/bun", "Bun, raisins", [n2, v2])
    expect history_of(head, "north/bun") == [n3, n2, n1]
    made = head.get("/versions/{n3}")
    expect made.json_at("repeats") == json.encode([n1])
    expect made.json_at("made_from") == json.encode([v2])
    expect flagged_by(head, "north/bun") is none
    expect head.get("/preview/withdrawal/{v2}").body
      == `{"blocked":["head-office/bun","north/bun"]}`
  })
}

test "a card that's sent again to name an older source is descended from that" {
  with_server(() => {
    head = log_in("admin")
    path = "head-office/pie"
    v1 = save(head, path, "Pie, nuts")
    v2 = save(head, path, "Pie, nuts, cream")
    v3 = save_from(head, path, "Pie, nuts, cream", [v1])
    expect history_of(head, path) == [v3, v2, v1]
    made = head.get("/versions/{v3}")
    expect made.json_at("repeats") == json.encode([v2])
    expect made.json_at("made_from") == json.encode([v1])

    _ = withdraw(head, v1)
    expect refusal_of(head.get("/files/{path}")) == :blocked
  })
}

test "naming a safe source doesn't let withdrawn bytes in, nor a blocked one keep a parent's out" {
  with_server(() => {
    Bakery { head, north, .. } = open_bakery("pie", "Pie, nuts", ["north"])
    v1 = info(head, "head-office/pie", "version")
    _ = save(north, "north/pie", "Pie, nuts, cream")
    _ = withdraw(head, v1)
    v2 = save(head, "head-office/pie", "Pie")
    expect refusal_of(upload_from(north, "north/pie", "Pie, nuts", [v2])) == :blocked
    expect refusal_of(upload_from(head, "head-office/pie", "Pie, nuts", [v2])) == :blocked
    _ = copy_file(north, "head-office/pie", "north/second")
    expect refusal_of(upload_from(north, "north/second", "Pie, nuts, cream", [v2])) == :blocked

    expect refusal_of(upload_from(north, "north/pie", "Pie", [v1, "0".repeat(32)])) == :bad_source
    expect upload_from(north, "north/pie", "Pie", [v1]).text_at("status") == "following"
    expect download(head, "north/pie") == "Pie"
    expect head.get("/history/north/pie").int_at("versions.size") == 1
  })
}

test "an upload can only name up to ten different versions, made in its file or an ancestor" {
  with_server(() => {
    Bakery { head, north, south, .. } = open_bakery("tart", "Tart", regions)
    v1 = info(head, "head-office/tart", "version")
    s1 = save(south, "south/tart", "Tart, lemon")
    for source in [s1, "0".repeat(32)] {
      expect refusal_of(upload_from(north, "north/tart", "Tart, lime", [source])) == :bad_source
    }

    expect refusal_of(upload_from(north, "north/new", "Tart, lime", [v1])) == :bad_source
    expect refusal_of(upload_from(head, "head-office/tart", "Tart, lime", [s1])) == :bad_source

    eleven = List.filled_by(11, n => save(head, "head-office/tart", "Tart {n}"))
    for form in [
      "",
      "{v1},{v1}",
      eleven.join(","),
      "{v1}&made_from={v1}",
      "{v1}&made_from={eleven[0]}",
      "{v1}&made_from=",
      "v1",
    ] {
      expect upload(north, "north/tart?made_from={form}", "Tart, lime").status() == 400
    }

    expect upload(north, "north/tart?made_from", "Tart, lime").status() == 400
    expect info(head, "north/tart", "status") == "following"
    expect download(head, "north/new") == "not_found"

    ten = eleven[..10].reversed()
    made = save_from(north, "north/tart", "Tart, lime", ten)
    expect head.get("/versions/{made}").json_at("made_from") == json.encode(ten)
  })
}

test "a misspelled made_from is refused, before the site and If-Match, and told what to send" {
  with_server(() => {
    Bakery { head, north, .. } = open_bakery("tart", "Tart", [])
    v1 = info(head, "head-office/tart", "version")
    stale = head.with_header("if-match", json.quote("0".repeat(64)))
    for query in [
      "madefrom={v1}",
      "made-from={v1}",
      "made_from={v1}&note=x",
      "made_from=x&limit=5",
    ] {
      for by in [head, north, stale] {
        reply = upload(by, "head-office/tart?{query}", "Tart, lime")
        expect reply.status() == 400 and reply.text_at("message").contains("only takes made_from.")
      }
    }

    expect download(head, "head-office/tart") == "Tart"
    expect upload(head, "head-office/new?madefrom={v1}", "Tart, lime").status() == 400
    expect download(head, "head-office/new") == "not_found"

    preview = "/preview/update/head-office/tart"
    for query in ["madefrom={v1}", "limit=0&note=x"] {
      reply = head.get("{preview}?{query}")
      expect reply.status() == 400
      expect reply.text_at("message").contains("only takes made_from, from and limit.")
    }

    expect head.get("{preview}?made_from={v1}&limit=5&from=").status() == 200
    for path in ["/files", "/files/head-office/tart", "/preview/withdrawal/{v1}"] {
      expect head.get("{path}?madefrom={v1}").status() == 200
    }
  })
}

// What a client might put in a query. `near_miss` is made_from with one byte replaced.
type Parameter =
  | made_from
  | escaped_made_from
  | limit
  | nothing
  | near_miss(u8, u8)
  | other(Text, Bool)

type Parameters = List<Parameter> where it.size <= 3

test "an upload or its preview is only accepted if it takes every parameter" (sent: Parameters) {
  with_server(() => {
    head = log_in("admin")
    v1 = save(head, "head-office/rye", "v1")
    var names = List<List<u8>>(), query = List<Text>()
    for parameter in sent {
      var name = copy "made_from".bytes
      match parameter {
        :made_from | :escaped_made_from | :nothing => {}
        :limit => name = copy "limit".bytes
        :near_miss(at, byte) => name[Int(at) % name.size] = byte
        :other(text, _) => name = copy "x{text}".first_bytes(100).bytes
      }

      query.push(match parameter {
        :nothing => ""
        :escaped_made_from => "made%5Ffrom={v1}"
        :limit => "limit=5"
        :other(_, false) => name.percent_encode()
        else => "{name.percent_encode()}={v1}"
      })

      if parameter is not :nothing { names.push(name) }
    }

    named = names.count(name => name == "made_from")
    limits = names.count(name => name == "limit")
    path = "head-office/rye?{query.join("&")}"
    is_previewed = named <= 1 and limits <= 1 and names.size == named + limits
    expect head.get("/preview/update/{path}").status() == if is_previewed { 200 } else { 400 }

    is_taken = is_previewed and limits == 0
    expect upload(head, path, "v2").status() == if is_taken { 200 } else { 400 }
    expect download(head, "head-office/rye") == if is_taken { "v2" } else { "v1" }
    made = head.get("/history/head-office/rye")
    expect made.int_at("versions.size") == if is_taken { 2 } else { 1 }
    expect made.int_at("versions.0.made_from.size") == if is_taken { named } else { 0 }
  })
}

test "an upload's site and If-Match are checked first, then bad sources, and then blocked ones" {
  with_server(() => {
    Bakery { head, north, shop, .. } = open_bakery()
    named: List<Text> = [info(head, "head-office/rye", "version"), save(shop, "shop/rye", "mine")]
    _ = withdraw(head, named[0])
    expect refusal_of(upload_from(shop, "north/rye", "ours", named)) == :other_site
    stale = north.with_header("if-match", json.quote("0".repeat(64)))
    expect upload_from(stale, each("north/rye", "north/new"), "ours", named).status() == 412
    expect refusal_of(upload_from(north, "north/rye", "ours", named)) == :bad_source
    expect refusal_of(upload_from(north, "north/rye", "ours", named[..1])) == :blocked
  })
}

test "If-Match refuses an edit of a download that has since been updated" {
  with_server(() => {
    Bakery { head, shop, .. } = open_bakery()
    stale = shop.with_header("if-match", json.quote(info(shop, "shop/rye", "sha256")))
    _ = upload(head, "head-office/rye", "v2")
    expect upload(stale, "shop/rye", "v1, edited").status() == 412
    expect stale.delete("/files/shop/rye").status() == 412
    expect upload(shop.with_header("if-none-match", "*"), "shop/rye", "new").status() == 412

    fresh = shop.with_header("if-match", json.quote(info(shop, "shop/rye", "sha256")))
    expect upload(fresh, "shop/rye", "v2, edited").status() == 200
  })
}

test "If-Match with a download's ETag is told what to send, and not that the file has changed" {
  with_server(() => {
    Bakery { head, north, .. } = open_bakery("sign", "Sign", ["north"])
    first = json.quote(info(head, "north/sign", "sha256"))
    _ = save(head, "head-office/sign", "Sign 3")

    with_etag = north.with_header("if-match", north.get("/files/north/sign").header("etag"))
    for reply in [
      upload(with_etag, "north/sign", "Sign 4"),
      with_etag.delete("/files/north/sign"),
    ] {
      expect reply.status() == 400 and reply.text_at("message").contains("SHA-256")
    }

    expect download(head, "north/sign") == "Sign 3"
    expect upload(north.with_header("if-match", first), "north/sign", "Sign 4").status() == 412
    present = json.quote(info(head, "north/sign", "sha256"))
    expect upload(north.with_header("if-match", present), "north/sign", "Sign 4").status() == 200
  })
}

test "If-Match with the present hash in the wrong form is told what to send" {
  with_server(() => {
    Bakery { head, north, .. } = open_bakery("tart", "Tart", ["north"])
    path = "head-office/tart"
    hash = info(head, path, "sha256")
    quoted = json.quote(hash)
    etag = head.get("/files/{path}").header("etag")
    refusal = upload(head.with_header("if-match", etag), path, "Tart, lime").body
    for tag in [hash, "W/{quoted}", "\"{hash}", quoted.upper_ascii()] {
      for reply in [
        upload(head.with_header("if-match", tag), path, "Tart, lime"),
        north.with_header("if-match", tag).delete("/files/north/tart"),
      ] {
        expect reply.status() == 400 and reply.body == refusal
      }
    }

    expect cards(head, "tart", regions) == "Tart | Tart | not_found"
    pie = json.quote(upload(head, "head-office/pie", "Pie").text_at("sha256"))
    stale = upload(head.with_header("if-match", pie), path, "Tart, lime")
    expect refusal_of(stale) == :changed
    expect upload(head.with_header("if-match", "{pie}, {quoted}"), path, "Tart, lime").status()
      == 200
  })
}

// What a client might put in If-Match.
type Tag =
  | present_hash
  | earlier_hash
  | etag
  | version_id
  | cut_hash
  | long_hash
  | number(u64)
  | miswritten(Slip, is_present: Bool)

type Slip = unquoted | single_quoted | weak | upper_case | mixed_case | spaced
type Tags = List<Tag> where 1 <= it.size <= 3

fn miswrite(hash: Str, slip: Slip) -> Text {
  match slip {
    :unquoted => hash
    :single_quoted => "'{hash}'"
    :weak => "W/{json.quote(hash)}"
    :upper_case => json.quote(hash.upper_ascii())
    :mixed_case => json.quote(hash.replace("f", "F"))
    :spaced => json.quote(" {hash}")
  }
}

test "a write is only told that its file has changed if it sent another hash" (tags: Tags) {
  with_server(() => {
    head = log_in("admin")
    path = "head-office/rye"
    earlier = upload(head, path, "v1").text_at("sha256")
    present = upload(head, path, "v2").text_at("sha256")
    header = tags.map(tag => match tag {
      :present_hash => json.quote(present)
      :earlier_hash => json.quote(earlier)
      :etag => "{head.get("/files/{path}").header("etag")}"
      :version_id => json.quote(info(head, path, "version"))
      :cut_hash => json.quote(present.first_bytes(63))
      :long_hash => json.quote("{present}0")
      :number(n) => json.quote("{n}")
      :miswritten(slip, is_present) => miswrite(if is_present { present } else { earlier }, slip)
    })

    client = head.with_header("if-match", header.join(", "))
    refusal = if tags.has(:earlier_hash) { 412 } else { 400 }
    expect upload(client, path, "v2").status()
      == if tags.has(:present_hash) { 200 } else { refusal }
    expect client.delete("/files/{path}").status()
      == if tags.has(:present_hash) { 204 } else { refusal }
  })
}

test "If-Match: * only asks that the file exists" {
  with_server(() => {
    Bakery { north, .. } = open_bakery()
    client = north.with_header("if-match", "*")
    expect upload(client, "north/rye", "ours").status() == 200
    expect upload(client, "north/bun", "ours").status() == 412
  })
}

test "a mistake is deleted from the history for good, and only by its own site" {
  with_server(() => {
    Bakery { head, north, .. } = open_bakery("rye", "Rye", ["north"])
    v1 = info(head, "head-office/rye", "version")
    v2 = save(head, "head-office/rye", "Payroll")
    v3 = save(head, "head-office/rye", "Rye, salt")
    expect delete_version(head, v2).status() == 204
    if each(false, true) {
      kill()
      start([])
    }

    for path in ["/versions/{v2}", "/versions/{v2}/content", "/preview/withdrawal/{v2}"] {
      expect head.get(path).status() == 404
    }

    expect withdraw(head, v2).status() == 404
    expect history_of(head, "head-office/rye") == [v3, v1]
    expect info(head, "north/rye", "status") == "following"
    expect download(head, "north/rye") == "Rye, salt"
    expect head.get("/versions/{v1}/content").body == "Rye"

    for id in [v2, "0".repeat(32), "x"] {
      expect delete_version(head, id).status() == 404 and delete_version(north, id).status() == 404
    }

    expect refusal_of(delete_version(head, v3)) == :in_use
    for id in [v1, v3] { expect refusal_of(delete_version(north, id)) == :other_site }
    expect delete_version(anonymous(), v1).status() == 401
    expect history_of(head, "head-office/rye") == [v3, v1]

    expect refusal_of(upload_from(head, "head-office/rye", "Rye, seeds", [v2])) == :bad_source
    again = save(head, "head-office/rye", "Payroll")
    expect again != v2 and history_of(head, "head-office/rye") == [again, v3, v1]
  })
}

test "a region deletes its edit once it follows again, and head office can't" {
  with_server(() => {
    Bakery { head, north, shop, .. } = open_bakery("bun", "Bun", ["north"])
    n1 = save(north, "north/bun", "Bun, raisins")
    _ = copy_file(shop, "north/bun", "shop/bun")
    expect refusal_of(delete_version(north, n1)) == :in_use

    _ = save(north, "north/bun", "Bun")
    _ = move_file(north, "north/bun", "north/old/bun")
    expect refusal_of(delete_version(head, n1)) == :other_site
    expect delete_version(north, n1).status() == 204
    expect history_of(head, "north/old/bun").is_empty()
    for path in ["north/old/bun", "shop/bun"] {
      expect info(head, path, "status") == "following" and download(head, path) == "Bun"
    }
  })
}

test "an old version is in use while a copy has it, or has a flag that depends on it" {
  with_server(() => {
    Bakery { head, south, .. } = open_bakery("sign", "Open at 7", [])
    v1 = info(head, "head-office/sign", "version")
    v2 = save(head, "head-office/sign", "Open at 8")
    _ = copy_file(south, "head-office/sign", "south/sign")
    expect save(south, "south/sign", "Open at 7") == v1
    expect info(head, "south/sign", "status") == "edited"
    expect refusal_of(delete_version(head, v1)) == :in_use
    expect refusal_of(delete_version(south, v1)) == :other_site
    expect download(head, "south/sign") == "Open at 7"

    // No file has v2 now, and nothing was made from it, but a rollback to it would clear the flag.
    _ = save(head, "head-office/sign", "Open at 9")
    expect refusal_of(delete_version(head, v2)) == :in_use
    expect flagged_by(head, "south/sign") == "south/sign"
    _ = save(south, "south/sign", "Open at 9")
    for id in [v1, v2] { expect delete_version(head, id).status() == 204 }
  })
}

test "a version that another was made from is in use, so a recall still finds that one" {
  with_server(() => {
    Bakery { head, north, .. } = open_bakery()
    first = save(north, "north/rye", "ours")
    second = save_from(north, "north/rye", "ours again", [first])
    _ = save(north, "north/rye", "ours at last")
    for id in [first, second] { expect refusal_of(delete_version(north, id)) == :in_use }
    _ = withdraw(head, first)
    expect cards(head) == "v1 | blocked | blocked"
  })
}

test "deleting withdrawn and blocked versions lets none of their bytes back in" {
  with_server(() => {
    Bakery { head, north, south, .. } = open_bakery("rye", "Nuts", regions)
    v1 = info(head, "head-office/rye", "version")
    n1 = save(north, "north/rye", "Nuts, salt")
    v2 = save_from(head, "head-office/rye", "Nuts, 40 min", [v1])
    _ = withdraw(head, v1)
    _ = save(head, "head-office/rye", "Rye")
    _ = save(north, "north/rye", "Rye")
    expect delete_version(north, n1).status() == 204
    for id in [v2, v1] { expect delete_version(head, id).status() == 204 }
    if each(false, true) {
      kill()
      start([])
    }

    for text in ["Nuts", "Nuts, salt", "Nuts, 40 min"] {
      expect refusal_of(upload(north, "north/rye", text)) == :blocked
      expect refusal_of(upload(south, "south/rye", text)) == :blocked
    }

    for text in ["Nuts", "Nuts, 40 min"] {
      expect refusal_of(upload(head, "head-office/rye", text)) == :blocked
    }

    expect cards(head, "rye", regions) == "Rye | Rye | Rye"

    // A region's edit may still be the correction.
    expect upload(head, "head-office/rye", "Nuts, salt").status() == 200
  })
}

test "deleting a withdrawn version leaves another with its bytes blocked" {
  with_server(() => {
    Bakery { head, north, .. } = open_bakery("pie", "Pie", regions)
    edited = save(north, "north/pie", "Pie, pecans")
    adopted = save(head, "head-office/pie", "Pie, pecans")
    _ = save(north, "north/pie", "Pie, pecans")
    _ = withdraw(head, edited, "Nuts")
    expect delete_version(north, edited).status() == 204
    expect cards(head, "pie", regions) == "blocked | blocked | blocked"
    expect info(head, "south/pie", "blocked_by.reason") == "Nuts"
    expect info(head, "south/pie", "blocked_by.version") == adopted
  })
}

// The region's card is edited, and that uses up its quota of two versions or of eight bytes.
fn with_full_region(quota: attachments.Options, scene: fn(Bakery)) {
  with_quota(quota, () => {
    bakery = open_bakery()
    for text in ["ours", "mine"] {
      expect upload(bakery.north, "north/rye", text).status() == 200
    }

    scene(bakery)
  })
}

const two_versions = attachments.Options { max_files_per_owner: 2 }
const eight_bytes = attachments.Options { max_bytes_per_owner: 8 }

test "a site at its quota can store no more, until it deletes a file" {
  (quota, refusal) = each((two_versions, Refusal.too_many_files), (eight_bytes, Refusal.over_quota))
  with_full_region(quota, (Bakery { head, north, shop, .. }) => {
    expect refusal_of(upload(north, "north/rye", "x")) == refusal
    expect refusal_of(upload(north, "north/bun", "x")) == refusal
    expect cards(head) == "v1 | mine | mine" and download(head, "north/bun") == "not_found"
    expect upload(shop, "shop/bun", "x").status() == 201

    expect shop.delete("/files/shop/rye").status() == 204
    expect north.delete("/files/north/rye").status() == 204
    expect upload(north, "north/bun", "12345678").status() == 201
  })
}

test "a site at its quota can still go back to its parent's bytes, follow and copy" {
  with_full_region(each(two_versions, eight_bytes), (Bakery { head, north, .. }) => {
    expect upload(north, "north/rye", "ours").status() == 200
    _ = withdraw(head, info(head, "head-office/rye", "version"))
    _ = upload(head, "head-office/rye", "v2")
    expect cards(head) == "v2 | blocked | blocked"

    expect upload(north, "north/rye", "v2").text_at("status") == "following"
    expect cards(head) == "v2 | v2 | v2"
    expect copy_file(north, "north/rye", "north/spare").status() == 201
  })
}

test "deleting a blocked copy frees its quota, even on a full disk" {
  with_full_region(each(two_versions, eight_bytes), (Bakery { head, north, shop, .. }) => {
    _ = withdraw(head, info(head, "head-office/rye", "version"))
    expect shop.delete("/files/shop/rye").status() == 204
    scenarios.main_host().edit_disk(disk => disk.free_bytes = 0)
    expect upload(shop, "shop/bun", "x").status() == 507
    expect north.delete("/files/north/rye").status() == 204
    scenarios.main_host().edit_disk(disk => disk.free_bytes = 1 << 30)
    expect upload(north, "north/bun", "12345678").status() == 201
  })
}

test "head office at its quota makes room by deleting an old version, even on a full disk" {
  two_signs = attachments.Options { max_bytes_per_owner: 2 << 20 }
  (quota, refusal) = each((two_versions, Refusal.too_many_files), (two_signs, Refusal.over_quota))
  with_quota(quota, () => {
    head = log_in("admin")
    path = "head-office/sign"
    first = save(head, path, "a".repeat(1 << 20))
    _ = save(head, path, "b".repeat(1 << 20))
    correction = "c".repeat(1 << 20)
    expect refusal_of(upload(head, path, correction)) == refusal

    expect delete_version(head, first).status() == 204
    expect upload(head, path, correction).status() == 200
    expect refusal_of(upload(head, path, "d")) == refusal

    scenarios.main_host().edit_disk(disk => disk.free_bytes = 0)
    expect delete_version(head, history_of(head, path)[1]).status() == 204
  })
}

test "a region deletes a blocked edit on a full disk, and gets its quota back" {
  with_full_region(each(two_versions, eight_bytes), (Bakery { head, north, .. }) => {
    _ = withdraw(head, info(head, "head-office/rye", "version"))
    _ = save(north, "north/rye", "v1")
    scenarios.main_host().edit_disk(disk => disk.free_bytes = 0)
    for id in history_of(head, "north/rye") { expect delete_version(north, id).status() == 204 }
    scenarios.main_host().edit_disk(disk => disk.free_bytes = 1 << 30)
    expect upload(north, "north/bun", "12345678").status() == 201
  })
}

test "uploading a damaged card again mends it, even at the site's quota" {
  one_version = attachments.Options { max_files_per_owner: 1 }
  nine_bytes = attachments.Options { max_bytes_per_owner: 9 }
  with_quota(each(store_options.files, one_version, nine_bytes), () => {
    Bakery { head, .. } = open_bakery("rye", "Rye, salt", ["north"])
    v1 = info(head, "head-office/rye", "version")
    described = head.get("/versions/{v1}").body
    damage("Rye, salt", each(Damage.all))
    for site in ["head-office", "north"] { expect head.get("/files/{site}/rye").status() == 503 }

    expect save(head, "head-office/rye", "Rye, salt") == v1
    for _ in 0..2 {
      expect history_of(head, "head-office/rye") == [v1]
      expect head.get("/versions/{v1}").body == described
      expect cards(head, "rye", regions) == "Rye, salt | Rye, salt | not_found"
      expect head.get("/versions/{v1}/content").body == "Rye, salt"
      kill()
      start([])
    }
  })
}

// Each of these files is a copy of the one before.
table Holder | site: Str {
  master     | "head-office"
  spare      | "head-office"
  region     | "north"
  returned   | "head-office"
}

fn Holder.path(self) -> Text { "{@site}/{@name}" }

test "wherever a damaged version was made, its own site's upload leaves it whole" {
  with_server(() => {
    head = log_in("admin")
    north = open_site(head, "north")
    staff = Map.of(Holder.all, holder => (holder, if holder is :region { north } else { head }))
    _ = save(head, Holder.master.path(), "Card 1")
    for at in 1..Holder.all.size {
      (parent, holder) = (Holder.all[at - 1], Holder.all[at])
      expect copy_file(staff[holder], parent.path(), holder.path()).status() == 201
    }

    // The last upload may keep a version, go back to one, follow again or make a new one.
    editor = each(Holder.all)
    for n in 2..=each(2, 3) { _ = save(staff[editor], editor.path(), "Card {n}") }
    damage("Card", :removed)
    (holder, text) = (each(Holder.all), each("Card 1", "Card 2"))
    version = save(staff[holder], holder.path(), text)

    if head.get("/versions/{version}").text_at("made_in.path").starts_with("{holder.site}/") {
      expect download(head, holder.path()) == text
      expect head.get("/versions/{version}/content").body == text
    }
  })
}

test "a mended version counts once, and another site's upload doesn't take it over" {
  (quota, refusal) = each((two_versions, Refusal.too_many_files), (eight_bytes, Refusal.over_quota))
  with_full_region(quota, (Bakery { head, north, shop, .. }) => {
    for _ in 0..6 {
      damage("mine", :removed)
      expect upload(north, "north/rye", "mine").status() == 200
    }

    expect upload(shop, "shop/rye", "mine").text_at("status") == "following"
    expect cards(head) == "v1 | mine | mine"
    expect refusal_of(upload(north, "north/bun", "x")) == refusal
    for text in ["buns", "pies"] { expect upload(shop, "shop/{text}", text).status() == 201 }

    mine = info(head, "north/rye", "version")
    _ = save(north, "north/rye", "ours")
    expect delete_version(north, mine).status() == 204
    expect upload(north, "north/bun", "buns").status() == 201
  })
}

test "a card that's uploaded over and over can be downloaded all the while" {
  with_server(() => {
    Bakery { head, north, .. } = open_bakery("sign", "Open at 7", [])
    _ = tasks.map_index(
      2,
      i => for _ in 0..200 {
        if i == 0 {
          expect upload(head, "head-office/sign", "Open at 7").status() == 200
        } else {
          expect download(north, "head-office/sign") == "Open at 7"
        }
      },
    )

    expect history_of(head, "head-office/sign").size == 1
  })
}

// `simulate` runs these many times. With `only: []`, just the order of the server's tasks changes.
test "an edit that races an update is kept" {
  with_server(() => {
    Bakery { head, north, .. } = open_bakery()
    v1 = info(head, "head-office/rye", "version")
    replies = simulate(only: [], () => tasks.map_index(2, i => {
      if i == 0 {
        upload(north, "north/rye", "ours")
      } else {
        upload(head, "head-office/rye", "v2")
      }
    }))

    expect replies.all(reply => reply.status() == 200)
    expect cards(head) == "v2 | ours | ours"
    edited_first = head.get("/history/north/rye").text_at("versions.0.edit_of") == v1
    expect flagged(head) == if edited_first { "north shop" } else { "" }
  })
}

test "an edit or a copy that races a withdrawal doesn't escape it" {
  with_server(() => {
    Bakery { head, north, shop, .. } = open_bakery()
    v1 = info(head, "head-office/rye", "version")
    replies = simulate(only: [], () => tasks.map_index(3, i => match i {
      0 => withdraw(head, v1)
      1 => upload(north, "north/rye", "ours")
      else => copy_file(shop, "shop/rye", "shop/spare")
    }))

    expect cards(head) == "blocked | blocked | blocked"
    expect download(head, "shop/spare")
      == if replies[2].status() == 201 { "blocked" } else { "not_found" }
  })
}

test "a merge only catches up if the parent still has that version when the upload ends" {
  with_server(() => {
    Bakery { head, north, .. } = open_bakery()
    ours = save(north, "north/rye", "ours")
    v2 = save(head, "head-office/rye", "v2")
    replies = tasks.map_index(2, i => {
      if i == 0 {
        return upload_from(north.with_slow_body(10s), "north/rye", "merged", [ours, v2])
      }

      scenarios.wait(5s)
      upload(head, "head-office/rye", "v3")
    })

    expect replies.all(reply => reply.status() == 200)
    expect flagged(head) == "north shop"
    _ = save(head, "head-office/rye", "v2")
    expect flagged(head) == "north shop"
  })
}

test "a merge that's sent twice, and races a withdrawal of its source, doesn't escape it" {
  with_server(() => {
    Bakery { head, north, .. } = open_bakery()
    ours = save(north, "north/rye", "ours")
    v2 = save(head, "head-office/rye", "v2")
    replies = simulate(only: [], () => tasks.map_index(3, i => {
      if i == 2 {
        withdraw(head, v2)
      } else {
        upload_from(north, "north/rye", "merged", [ours, v2])
      }
    }))

    expect replies.all(reply => reply.status() == 200 or refusal_of(reply) == :blocked)
    is_merged = replies[..2].any(reply => reply.status() == 200)
    expect cards(head)
      == if is_merged { "blocked | blocked | blocked" } else { "blocked | ours | ours" }
    expect head.get("/history/north/rye").int_at("versions.size") == if is_merged { 2 } else { 1 }
  })
}

test "an upload of a blocked edit that races the deletion of its copy is refused" {
  with_server(() => {
    Bakery { head, north, south, .. } = open_bakery("rye", "v1", regions)
    v1 = info(head, "head-office/rye", "version")
    _ = save(north, "north/rye", "ours")
    _ = withdraw(head, v1)
    _ = save(head, "head-office/rye", "v2")
    replies = simulate(only: [], () => tasks.map_index(2, i => {
      if i == 0 { north.delete("/files/north/rye") } else { upload(south, "south/rye", "ours") }
    }))

    expect replies[0].status() == 204 and refusal_of(replies[1]) == :blocked
    expect cards(head, "rye", regions) == "v2 | not_found | v2"
  })
}

test "of a copy and a deletion of its parent, exactly one succeeds" {
  with_server(() => {
    Bakery { north, shop, .. } = open_bakery()
    statuses = simulate(only: [], () => tasks.map_index(2, i => {
      if i == 0 {
        copy_file(north, "shop/rye", "north/back").status()
      } else {
        shop.delete("/files/shop/rye").status()
      }
    }))

    expect statuses == [201, 409] or statuses == [404, 204]
  })
}

test "of a version's deletion and an upload that names it, exactly one succeeds" {
  with_server(() => {
    Bakery { head, north, .. } = open_bakery()
    v1 = info(head, "head-office/rye", "version")
    _ = save(head, "head-office/rye", "v2")
    replies = simulate(only: [], () => tasks.map_index(2, i => {
      if i == 0 { delete_version(head, v1) } else { upload_from(north, "north/rye", "ours", [v1]) }
    }))

    if replies[0].status() == 204 {
      expect refusal_of(replies[1]) == :bad_source and cards(head) == "v2 | v2 | v2"
    } else {
      expect refusal_of(replies[0]) == :in_use and cards(head) == "v2 | ours | ours"
    }
  })
}

test "a copy that goes back to a version as it's deleted has those bytes either way" {
  with_server(() => {
    Bakery { head, north, .. } = open_bakery()
    v1 = info(head, "head-office/rye", "version")
    _ = save(head, "head-office/rye", "v2")
    replies = simulate(only: [], () => tasks.map_index(2, i => {
      if i == 0 { delete_version(head, v1) } else { upload(north, "north/rye", "v1") }
    }))

    is_back = replies[1].text_at("version") == v1
    expect if is_back { refusal_of(replies[0]) == :in_use } else { replies[0].status() == 204 }
    expect cards(head) == "v2 | v1 | v1"
  })
}

test "a version that's deleted, withdrawn and downloaded at once is refused only if it was withdrawn" {
  with_server(() => {
    Bakery { head, north, .. } = open_bakery()
    v1 = info(head, "head-office/rye", "version")
    _ = save(head, "head-office/rye", "v2")
    replies = simulate(only: [], () => tasks.map_index(3, i => match i {
      0 => delete_version(head, v1)
      1 => withdraw(head, v1)
      else => north.get("/versions/{v1}/content")
    }))

    expect replies[0].status() == 204 and replies[1].status() is 200 | 404
    expect replies[2].body == "v1"
      or replies[2].status() == 404
      or refusal_of(replies[2]) == :blocked
    expect upload(north, "north/rye", "v1").status()
      == if replies[1].status() == 200 { 403 } else { 200 }
  })
}

test "a download that races an upload of the same bytes gets them" {
  with_server(() => {
    Bakery { head, north, .. } = open_bakery()
    v1 = info(head, "head-office/rye", "version")
    replies = simulate(only: [], () => tasks.map_index(4, i => match i {
      0 => north.get("/files/north/rye")
      1 => north.get("/versions/{v1}/content")
      else => upload(head, "head-office/rye", "v1")
    }))

    expect replies.all(reply => reply.status() == 200)
    expect replies[..2].all(reply => reply.body == "v1")
  })
}

test "whatever fails, an upload of the same bytes never damages a card, and mends it if accepted" {
  set_time_limit(5m)
  with_server(() => {
    Bakery { head, .. } = open_bakery()
    was_damaged = each(false, true)
    if was_damaged { damage("v1", :changed) }
    uploaded = simulate(() => upload(head, "head-office/rye", "v1"))

    if uploaded.end is :status(200) or not was_damaged { expect cards(head) == "v1 | v1 | v1" }
    expect history_of(head, "head-office/rye").size == 1
  })
}

test "whatever fails, a blocked version is deleted whole or not at all, and stays refused" {
  set_time_limit(5m)
  with_server(() => {
    Bakery { head, .. } = open_bakery()
    v1 = info(head, "head-office/rye", "version")
    v2 = save_from(head, "head-office/rye", "v2", [v1])
    v3 = save(head, "head-office/rye", "v3")
    _ = withdraw(head, v1)
    deleted = simulate(() => delete_version(head, v2))

    is_kept = head.get("/versions/{v2}").status() == 200
    if deleted.end is :status(204) { expect not is_kept }
    expect history_of(head, "head-office/rye") == if is_kept { [v3, v2, v1] } else { [v3, v1] }
    expect refusal_of(upload(head, "head-office/rye", "v2")) == :blocked
    expect cards(head) == "v3 | v3 | v3"
  })
}

// This has a crash, a power loss, a full disk or a failed sync at each write in turn.
test "whatever fails, an update or a withdrawal reaches every follower or none" {
  set_time_limit(5m)
  with_server(() => {
    Bakery { head, .. } = open_bakery()
    v1 = info(head, "head-office/rye", "version")
    (withdrawn, updated) =
      simulate(() => (withdraw(head, v1), upload(head, "head-office/rye", "v2")))

    is_withdrawn = head.get("/versions/{v1}").json_at("blocked_by") != "null"
    if withdrawn.end is :status(200) { expect is_withdrawn }
    is_updated = info(head, "head-office/rye", "version") != v1
    if updated.end is :status(200) { expect is_updated }
    expect cards(head)
      == if is_updated {
        "v2 | v2 | v2"
      } else if is_withdrawn {
        "blocked | blocked | blocked"
      } else {
        "v1 | v1 | v1"
      }
  })
}

// Sends each route a request that works, for the next two tests to copy and vary.
fn set_up_site(name: Str) -> Customer {
  head = log_in("admin")
  site = open_site(head, name)
  _ = upload(head, "head-office/{name}", "{name} v1")
  _ = copy_file(site, "head-office/{name}", "{name}/rye")
  _ = copy_file(site, "{name}/rye", "{name}/spare")
  _ = move_file(site, "{name}/spare", "{name}/window")
  version = upload(site, "{name}/rye", "{name}'s own").text_at("version")
  _ = upload_from(site, "{name}/rye", "{name}'s merge", [version])
  for path in ["files", "info", "history", "preview/update"] { _ = site.get("/{path}/{name}/rye") }
  _ = site.get("/files?only=flagged")
  _ = site.get("/preview/withdrawal/{version}")
  _ = site.get("/versions/{version}/content")
  _ = withdraw(head, upload(site, "{name}/old", "{name}'s old card").text_at("version"))
  _ = site.delete("/files/{name}/old")
  mistake = save(site, "{name}/sign", "{name}'s mistake")
  _ = upload(site, "{name}/sign", "{name}'s sign")
  _ = delete_version(site, mistake)
  _ = add_account(head, "{name}-leaver", name)
  _ = head.delete("/accounts/{name}-leaver")
  Customer { people: [site], staff: [head], staff_only: ["/accounts/*", "/versions/:id/withdraw"] }
}

// Every site may read every file, so this looks for a stranger getting in, or a site doing what's
// only for head office.
test "each route keeps out those who may not use it" {
  set_time_limit(5m)
  access_test.run(with_server, set_up_site, [:shared("/*")])
}

test "no sequence of requests breaks a rule or panics" (seed: request_search.Seed) {
  request_search.run(with_server, seed, set_up_site)
}
