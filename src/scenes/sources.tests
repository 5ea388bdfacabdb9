// Uploads that name their sources: what they're descended from, and how they're flagged.
import json
import server/scenarios { kill, start }
import ../main { with_server }
import ./helpers {
  Bakery, cards, copy_file, download, flagged, flagged_by, history_of, info, log_in, open_bakery,
  paths_in, refusal_of, regions, save, save_from, upload, upload_from, withdraw,
}

with scenarios

test "a recall finds a master's later version and a region's merge, and both can be redone" {
  with_server(() => {
    Bakery { head, north, .. } = open_bakery("rye", "Rye, salt", ["north", "south", "shop"])
    v1 = info(head, "head-office/rye", "version")
    n1 = save(north, "north/rye", "Rye, sea salt")
    v2 = save_from(head, "head-office/rye", "Rye, salt, nuts", [v1])
    expect paths_in(head.get("/files?only=flagged")) == "north/rye shop/rye"

    n2 = save_from(north, "north/rye", "Rye, sea salt, nuts", [n1, v2])
    merged = head.get("/versions/{n2}")
    expect merged.json_at("made_from") == json.encode([n1, v2])
      and merged.json_at("edit_of") == "null"
    expect paths_in(head.get("/files?only=flagged")) == ""
    expect download(head, "shop/rye") == "Rye, sea salt, nuts"
    expect save_from(north, "north/rye", "Rye, sea salt, nuts", [n1, v2]) == n2
    expect head.get("/history/north/rye").int_at("versions.size") == 2

    v3 = save_from(head, "head-office/rye", "Rye, salt, nuts. 40 min", [v2])
    expect paths_in(head.get("/files?only=flagged")) == "north/rye shop/rye"
    all_four = ["head-office/rye", "north/rye", "shop/rye", "south/rye"]
    expect head.get("/preview/withdrawal/{v2}").json_at("blocked") == json.encode(all_four)
    _ = withdraw(head, v2)
    expect paths_in(head.get("/files?only=blocked")) == all_four.join(" ")
    expect head.get("/versions/{n1}/content").body == "Rye, sea salt"

    expect refusal_of(upload_from(head, "head-office/rye", "Rye, salt, seeds", [v3])) == :blocked
    expect refusal_of(head.get("/preview/update/head-office/rye?made_from={v3}")) == :blocked
    expect refusal_of(upload_from(head, "head-office/rye", "Rye, salt, nuts. 40 min", [v1]))
      == :blocked
    v4 = save_from(head, "head-office/rye", "Rye, salt, seeds", [v1])
    expect download(head, "south/rye") == "Rye, salt, seeds"
    expect refusal_of(upload(north, "north/rye", "Rye, sea salt, seeds")) == :blocked
    expect refusal_of(upload_from(north, "north/rye", "Rye, sea salt, seeds", [n2, v4])) == :blocked
    expect refusal_of(upload_from(north, "north/rye", "Rye, sea salt, nuts", [v4])) == :blocked
    expect north.get("/preview/update/north/rye?made_from={n1},{v4}").body
      == `{"follow":["shop/rye"],"flagged":[]}`

    expect upload_from(north, "north/rye", "Rye, sea salt, seeds", [n1, v4]).status() == 200
    for site in ["north", "shop"] {
      expect download(head, "{site}/rye") == "Rye, sea salt, seeds"
    }

    for only in ["flagged", "blocked"] { expect paths_in(head.get("/files?only={only}")) == "" }
  })
}

test "an edit of an old download is descended from that, and flagged until it catches up" {
  with_server(() => {
    Bakery { head, south, .. } = open_bakery("sign", "Nut free", ["south"])
    v1 = info(head, "head-office/sign", "version")
    v2 = save(head, "head-office/sign", "May contain nuts")
    edited = save_from(south, "south/sign", "Nut free! 2 pounds", [v1])
    expect info(head, "south/sign", "status") == "edited"
    expect flagged_by(head, "south/sign") == "south/sign"
    expect head.get("/preview/withdrawal/{v1}").body == `{"blocked":["south/sign"]}`
    expect head.get("/preview/withdrawal/{v2}").body == `{"blocked":["head-office/sign"]}`

    expect save(head, "head-office/sign", "Nut free") == v1
    expect flagged_by(head, "south/sign") == "south/sign"
    if each(false, true) {
      kill()
      start([])
      expect flagged_by(head, "south/sign") == "south/sign"
    }

    expect save_from(south, "south/sign", "Nut free! 2 pounds", [v1]) == edited
    expect flagged_by(head, "south/sign") is none
  })
}

test "the sources that a copy names decide its own flag, and never an ancestor's" {
  with_server(() => {
    Bakery { head, north, shop, .. } = open_bakery("bun", "Bun", ["north"])
    n1 = save(north, "north/bun", "Bun, raisins")
    _ = copy_file(shop, "north/bun", "shop/bun")
    s1 = save(shop, "shop/bun", "Bun, raisins, icing")
    v2 = save(head, "head-office/bun", "Bun 2")
    _ = save_from(shop, "shop/bun", "Bun, raisins, more icing", [s1, n1])
    expect flagged_by(head, "shop/bun") == "north/bun"

    n2 = save_from(north, "north/bun", "Bun, raisins", [n1, v2])
    expect n2 != n1 and head.get("/versions/{n2}").json_at("repeats") == `["` + n1 + `"]`
    expect flagged_by(head, "north/bun") is none
    expect flagged_by(head, "shop/bun") == "shop/bun"

    _ = save_from(north, "north/bun", "Bun, sultanas", [n2])
    expect flagged_by(head, "north/bun") is none
    _ = save_from(north, "north/bun", "Bun, currants", [n1])
    expect flagged_by(head, "north/bun") == "north/bun"
  })
}

test "a merge that's sent again after an update has a flag that a rollback clears" {
  with_server(() => {
    Bakery { head, north, .. } = open_bakery()
    ours = save(north, "north/rye", "ours")
    v2 = save(head, "head-office/rye", "v2")
    merged = save_from(north, "north/rye", "merged", [ours, v2])
    _ = save(head, "head-office/rye", "v3")
    expect save_from(north, "north/rye", "merged", [ours, v2]) == merged
    expect flagged(head) == "north shop"
    _ = save(head, "head-office/rye", "v2")
    expect flagged(head) == ""
  })
}

test "a rollback that names the version it replaces keeps the good card from its withdrawal" {
  with_server(() => {
    Bakery { head, south, .. } = open_bakery("rye", "Rye", regions)
    path = "head-office/rye"
    v1 = info(head, path, "version")
    _ = save(south, "south/rye", "Rye, seeds")
    v2 = save_from(head, path, "Rye, nuts", [v1])
    expect flagged_by(head, "south/rye") == "south/rye"

    for _ in 0..2 { expect save_from(head, path, "Rye", [v2]) == v1 }
    expect history_of(head, path) == [v2, v1]
    expect flagged_by(head, "south/rye") is none
    expect head.get("/preview/withdrawal/{v2}").body == `{"blocked":[]}`

    expect withdraw(head, v2).status() == 200
    expect cards(head, "rye", regions) == "Rye | Rye | Rye, seeds"
    expect refusal_of(upload_from(head, path, "Rye", [v2])) == :blocked
    expect upload_from(head, path, "Rye", [v1]).status() == 200
    expect upload(head, path, "Rye").status() == 200
  })
}

test "a region that undoes its merge isn't descended from it, but is from an update that it names" {
  with_server(() => {
    Bakery { head, north, .. } = open_bakery("bun", "Bun", ["north"])
    n1 = save(north, "north/bun", "Bun, raisins")
    v2 = save(head, "head-office/bun", "Bun, nuts")
    n2 = save_from(north, "north/bun", "Bun, raisins, nuts", [n1, v2])
    expect save_from(north, "north/bun", "Bun, raisins", [n2]) == n1
    expect head.get("/preview/withdrawal/{v2}").body == `{"blocked":["head-office/bun"]}`

    n3 = save_from(north, "north/bun", "Bun, raisins", [n2, v2])
    expect history_of(head, "north/bun") == [n3, n2, n1]
    made = head.get("/versions/{n3}")
    expect made.json_at("repeats") == json.encode([n1])
    expect made.json_at("made_from") == json.encode([v2])
    expect flagged_by(head, "north/bun") is none
    expect head.get("/preview/withdrawal/{v2}").body
      == `{"blocked":["head-office/bun","north/bun"]}`
  })
}

test "a card that's sent again to name an older source is descended from that" {
  with_server(() => {
    head = log_in("admin")
    path = "head-office/pie"
    v1 = save(head, path, "Pie, nuts")
    v2 = save(head, path, "Pie, nuts, cream")
    v3 = save_from(head, path, "Pie, nuts, cream", [v1])
    expect history_of(head, path) == [v3, v2, v1]
    made = head.get("/versions/{v3}")
    expect made.json_at("repeats") == json.encode([v2])
    expect made.json_at("made_from") == json.encode([v1])

    _ = withdraw(head, v1)
    expect refusal_of(head.get("/files/{path}")) == :blocked
  })
}

test "naming a safe source doesn't let withdrawn bytes in, nor a blocked one keep a parent's out" {
  with_server(() => {
    Bakery { head, north, .. } = open_bakery("pie", "Pie, nuts", ["north"])
    v1 = info(head, "head-office/pie", "version")
    _ = save(north, "north/pie", "Pie, nuts, cream")
    _ = withdraw(head, v1)
    v2 = save(head, "head-office/pie", "Pie")
    expect refusal_of(upload_from(north, "north/pie", "Pie, nuts", [v2])) == :blocked
    expect refusal_of(upload_from(head, "head-office/pie", "Pie, nuts", [v2])) == :blocked
    _ = copy_file(north, "head-office/pie", "north/second")
    expect refusal_of(upload_from(north, "north/second", "Pie, nuts, cream", [v2])) == :blocked

    expect refusal_of(upload_from(north, "north/pie", "Pie", [v1, "0".repeat(32)])) == :bad_source
    expect upload_from(north, "north/pie", "Pie", [v1]).text_at("status") == "following"
    expect download(head, "north/pie") == "Pie"
    expect head.get("/history/north/pie").int_at("versions.size") == 1
  })
}

test "an upload can only name up to ten different versions, made in its file or an ancestor" {
  with_server(() => {
    Bakery { head, north, south, .. } = open_bakery("tart", "Tart", regions)
    v1 = info(head, "head-office/tart", "version")
    s1 = save(south, "south/tart", "Tart, lemon")
    for source in [s1, "0".repeat(32)] {
      expect refusal_of(upload_from(north, "north/tart", "Tart, lime", [source])) == :bad_source
    }

    expect refusal_of(upload_from(north, "north/new", "Tart, lime", [v1])) == :bad_source
    expect refusal_of(upload_from(head, "head-office/tart", "Tart, lime", [s1])) == :bad_source

    eleven = List.filled_by(11, n => save(head, "head-office/tart", "Tart {n}"))
    for form in [
      "",
      "{v1},{v1}",
      eleven.join(","),
      "{v1}&made_from={v1}",
      "{v1}&made_from={eleven[0]}",
      "{v1}&made_from=",
      "v1",
    ] {
      expect upload(north, "north/tart?made_from={form}", "Tart, lime").status() == 400
    }

    expect upload(north, "north/tart?made_from", "Tart, lime").status() == 400
    expect info(head, "north/tart", "status") == "following"
    expect download(head, "north/new") == "not_found"

    ten = eleven[..10].reversed()
    made = save_from(north, "north/tart", "Tart, lime", ten)
    expect head.get("/versions/{made}").json_at("made_from") == json.encode(ten)
  })
}

test "head office adopts a region's edit by naming its own version, and the region then follows" {
  with_server(() => {
    Bakery { head, north, .. } = open_bakery("pie", "Pie, nuts", regions)
    v1 = info(head, "head-office/pie", "version")
    creamy = "Pie, nuts, cream"
    n1 = save(north, "north/pie", creamy)
    expect refusal_of(upload_from(head, "head-office/pie", creamy, [n1])) == :bad_source
    expect upload_from(head, "head-office/pie", creamy, [v1]).status() == 200
    expect info(head, "north/pie", "status") == "edited"
    expect flagged_by(head, "north/pie") == "north/pie"
    expect head.get("/preview/withdrawal/{v1}").body
      == `{"blocked":["head-office/pie","north/pie","south/pie"]}`

    expect upload(north, "north/pie", creamy).text_at("status") == "following"
    expect flagged_by(head, "north/pie") is none
  })
}
