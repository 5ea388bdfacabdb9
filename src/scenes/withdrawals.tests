// What a withdrawal blocks, and which bytes a family then refuses.
import server/scenarios { kill, start }
import ../main { with_server }
import ./helpers {
  Bakery, cards, copy_file, download, flagged, info, open_bakery, refusal_of, regions, save, upload,
  withdraw,
}

with scenarios

test "a withdrawal blocks every follower until the master is corrected" {
  with_server(() => {
    Bakery { head, north, shop, .. } = open_bakery()
    v1 = info(head, "head-office/rye", "version")
    expect withdraw(north, v1).status() == 403
    expect withdraw(head, "unknown").status() == 404
    expect withdraw(head, v1).text_at("blocked_by.version") == v1
    expect cards(head) == "blocked | blocked | blocked"
    expect info(shop, "shop/rye", "blocked_by.reason") == "undeclared nuts"
    expect refusal_of(copy_file(shop, "shop/rye", "shop/spare")) == :blocked
    expect refusal_of(upload(shop, "shop/rye", "v1, edited")) == :blocked

    _ = upload(head, "head-office/rye", "v2")
    expect cards(head) == "v2 | v2 | v2"
  })
}

test "edits of a withdrawn version are blocked, even after the master has moved on" {
  with_server(() => {
    Bakery { head, north, shop, .. } = open_bakery()
    v1 = info(head, "head-office/rye", "version")
    for text in ["ours", "ours again"] { _ = upload(north, "north/rye", text) }
    _ = upload(shop, "shop/rye", "mine")
    _ = upload(head, "head-office/rye", "v2")
    _ = withdraw(head, v1)
    expect cards(head) == "v2 | blocked | blocked"

    // Each site gets out by going back to its parent's bytes.
    _ = upload(north, "north/rye", "v2")
    expect cards(head) == "v2 | v2 | blocked"
    _ = upload(shop, "shop/rye", "v2")
    expect cards(head) == "v2 | v2 | v2"
  })
}

test "a withdrawal spares earlier edits, ancestors, and an unrelated file with the same bytes" {
  with_server(() => {
    Bakery { head, north, shop, .. } = open_bakery()
    _ = upload(shop, "shop/rye", "mine")
    _ = upload(north, "north/lookalike", "v2")
    _ = withdraw(head, upload(head, "head-office/rye", "v2").text_at("version"))
    expect cards(head) == "blocked | blocked | mine"
    expect download(head, "north/lookalike") == "v2"

    _ = upload(head, "head-office/rye", "v3")
    _ = withdraw(head, upload(north, "north/rye", "ours").text_at("version"))
    expect cards(head) == "v3 | blocked | mine"
  })
}

test "uploading a saved download doesn't get round a withdrawal, before it or after" {
  with_server(() => {
    Bakery { head, north, shop, .. } = open_bakery()
    v1 = info(head, "head-office/rye", "version")
    _ = upload(head, "head-office/rye", "v2")
    _ = upload(shop, "shop/rye", "v1")
    _ = withdraw(head, v1)
    expect cards(head) == "v2 | v2 | blocked"
    expect refusal_of(upload(north, "north/rye", "v1")) == :blocked
    expect refusal_of(upload(head, "head-office/rye", "v1")) == :blocked
  })
}

test "a saved download doesn't get round a withdrawal if head office adopted a region's bytes" {
  with_server(() => {
    Bakery { head, north, shop, .. } = open_bakery()
    edited = upload(north, "north/rye", "ours").text_at("version")
    adopted = upload(head, "head-office/rye", "ours").text_at("version")
    _ = upload(north, "north/rye", "ours")
    _ = upload(head, "head-office/rye", "v3")

    // The shop has had both versions, and may have saved either.
    expect upload(shop, "shop/rye", "ours").status() == 200
    unsafe = each(edited, adopted)
    expect head.get("/preview/withdrawal/{unsafe}").body == `{"blocked":["shop/rye"]}`
    _ = withdraw(head, unsafe)
    expect cards(head) == "v3 | v3 | blocked"
  })
}

test "a withdrawal finds an update that a region merged, even if it first uploaded that while flagged" {
  with_server(() => {
    Bakery { head, north, .. } = open_bakery()
    v1 = info(head, "head-office/rye", "version")
    _ = upload(north, "north/rye", "ours")
    v2 = upload(head, "head-office/rye", "v2").text_at("version")
    merged = upload(north, "north/rye", "v2, our way").text_at("version")

    // That left it flagged, so it uploads its parent's bytes, and then its edit.
    for text in ["v2", "v2, our way"] { expect upload(north, "north/rye", text).status() == 200 }
    expect flagged(head) == ""

    _ = upload(head, "head-office/rye", "v3")
    _ = withdraw(head, each(v1, merged, v2))
    expect cards(head) == "v3 | blocked | blocked"
  })
}

test "a withdrawal spares a copy that tries the update, and goes back to its older edit" {
  with_server(() => {
    Bakery { head, north, .. } = open_bakery()
    _ = upload(north, "north/rye", "ours")
    v2 = upload(head, "head-office/rye", "v2").text_at("version")
    _ = upload(north, "north/rye", "v2")
    if each(false, true) { _ = withdraw(head, v2) }
    expect upload(north, "north/rye", "ours").status() == 200
    _ = withdraw(head, v2)
    expect cards(head) == "blocked | ours | ours"
  })
}

test "withdrawing a repeat blocks what was made from the same bytes, and names the first of them" {
  with_server(() => {
    Bakery { head, north, shop, .. } = open_bakery()
    _ = upload(north, "north/rye", "ours")
    _ = upload(head, "head-office/rye", "v2")
    merged = upload(north, "north/rye", "v2, our way").text_at("version")
    _ = upload(shop, "shop/rye", "mine")
    for text in ["v2", "v2, our way"] { _ = upload(north, "north/rye", text) }
    expect head.get("/history/north/rye").text_at("versions.0.repeats.0") == merged

    // This second repeat has a source in the master too.
    adopted = upload(head, "head-office/rye", "v2, our way").text_at("version")
    _ = upload(head, "head-office/rye", "v4")
    repeat = upload(north, "north/rye", "v2, our way").text_at("version")
    expect head.get("/preview/withdrawal/{repeat}").body == `{"blocked":["north/rye","shop/rye"]}`
    expect withdraw(head, repeat).text_at("blocked_by.version") == merged
    expect cards(head) == "v4 | blocked | blocked"
    expect head.get("/versions/{adopted}").text_at("blocked_by.version") == merged
  })
}

test "a withdrawal blocks the same bytes in the whole family, and in no other" {
  with_server(() => {
    Bakery { head, north, south, shop } = open_bakery("tart", "Tart", ["north", "south", "shop"])
    edited = save(north, "north/tart", "Tart, pecans")
    _ = save(shop, "shop/tart", "Tart, pecans, cream")
    _ = save(south, "south/tart", "Tart, lemon")
    _ = save(south, "south/own", "Tart, pecans")
    adopted = save(head, "head-office/tart", "Tart, pecans")

    unsafe = each(adopted, edited)
    expect head.get("/preview/withdrawal/{unsafe}").body
      == `{"blocked":["head-office/tart","north/tart","shop/tart"]}`
    _ = withdraw(head, unsafe, "Pecans")
    for path in ["head-office/tart", "north/tart", "shop/tart"] {
      expect refusal_of(head.get("/files/{path}")) == :blocked
      expect info(head, path, "blocked_by.reason") == "Pecans"
      expect info(head, path, "blocked_by.version") == unsafe
    }

    for version in [adopted, edited] {
      expect refusal_of(head.get("/versions/{version}/content")) == :blocked
    }

    expect download(head, "south/tart") == "Tart, lemon"
    expect download(head, "south/own") == "Tart, pecans"
  })
}

test "deleting the copy whose version was withdrawn unblocks nothing" {
  with_server(() => {
    Bakery { head, north, .. } = open_bakery("pie", "Pie", regions)
    edited = save(north, "north/pie", "Pie, pecans")
    adopted = save(head, "head-office/pie", "Pie, pecans")
    _ = withdraw(head, edited, "Nuts")
    expect cards(head, "pie", regions) == "blocked | blocked | blocked"

    expect north.delete("/files/north/pie").status() == 204
    expect cards(head, "pie", regions) == "blocked | not_found | blocked"
    for path in ["head-office/pie", "south/pie"] {
      expect info(head, path, "blocked_by.reason") == "Nuts"
      expect info(head, path, "blocked_by.version") == adopted
    }

    expect upload(head, "head-office/pie", "Pie").status() == 200
    expect cards(head, "pie", regions) == "Pie | not_found | Pie"
  })
}

test "a copy can go back to its parent's bytes even if they're withdrawn" {
  with_server(() => {
    Bakery { head, north, .. } = open_bakery("sign", "Sign", ["north"])
    _ = save(north, "north/sign", "Sign, north")
    _ = withdraw(head, save(head, "head-office/sign", "Sign 2"))
    expect download(head, "north/sign") == "Sign, north"

    reply = upload(north, "north/sign", "Sign 2")
    expect reply.status() == 200 and reply.text_at("status") == "following"
    expect refusal_of(head.get("/files/north/sign")) == :blocked
    _ = save(head, "head-office/sign", "Sign 3")
    expect download(head, "north/sign") == "Sign 3"
  })
}

test "a family refuses withdrawn bytes through a deletion and a restart, until its master goes" {
  with_server(() => {
    Bakery { head, north, .. } = open_bakery("bun", "Bun", ["north"])
    _ = withdraw(head, save(north, "north/bun", "Bun, almonds"))
    _ = copy_file(north, "head-office/bun", "north/second")
    expect refusal_of(upload(north, "north/second", "Bun, almonds")) == :blocked
    for name in ["bun", "second"] { expect north.delete("/files/north/{name}").status() == 204 }
    kill()
    start([])

    expect copy_file(north, "head-office/bun", "north/bun").status() == 201
    expect refusal_of(upload(north, "north/bun", "Bun, almonds")) == :blocked
    expect refusal_of(upload(head, "head-office/bun", "Bun, almonds")) == :blocked
    expect cards(head, "bun", regions) == "Bun | Bun | not_found"
    expect upload(north, "north/bun", "Bun, raisins").status() == 200
    expect upload(north, "north/own", "Bun, almonds").status() == 201

    expect north.delete("/files/north/bun").status() == 204
    expect head.delete("/files/head-office/bun").status() == 204
    expect upload(head, "head-office/bun", "Bun, almonds").status() == 201
    expect download(head, "head-office/bun") == "Bun, almonds"
  })
}

test "every copy refuses a blocked edit, even once the copy that held it is deleted" {
  with_server(() => {
    Bakery { head, north, .. } = open_bakery("rye", "Rye, nuts", ["north"])
    unsafe = info(head, "head-office/rye", "version")
    _ = save(north, "north/rye", "Rye, nuts, salt")
    _ = withdraw(head, unsafe)
    _ = save(head, "head-office/rye", "Rye")
    _ = copy_file(north, "head-office/rye", "north/rye2")
    expect refusal_of(upload(north, "north/rye2", "Rye, nuts, salt")) == :blocked

    for name in ["rye", "rye2"] { expect north.delete("/files/north/{name}").status() == 204 }
    if each(false, true) {
      kill()
      start([])
    }

    _ = copy_file(north, "head-office/rye", "north/rye")
    expect refusal_of(upload(north, "north/rye", "Rye, nuts, salt")) == :blocked
    expect info(head, "north/rye", "status") == "following"
    expect upload(north, "north/rye", "Rye, salt").status() == 200
  })
}

test "a master may take a blocked edit as its correction, and its copies may then go back to that" {
  with_server(() => {
    Bakery { head, north, south, .. } = open_bakery("loaf", "Loaf, nuts", regions)
    unsafe = info(head, "head-office/loaf", "version")
    _ = save(north, "north/loaf", "Loaf")
    _ = withdraw(head, unsafe)
    expect cards(head, "loaf", regions) == "blocked | blocked | blocked"

    expect upload(head, "head-office/loaf", "Loaf").status() == 200
    expect cards(head, "loaf", regions) == "Loaf | blocked | Loaf"
    expect upload(north, "north/loaf", "Loaf").text_at("status") == "following"
    expect cards(head, "loaf", regions) == "Loaf | Loaf | Loaf"

    _ = save(head, "head-office/loaf", "Loaf, seeds")
    reply = upload(south, "south/loaf", "Loaf")
    expect reply.status() == 200 and reply.text_at("status") == "edited"
    expect download(head, "south/loaf") == "Loaf"
  })
}

test "an edit that was deleted before it was blocked is forgotten" {
  with_server(() => {
    Bakery { head, north, south, .. } = open_bakery("rye", "Rye, nuts", regions)
    unsafe = info(head, "head-office/rye", "version")
    _ = save(north, "north/rye", "Rye, nuts, salt")
    expect north.delete("/files/north/rye").status() == 204
    _ = withdraw(head, unsafe)
    _ = save(head, "head-office/rye", "Rye")
    expect upload(south, "south/rye", "Rye, nuts, salt").status() == 200
  })
}
