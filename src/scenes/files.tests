// Storing, copying, moving and deleting files.
import server/scenarios { anonymous, kill, start }
import ../main { with_server }
import ./helpers {
  Bakery, cards, copy_file, download, info, log_in, move_file, open_bakery, open_site, refusal_of,
  upload,
}

with scenarios

test "a file is stored byte for byte, can be replaced, and outlasts a crash" {
  with_server(() => {
    head = log_in("admin")
    north = open_site(head, "north")
    expect upload(head, "head-office/cards/rye", "").status() == 201
    expect download(north, "head-office/cards/rye") == ""

    picture: List<u8> = [0, 255, 13, 10, 128]
    expect head.call_with_bytes("PUT", "/files/head-office/cards/rye", picture).status() == 200
    kill()
    start([])
    expect north.get("/files/head-office/cards/rye").bytes() == picture
    expect download(north, "head-office/cards") == "not_found"
  })
}

test "a site writes only in its own folder, and a stranger can't read" {
  with_server(() => {
    head = log_in("admin")
    north = open_site(head, "north")
    expect upload(north, "north/rye", "ours").status() == 201
    expect upload(north, each("head-office/rye", "north-east/rye"), "x").status() == 403
    expect upload(head, "north/rye", "x").status() == 403
    expect upload(north, "north", "x").status() == 400
    expect anonymous().get("/files/north/rye").status() == 401
    expect download(head, "north/rye") == "ours"
  })
}

test "a copy needs a file to copy, and a free path in the caller's folder" {
  with_server(() => {
    Bakery { north, .. } = open_bakery()
    expect copy_file(north, "head-office/bun", "north/bun").status() == 404
    expect refusal_of(copy_file(north, "shop/rye", "north/rye")) == :exists
    expect copy_file(north, "north/rye", "shop/bun").status() == 403
    expect copy_file(north, "north/rye", "north/../shop/bun").status() == 400
  })
}

test "every name that a copy may have can be reached by a URL" {
  with_server(() => {
    Bakery { north, .. } = open_bakery()
    for name in ["pain d'épices", "50% off?", "a#b+c", "a; b", "%2e%2e", "a%2Fb", " ", " .."] {
      expect copy_file(north, "north/rye", "north/{name}").status() == 201
      expect download(north, "north/{name.percent_encode()}") == "v1"
    }

    for code in 32..127 {
      name = "b{Char(u8(code))}.."
      if copy_file(north, "north/rye", "north/{name}").status() == 201 {
        expect download(north, "north/{name.percent_encode()}") == "v1"
      }
    }

    for name in ["...", "..;x", ".. ", "a;.."] {
      expect copy_file(north, "north/rye", "north/{name}").status() == 400
    }
  })
}

test "a copy follows its origin after moves, and not a new file at the old path" {
  with_server(() => {
    Bakery { head, north, .. } = open_bakery()
    expect move_file(head, "head-office/rye", "head-office/breads/dark-rye").status() == 200
    expect move_file(north, "north/rye", "north/cards/rye").status() == 200
    expect download(head, "north/rye") == "not_found"

    _ = upload(head, "head-office/breads/dark-rye", "v2")
    expect upload(head, "head-office/rye", "unrelated").status() == 201
    expect download(head, "shop/rye") == "v2"
    expect info(head, "shop/rye", "copied_from.path") == "north/cards/rye"
    expect info(head, "north/cards/rye", "copied_from.path") == "head-office/breads/dark-rye"
  })
}

test "a move stays in the caller's folder, and never replaces a file" {
  with_server(() => {
    Bakery { north, .. } = open_bakery()
    _ = upload(north, "north/bun", "bun")
    expect refusal_of(move_file(north, "north/bun", "north/rye")) == :exists
    expect move_file(north, "north/bun", "shop/bun").status() == 403
    expect move_file(north, "shop/rye", "north/taken").status() == 403
    expect move_file(north, "north/pie", "north/tart").status() == 404
  })
}

test "a file can be deleted once it has no copies" {
  with_server(() => {
    Bakery { head, north, shop, .. } = open_bakery()
    _ = upload(shop, "shop/rye", "ours")
    expect refusal_of(north.delete("/files/north/rye")) == :has_copies
    expect north.delete("/files/shop/rye").status() == 403
    expect shop.delete("/files/shop/rye").status() == 204
    expect north.delete("/files/north/rye").status() == 204
    expect cards(head) == "v1 | not_found | not_found"
  })
}
