// Deleting a version.
import server/scenarios { anonymous, kill, start }
import ../main { with_server }
import ./helpers {
  Bakery, cards, copy_file, delete_version, download, flagged_by, history_of, info, move_file,
  open_bakery, refusal_of, regions, save, save_from, upload, upload_from, withdraw,
}

with scenarios

test "a mistake is deleted from the history for good, and only by its own site" {
  with_server(() => {
    Bakery { head, north, .. } = open_bakery("rye", "Rye", ["north"])
    v1 = info(head, "head-office/rye", "version")
    v2 = save(head, "head-office/rye", "Payroll")
    v3 = save(head, "head-office/rye", "Rye, salt")
    expect delete_version(head, v2).status() == 204
    if each(false, true) {
      kill()
      start([])
    }

    for path in ["/versions/{v2}", "/versions/{v2}/content", "/preview/withdrawal/{v2}"] {
      expect head.get(path).status() == 404
    }

    expect withdraw(head, v2).status() == 404
    expect history_of(head, "head-office/rye") == [v3, v1]
    expect info(head, "north/rye", "status") == "following"
    expect download(head, "north/rye") == "Rye, salt"
    expect head.get("/versions/{v1}/content").body == "Rye"

    for id in [v2, "0".repeat(32), "x"] {
      expect delete_version(head, id).status() == 404 and delete_version(north, id).status() == 404
    }

    expect refusal_of(delete_version(head, v3)) == :in_use
    for id in [v1, v3] { expect refusal_of(delete_version(north, id)) == :other_site }
    expect delete_version(anonymous(), v1).status() == 401
    expect history_of(head, "head-office/rye") == [v3, v1]

    expect refusal_of(upload_from(head, "head-office/rye", "Rye, seeds", [v2])) == :bad_source
    again = save(head, "head-office/rye", "Payroll")
    expect again != v2 and history_of(head, "head-office/rye") == [again, v3, v1]
  })
}

test "a region deletes its edit once it follows again, and head office can't" {
  with_server(() => {
    Bakery { head, north, shop, .. } = open_bakery("bun", "Bun", ["north"])
    n1 = save(north, "north/bun", "Bun, raisins")
    _ = copy_file(shop, "north/bun", "shop/bun")
    expect refusal_of(delete_version(north, n1)) == :in_use

    _ = save(north, "north/bun", "Bun")
    _ = move_file(north, "north/bun", "north/old/bun")
    expect refusal_of(delete_version(head, n1)) == :other_site
    expect delete_version(north, n1).status() == 204
    expect history_of(head, "north/old/bun").is_empty()
    for path in ["north/old/bun", "shop/bun"] {
      expect info(head, path, "status") == "following" and download(head, path) == "Bun"
    }
  })
}

test "an old version is in use while a copy has it, or has a flag that depends on it" {
  with_server(() => {
    Bakery { head, south, .. } = open_bakery("sign", "Open at 7", [])
    v1 = info(head, "head-office/sign", "version")
    v2 = save(head, "head-office/sign", "Open at 8")
    _ = copy_file(south, "head-office/sign", "south/sign")
    expect save(south, "south/sign", "Open at 7") == v1
    expect info(head, "south/sign", "status") == "edited"
    expect refusal_of(delete_version(head, v1)) == :in_use
    expect refusal_of(delete_version(south, v1)) == :other_site
    expect download(head, "south/sign") == "Open at 7"

    // No file has v2 now, and nothing was made from it, but a rollback to it would clear the flag.
    _ = save(head, "head-office/sign", "Open at 9")
    expect refusal_of(delete_version(head, v2)) == :in_use
    expect flagged_by(head, "south/sign") == "south/sign"
    _ = save(south, "south/sign", "Open at 9")
    for id in [v1, v2] { expect delete_version(head, id).status() == 204 }
  })
}

test "a version that another was made from is in use, so a recall still finds that one" {
  with_server(() => {
    Bakery { head, north, .. } = open_bakery()
    first = save(north, "north/rye", "ours")
    second = save_from(north, "north/rye", "ours again", [first])
    _ = save(north, "north/rye", "ours at last")
    for id in [first, second] { expect refusal_of(delete_version(north, id)) == :in_use }
    _ = withdraw(head, first)
    expect cards(head) == "v1 | blocked | blocked"
  })
}

test "deleting withdrawn and blocked versions lets none of their bytes back in" {
  with_server(() => {
    Bakery { head, north, south, .. } = open_bakery("rye", "Nuts", regions)
    v1 = info(head, "head-office/rye", "version")
    n1 = save(north, "north/rye", "Nuts, salt")
    v2 = save_from(head, "head-office/rye", "Nuts, 40 min", [v1])
    _ = withdraw(head, v1)
    _ = save(head, "head-office/rye", "Rye")
    _ = save(north, "north/rye", "Rye")
    expect delete_version(north, n1).status() == 204
    for id in [v2, v1] { expect delete_version(head, id).status() == 204 }
    if each(false, true) {
      kill()
      start([])
    }

    for text in ["Nuts", "Nuts, salt", "Nuts, 40 min"] {
      expect refusal_of(upload(north, "north/rye", text)) == :blocked
      expect refusal_of(upload(south, "south/rye", text)) == :blocked
    }

    for text in ["Nuts", "Nuts, 40 min"] {
      expect refusal_of(upload(head, "head-office/rye", text)) == :blocked
    }

    expect cards(head, "rye", regions) == "Rye | Rye | Rye"

    // A region's edit may still be the correction.
    expect upload(head, "head-office/rye", "Nuts, salt").status() == 200
  })
}

test "deleting a withdrawn version leaves another with its bytes blocked" {
  with_server(() => {
    Bakery { head, north, .. } = open_bakery("pie", "Pie", regions)
    edited = save(north, "north/pie", "Pie, pecans")
    adopted = save(head, "head-office/pie", "Pie, pecans")
    _ = save(north, "north/pie", "Pie, pecans")
    _ = withdraw(head, edited, "Nuts")
    expect delete_version(north, edited).status() == 204
    expect cards(head, "pie", regions) == "blocked | blocked | blocked"
    expect info(head, "south/pie", "blocked_by.reason") == "Nuts"
    expect info(head, "south/pie", "blocked_by.version") == adopted
  })
}
