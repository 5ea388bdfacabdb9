// Sites that have reached a quota, which these tests make small.
import server/attachments
import server/scenarios
import ../main { with_quota }
import ./helpers {
  Bakery, Refusal, cards, copy_file, damage, delete_version, download, history_of, info, log_in,
  open_bakery, refusal_of, save, upload, withdraw,
}

with scenarios

// The region's card is edited, and that uses up its quota of two versions or of eight bytes.
fn with_full_region(quota: attachments.Options, scene: fn(Bakery)) {
  with_quota(quota, () => {
    bakery = open_bakery()
    for text in ["ours", "mine"] {
      expect upload(bakery.north, "north/rye", text).status() == 200
    }

    scene(bakery)
  })
}

const two_versions = attachments.Options { max_files_per_owner: 2 }
const eight_bytes = attachments.Options { max_bytes_per_owner: 8 }

test "a site at its quota can store no more, until it deletes a file" {
  (quota, refusal) = each((two_versions, Refusal.too_many_files), (eight_bytes, Refusal.over_quota))
  with_full_region(quota, (Bakery { head, north, shop, .. }) => {
    expect refusal_of(upload(north, "north/rye", "x")) == refusal
    expect refusal_of(upload(north, "north/bun", "x")) == refusal
    expect cards(head) == "v1 | mine | mine" and download(head, "north/bun") == "not_found"
    expect upload(shop, "shop/bun", "x").status() == 201

    expect shop.delete("/files/shop/rye").status() == 204
    expect north.delete("/files/north/rye").status() == 204
    expect upload(north, "north/bun", "12345678").status() == 201
  })
}

test "a site at its quota can still go back to its parent's bytes, follow and copy" {
  with_full_region(each(two_versions, eight_bytes), (Bakery { head, north, .. }) => {
    expect upload(north, "north/rye", "ours").status() == 200
    _ = withdraw(head, info(head, "head-office/rye", "version"))
    _ = upload(head, "head-office/rye", "v2")
    expect cards(head) == "v2 | blocked | blocked"

    expect upload(north, "north/rye", "v2").text_at("status") == "following"
    expect cards(head) == "v2 | v2 | v2"
    expect copy_file(north, "north/rye", "north/spare").status() == 201
  })
}

test "deleting a blocked copy frees its quota, even on a full disk" {
  with_full_region(each(two_versions, eight_bytes), (Bakery { head, north, shop, .. }) => {
    _ = withdraw(head, info(head, "head-office/rye", "version"))
    expect shop.delete("/files/shop/rye").status() == 204
    scenarios.main_host().edit_disk(disk => disk.free_bytes = 0)
    expect upload(shop, "shop/bun", "x").status() == 507
    expect north.delete("/files/north/rye").status() == 204
    scenarios.main_host().edit_disk(disk => disk.free_bytes = 1 << 30)
    expect upload(north, "north/bun", "12345678").status() == 201
  })
}

test "head office at its quota makes room by deleting an old version, even on a full disk" {
  two_signs = attachments.Options { max_bytes_per_owner: 2 << 20 }
  (quota, refusal) = each((two_versions, Refusal.too_many_files), (two_signs, Refusal.over_quota))
  with_quota(quota, () => {
    head = log_in("admin")
    path = "head-office/sign"
    first = save(head, path, "a".repeat(1 << 20))
    _ = save(head, path, "b".repeat(1 << 20))
    correction = "c".repeat(1 << 20)
    expect refusal_of(upload(head, path, correction)) == refusal

    expect delete_version(head, first).status() == 204
    expect upload(head, path, correction).status() == 200
    expect refusal_of(upload(head, path, "d")) == refusal

    scenarios.main_host().edit_disk(disk => disk.free_bytes = 0)
    expect delete_version(head, history_of(head, path)[1]).status() == 204
  })
}

test "a region deletes a blocked edit on a full disk, and gets its quota back" {
  with_full_region(each(two_versions, eight_bytes), (Bakery { head, north, .. }) => {
    _ = withdraw(head, info(head, "head-office/rye", "version"))
    _ = save(north, "north/rye", "v1")
    scenarios.main_host().edit_disk(disk => disk.free_bytes = 0)
    for id in history_of(head, "north/rye") { expect delete_version(north, id).status() == 204 }
    scenarios.main_host().edit_disk(disk => disk.free_bytes = 1 << 30)
    expect upload(north, "north/bun", "12345678").status() == 201
  })
}

test "a mended version counts once, and another site's upload doesn't take it over" {
  (quota, refusal) = each((two_versions, Refusal.too_many_files), (eight_bytes, Refusal.over_quota))
  with_full_region(quota, (Bakery { head, north, shop, .. }) => {
    for _ in 0..6 {
      damage("mine", :removed)
      expect upload(north, "north/rye", "mine").status() == 200
    }

    expect upload(shop, "shop/rye", "mine").text_at("status") == "following"
    expect cards(head) == "v1 | mine | mine"
    expect refusal_of(upload(north, "north/bun", "x")) == refusal
    for text in ["buns", "pies"] { expect upload(shop, "shop/{text}", text).status() == 201 }

    mine = info(head, "north/rye", "version")
    _ = save(north, "north/rye", "ours")
    expect delete_version(north, mine).status() == 204
    expect upload(north, "north/bun", "buns").status() == 201
  })
}
