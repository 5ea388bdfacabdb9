// Which copies follow an update, and which are flagged.
import server/scenarios
import ../main { with_server }
import ./helpers { Bakery, cards, flagged, info, open_bakery, upload }

with scenarios

test "untouched copies follow their master through the generations" {
  with_server(() => {
    Bakery { head, north, .. } = open_bakery()
    expect cards(head) == "v1 | v1 | v1"
    expect upload(north, "north/rye", "v1").text_at("status") == "following"
    _ = upload(head, "head-office/rye", "v2")
    expect cards(head) == "v2 | v2 | v2"
    expect info(head, "shop/rye", "copied_from.path") == "north/rye"
  })
}

test "an edited copy isn't overwritten, and follows again once it has its parent's bytes" {
  with_server(() => {
    Bakery { head, north, .. } = open_bakery()
    expect upload(north, "north/rye", "ours").text_at("status") == "edited"
    _ = upload(head, "head-office/rye", "v2")
    expect cards(head) == "v2 | ours | ours"

    // These were its parent's bytes, but aren't any longer.
    expect upload(north, "north/rye", "v1").text_at("status") == "edited"
    expect upload(north, "north/rye", "v2").text_at("status") == "following"
    _ = upload(head, "head-office/rye", "v3")
    expect cards(head) == "v3 | v3 | v3"
  })
}

test "an edit is kept even if the master passes through the same bytes" {
  with_server(() => {
    Bakery { head, north, .. } = open_bakery()
    _ = upload(north, "north/rye", "ours")
    for text in ["ours", "v3"] { _ = upload(head, "head-office/rye", text) }
    expect cards(head) == "v3 | ours | ours"
  })
}

test "an edited copy that misses an update is flagged with its descendants, until it follows" {
  with_server(() => {
    Bakery { head, north, .. } = open_bakery()
    _ = upload(north, "north/rye", "ours")
    expect flagged(head) == ""
    _ = upload(head, "head-office/rye", "v2")
    expect flagged(head) == "north shop"
    expect info(head, "shop/rye", "flagged_by.path") == "north/rye"

    _ = upload(north, "north/rye", "ours again")
    expect flagged(head) == "north shop"
    for text in ["v2", "v2, our way"] {
      _ = upload(north, "north/rye", text)
      expect flagged(head) == ""
    }
  })
}

test "a flag goes down the generations and never up" {
  with_server(() => {
    Bakery { head, north, shop, .. } = open_bakery()
    _ = upload(shop, "shop/rye", "mine")
    _ = upload(head, "head-office/rye", "v2")
    expect flagged(head) == "shop"

    // A region's edit is an update for its shops.
    for text in ["v2", "mine again"] { _ = upload(shop, "shop/rye", text) }
    _ = upload(north, "north/rye", "ours")
    expect flagged(head) == "shop"
  })
}

test "a master that's saved unchanged, or rolled back, leaves no copy flagged" {
  with_server(() => {
    Bakery { head, north, .. } = open_bakery()
    v1 = info(head, "head-office/rye", "version")
    _ = upload(north, "north/rye", "ours")
    expect upload(head, "head-office/rye", "v1").text_at("version") == v1
    expect flagged(head) == ""
    for text in ["v2", "v1"] { _ = upload(head, "head-office/rye", text) }
    expect flagged(head) == ""
    expect cards(head) == "v1 | ours | ours"
  })
}
