// Requests that are made at the same time. `simulate` runs its part many times, and with
// `only: []`, just the order of the server's tasks changes.
import tasks
import server/scenarios
import ../main { with_server }
import ./helpers {
  Bakery, cards, copy_file, delete_version, download, flagged, info, open_bakery, refusal_of,
  regions, save, upload, upload_from, withdraw,
}

with scenarios

test "an edit that races an update is kept" {
  with_server(() => {
    Bakery { head, north, .. } = open_bakery()
    v1 = info(head, "head-office/rye", "version")
    replies = simulate(only: [], () => tasks.map_index(2, i => {
      if i == 0 {
        upload(north, "north/rye", "ours")
      } else {
        upload(head, "head-office/rye", "v2")
      }
    }))

    expect replies.all(reply => reply.status() == 200)
    expect cards(head) == "v2 | ours | ours"
    edited_first = head.get("/history/north/rye").text_at("versions.0.edit_of") == v1
    expect flagged(head) == if edited_first { "north shop" } else { "" }
  })
}

test "an edit or a copy that races a withdrawal doesn't escape it" {
  with_server(() => {
    Bakery { head, north, shop, .. } = open_bakery()
    v1 = info(head, "head-office/rye", "version")
    replies = simulate(only: [], () => tasks.map_index(3, i => match i {
      0 => withdraw(head, v1)
      1 => upload(north, "north/rye", "ours")
      else => copy_file(shop, "shop/rye", "shop/spare")
    }))

    expect cards(head) == "blocked | blocked | blocked"
    expect download(head, "shop/spare")
      == if replies[2].status() == 201 { "blocked" } else { "not_found" }
  })
}

test "a merge only catches up if the parent still has that version when the upload ends" {
  with_server(() => {
    Bakery { head, north, .. } = open_bakery()
    ours = save(north, "north/rye", "ours")
    v2 = save(head, "head-office/rye", "v2")
    replies = tasks.map_index(2, i => {
      if i == 0 {
        return upload_from(north.with_slow_body(10s), "north/rye", "merged", [ours, v2])
      }

      scenarios.wait(5s)
      upload(head, "head-office/rye", "v3")
    })

    expect replies.all(reply => reply.status() == 200)
    expect flagged(head) == "north shop"
    _ = save(head, "head-office/rye", "v2")
    expect flagged(head) == "north shop"
  })
}

test "a merge that's sent twice, and races a withdrawal of its source, doesn't escape it" {
  with_server(() => {
    Bakery { head, north, .. } = open_bakery()
    ours = save(north, "north/rye", "ours")
    v2 = save(head, "head-office/rye", "v2")
    replies = simulate(only: [], () => tasks.map_index(3, i => {
      if i == 2 {
        withdraw(head, v2)
      } else {
        upload_from(north, "north/rye", "merged", [ours, v2])
      }
    }))

    expect replies.all(reply => reply.status() == 200 or refusal_of(reply) == :blocked)
    is_merged = replies[..2].any(reply => reply.status() == 200)
    expect cards(head)
      == if is_merged { "blocked | blocked | blocked" } else { "blocked | ours | ours" }
    expect head.get("/history/north/rye").int_at("versions.size") == if is_merged { 2 } else { 1 }
  })
}

test "an upload of a blocked edit that races the deletion of its copy is refused" {
  with_server(() => {
    Bakery { head, north, south, .. } = open_bakery("rye", "v1", regions)
    v1 = info(head, "head-office/rye", "version")
    _ = save(north, "north/rye", "ours")
    _ = withdraw(head, v1)
    _ = save(head, "head-office/rye", "v2")
    replies = simulate(only: [], () => tasks.map_index(2, i => {
      if i == 0 { north.delete("/files/north/rye") } else { upload(south, "south/rye", "ours") }
    }))

    expect replies[0].status() == 204 and refusal_of(replies[1]) == :blocked
    expect cards(head, "rye", regions) == "v2 | not_found | v2"
  })
}

test "of a copy and a deletion of its parent, exactly one succeeds" {
  with_server(() => {
    Bakery { north, shop, .. } = open_bakery()
    statuses = simulate(only: [], () => tasks.map_index(2, i => {
      if i == 0 {
        copy_file(north, "shop/rye", "north/back").status()
      } else {
        shop.delete("/files/shop/rye").status()
      }
    }))

    expect statuses == [201, 409] or statuses == [404, 204]
  })
}

test "of a version's deletion and an upload that names it, exactly one succeeds" {
  with_server(() => {
    Bakery { head, north, .. } = open_bakery()
    v1 = info(head, "head-office/rye", "version")
    _ = save(head, "head-office/rye", "v2")
    replies = simulate(only: [], () => tasks.map_index(2, i => {
      if i == 0 { delete_version(head, v1) } else { upload_from(north, "north/rye", "ours", [v1]) }
    }))

    if replies[0].status() == 204 {
      expect refusal_of(replies[1]) == :bad_source and cards(head) == "v2 | v2 | v2"
    } else {
      expect refusal_of(replies[0]) == :in_use and cards(head) == "v2 | ours | ours"
    }
  })
}

test "a copy that goes back to a version as it's deleted has those bytes either way" {
  with_server(() => {
    Bakery { head, north, .. } = open_bakery()
    v1 = info(head, "head-office/rye", "version")
    _ = save(head, "head-office/rye", "v2")
    replies = simulate(only: [], () => tasks.map_index(2, i => {
      if i == 0 { delete_version(head, v1) } else { upload(north, "north/rye", "v1") }
    }))

    is_back = replies[1].text_at("version") == v1
    expect if is_back { refusal_of(replies[0]) == :in_use } else { replies[0].status() == 204 }
    expect cards(head) == "v2 | v1 | v1"
  })
}

test "a version that's deleted, withdrawn and downloaded at once is refused only if it was withdrawn" {
  with_server(() => {
    Bakery { head, north, .. } = open_bakery()
    v1 = info(head, "head-office/rye", "version")
    _ = save(head, "head-office/rye", "v2")
    replies = simulate(only: [], () => tasks.map_index(3, i => match i {
      0 => delete_version(head, v1)
      1 => withdraw(head, v1)
      else => north.get("/versions/{v1}/content")
    }))

    expect replies[0].status() == 204 and replies[1].status() is 200 | 404
    expect replies[2].body == "v1"
      or replies[2].status() == 404
      or refusal_of(replies[2]) == :blocked
    expect upload(north, "north/rye", "v1").status()
      == if replies[1].status() == 200 { 403 } else { 200 }
  })
}

test "a download that races an upload of the same bytes gets them" {
  with_server(() => {
    Bakery { head, north, .. } = open_bakery()
    v1 = info(head, "head-office/rye", "version")
    replies = simulate(only: [], () => tasks.map_index(4, i => match i {
      0 => north.get("/files/north/rye")
      1 => north.get("/versions/{v1}/content")
      else => upload(head, "head-office/rye", "v1")
    }))

    expect replies.all(reply => reply.status() == 200)
    expect replies[..2].all(reply => reply.body == "v1")
  })
}
