// Lists of files, and a file's history.
import server/scenarios
import ../main { with_server }
import ./helpers {
  Bakery, copy_file, info, log_in, open_bakery, open_site, paths_in, refusal_of, save, upload,
  versions_in, withdraw,
}

with scenarios

test "files are listed in the order of their paths, a page at a time" {
  with_server(() => {
    Bakery { north, .. } = open_bakery()
    for name in ["signs/open", "bun"] { _ = upload(north, "north/{name}", name) }
    expect north.get("/files").int_at("files.size") == 5

    first = north.get("/files?prefix=north/&limit=2")
    expect first.text_at("files.0.path") == "north/bun"
    expect first.text_at("files.1.path") == "north/rye"
    second = north.get("/files?prefix=north/&limit=2&from={first.text_at("next")}")
    expect second.text_at("files.0.path") == "north/signs/open"
    expect second.int_at("files.size") == 1 and second.json_at("next") == "null"
    expect north.get("/files?prefix={"a".repeat(20_000)}").int_at("files.size") == 0
  })
}

test "a site finds its few flagged cards among many, a page at a time" {
  set_time_limit(120s)
  with_server(() => {
    head = log_in("admin")
    north = open_site(head, "north")
    for n in 0..300 {
      name = "c{n.zero_pad(3)}"
      expect upload(head, "head-office/{name}", name).status() == 201
      expect copy_file(north, "head-office/{name}", "north/{name}").status() == 201
    }

    for name in ["c007", "c150", "c299"] {
      _ = save(north, "north/{name}", "ours")
      _ = save(head, "head-office/{name}", "v2")
    }

    list = "/files?prefix=north/&only=flagged&limit=2"
    first = north.get(list)
    expect paths_in(first) == "north/c007 north/c150"
    second = north.get("{list}&from={first.text_at("next")}")
    expect paths_in(second) == "north/c299" and second.json_at("next") == "null"
    expect paths_in(north.get("/files?prefix=north/c1&only=flagged")) == "north/c150"
  })
}

test "a list can only be narrowed to flagged or blocked files" {
  with_server(() => {
    head = log_in("admin")
    for only in ["edited", "", "Flagged", "flagged,blocked", "flagged&only=blocked"] {
      expect head.get("/files?only={only}").status() == 400
    }

    expect head.get("/files?prefix=&from=&only=blocked").body == `{"files":[],"next":null}`
  })
}

test "a file's earlier versions can be listed and downloaded, unless they're blocked" {
  with_server(() => {
    Bakery { head, north, .. } = open_bakery()
    v1 = info(head, "head-office/rye", "version")
    for text in ["ours", "ours again", "v1"] { _ = upload(north, "north/rye", text) }
    listed = north.get("/history/north/rye")
    expect listed.int_at("versions.size") == 2 and listed.text_at("versions.1.edit_of") == v1
    expect listed.json_at("versions.1.made_from") == "[]"

    latest = listed.text_at("versions.0.id")
    expect north.get("/versions/{latest}/content").body == "ours again"
    _ = withdraw(head, v1)
    expect refusal_of(north.get("/versions/{latest}/content")) == :blocked
    expect north.get("/versions/{latest}").text_at("blocked_by.version") == v1
    expect north.get(each("/versions/x", "/versions/x/content", "/history/x")).status() == 404
  })
}

test "a history comes 50 versions at a time, newest first" {
  with_server(() => {
    head = log_in("admin")
    made = List.filled_by(51, n => save(head, "head-office/sign", "Sign {n + 1}"))
    first = head.get("/history/head-office/sign")
    expect versions_in(first) == made[1..].reversed()
    last = head.get("/history/head-office/sign?from={first.text_at("next")}")
    expect versions_in(last) == made[..1] and last.json_at("next") == "null"
  })
}

test "a list's limit is 1 to 200, and a preview's is 1 to 10,000" {
  with_server(() => {
    head = log_in("admin")
    made = List.filled_by(51, n => save(head, "head-office/sign", "Sign {n + 1}"))
    for list in ["/history/head-office/sign", "/files"] {
      for (limit, status) in [(0, 400), (200, 200), (201, 400)] {
        expect head.get("{list}?limit={limit}").status() == status
      }
    }

    for preview in ["/preview/update/head-office/sign", "/preview/withdrawal/{made[50]}"] {
      for (limit, status) in [(0, 400), (201, 200), (10_000, 200), (10_001, 400)] {
        expect head.get("{preview}?limit={limit}").status() == status
      }
    }
  })
}
