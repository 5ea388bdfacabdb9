// An upload's query and its If-Match, and the order of their checks.
import json
import server/scenarios
import ../main { with_server }
import ./helpers {
  Bakery, cards, download, info, log_in, move_file, open_bakery, refusal_of, regions, save, upload,
  upload_from, withdraw,
}

with scenarios

test "a misspelled made_from is refused, before the site and If-Match, and told what to send" {
  with_server(() => {
    Bakery { head, north, .. } = open_bakery("tart", "Tart", [])
    v1 = info(head, "head-office/tart", "version")
    stale = head.with_header("if-match", json.quote("0".repeat(64)))
    for query in [
      "madefrom={v1}",
      "made-from={v1}",
      "made_from={v1}&note=x",
      "made_from=x&limit=5",
    ] {
      for by in [head, north, stale] {
        reply = upload(by, "head-office/tart?{query}", "Tart, lime")
        expect reply.status() == 400 and reply.text_at("message").contains("only takes made_from.")
      }
    }

    expect download(head, "head-office/tart") == "Tart"
    expect upload(head, "head-office/new?madefrom={v1}", "Tart, lime").status() == 400
    expect download(head, "head-office/new") == "not_found"

    preview = "/preview/update/head-office/tart"
    for query in ["madefrom={v1}", "limit=0&note=x"] {
      reply = head.get("{preview}?{query}")
      expect reply.status() == 400
      expect reply.text_at("message").contains("only takes made_from, from and limit.")
    }

    expect head.get("{preview}?made_from={v1}&limit=5&from=").status() == 200
    for path in ["/files", "/files/head-office/tart", "/preview/withdrawal/{v1}"] {
      expect head.get("{path}?madefrom={v1}").status() == 200
    }
  })
}

// What a client might put in a query. `near_miss` is made_from with one byte replaced.
type Parameter =
  | made_from
  | escaped_made_from
  | limit
  | nothing
  | near_miss(u8, u8)
  | other(Text, Bool)

type Parameters = List<Parameter> where it.size <= 3

test "an upload or its preview is only accepted if it takes every parameter" (sent: Parameters) {
  with_server(() => {
    head = log_in("admin")
    v1 = save(head, "head-office/rye", "v1")
    var names = List<List<u8>>(), query = List<Text>()
    for parameter in sent {
      var name = copy "made_from".bytes
      match parameter {
        :made_from | :escaped_made_from | :nothing => {}
        :limit => name = copy "limit".bytes
        :near_miss(at, byte) => name[Int(at) % name.size] = byte
        :other(text, _) => name = copy "x{text}".first_bytes(100).bytes
      }

      query.push(match parameter {
        :nothing => ""
        :escaped_made_from => "made%5Ffrom={v1}"
        :limit => "limit=5"
        :other(_, false) => name.percent_encode()
        else => "{name.percent_encode()}={v1}"
      })

      if parameter is not :nothing { names.push(name) }
    }

    named = names.count(name => name == "made_from")
    limits = names.count(name => name == "limit")
    path = "head-office/rye?{query.join("&")}"
    is_previewed = named <= 1 and limits <= 1 and names.size == named + limits
    expect head.get("/preview/update/{path}").status() == if is_previewed { 200 } else { 400 }

    is_taken = is_previewed and limits == 0
    expect upload(head, path, "v2").status() == if is_taken { 200 } else { 400 }
    expect download(head, "head-office/rye") == if is_taken { "v2" } else { "v1" }
    made = head.get("/history/head-office/rye")
    expect made.int_at("versions.size") == if is_taken { 2 } else { 1 }
    expect made.int_at("versions.0.made_from.size") == if is_taken { named } else { 0 }
  })
}

test "an upload's site and If-Match are checked first, then bad sources, and then blocked ones" {
  with_server(() => {
    Bakery { head, north, shop, .. } = open_bakery()
    named: List<Text> = [info(head, "head-office/rye", "version"), save(shop, "shop/rye", "mine")]
    _ = withdraw(head, named[0])
    expect refusal_of(upload_from(shop, "north/rye", "ours", named)) == :other_site
    stale = north.with_header("if-match", json.quote("0".repeat(64)))
    expect upload_from(stale, each("north/rye", "north/new"), "ours", named).status() == 412
    expect refusal_of(upload_from(north, "north/rye", "ours", named)) == :bad_source
    expect refusal_of(upload_from(north, "north/rye", "ours", named[..1])) == :blocked
  })
}

test "If-Match refuses an edit of a download that has since been updated" {
  with_server(() => {
    Bakery { head, shop, .. } = open_bakery()
    stale = shop.with_header("if-match", json.quote(info(shop, "shop/rye", "sha256")))
    _ = upload(head, "head-office/rye", "v2")
    expect upload(stale, "shop/rye", "v1, edited").status() == 412
    expect stale.delete("/files/shop/rye").status() == 412
    expect upload(shop.with_header("if-none-match", "*"), "shop/rye", "new").status() == 412

    fresh = shop.with_header("if-match", json.quote(info(shop, "shop/rye", "sha256")))
    expect upload(fresh, "shop/rye", "v2, edited").status() == 200
  })
}

test "If-Match with a download's ETag is told what to send, and not that the file has changed" {
  with_server(() => {
    Bakery { head, north, .. } = open_bakery("sign", "Sign", ["north"])
    first = json.quote(info(head, "north/sign", "sha256"))
    _ = save(head, "head-office/sign", "Sign 3")

    with_etag = north.with_header("if-match", north.get("/files/north/sign").header("etag"))
    for reply in [
      upload(with_etag, "north/sign", "Sign 4"),
      with_etag.delete("/files/north/sign"),
    ] {
      expect reply.status() == 400 and reply.text_at("message").contains("SHA-256")
    }

    expect download(head, "north/sign") == "Sign 3"
    expect upload(north.with_header("if-match", first), "north/sign", "Sign 4").status() == 412
    present = json.quote(info(head, "north/sign", "sha256"))
    expect upload(north.with_header("if-match", present), "north/sign", "Sign 4").status() == 200
  })
}

test "If-Match with the present hash in the wrong form is told what to send" {
  with_server(() => {
    Bakery { head, north, .. } = open_bakery("tart", "Tart", ["north"])
    path = "head-office/tart"
    hash = info(head, path, "sha256")
    quoted = json.quote(hash)
    etag = head.get("/files/{path}").header("etag")
    refusal = upload(head.with_header("if-match", etag), path, "Tart, lime").body
    for tag in [hash, "W/{quoted}", "\"{hash}", quoted.upper_ascii()] {
      for reply in [
        upload(head.with_header("if-match", tag), path, "Tart, lime"),
        north.with_header("if-match", tag).delete("/files/north/tart"),
      ] {
        expect reply.status() == 400 and reply.body == refusal
      }
    }

    expect cards(head, "tart", regions) == "Tart | Tart | not_found"
    pie = json.quote(upload(head, "head-office/pie", "Pie").text_at("sha256"))
    stale = upload(head.with_header("if-match", pie), path, "Tart, lime")
    expect refusal_of(stale) == :changed
    expect upload(head.with_header("if-match", "{pie}, {quoted}"), path, "Tart, lime").status()
      == 200
  })
}

// What a client might put in If-Match.
type Tag =
  | present_hash
  | earlier_hash
  | etag
  | version_id
  | cut_hash
  | long_hash
  | number(u64)
  | miswritten(Slip, is_present: Bool)

type Slip = unquoted | single_quoted | weak | upper_case | mixed_case | spaced
type Tags = List<Tag> where 1 <= it.size <= 3

fn miswrite(hash: Str, slip: Slip) -> Text {
  match slip {
    :unquoted => hash
    :single_quoted => "'{hash}'"
    :weak => "W/{json.quote(hash)}"
    :upper_case => json.quote(hash.upper_ascii())
    :mixed_case => json.quote(hash.replace("f", "F"))
    :spaced => json.quote(" {hash}")
  }
}

test "a write is only told that its file has changed if it sent another hash" (tags: Tags) {
  with_server(() => {
    head = log_in("admin")
    path = "head-office/rye"
    earlier = upload(head, path, "v1").text_at("sha256")
    present = upload(head, path, "v2").text_at("sha256")
    header = tags.map(tag => match tag {
      :present_hash => json.quote(present)
      :earlier_hash => json.quote(earlier)
      :etag => "{head.get("/files/{path}").header("etag")}"
      :version_id => json.quote(info(head, path, "version"))
      :cut_hash => json.quote(present.first_bytes(63))
      :long_hash => json.quote("{present}0")
      :number(n) => json.quote("{n}")
      :miswritten(slip, is_present) => miswrite(if is_present { present } else { earlier }, slip)
    })

    client = head.with_header("if-match", header.join(", "))
    refusal = if tags.has(:earlier_hash) { 412 } else { 400 }
    expect upload(client, path, "v2").status()
      == if tags.has(:present_hash) { 200 } else { refusal }
    expect client.delete("/files/{path}").status()
      == if tags.has(:present_hash) { 204 } else { refusal }
  })
}

test "If-Match: * only asks that the file exists" {
  with_server(() => {
    Bakery { north, .. } = open_bakery()
    client = north.with_header("if-match", "*")
    expect upload(client, "north/rye", "ours").status() == 200
    expect upload(client, "north/bun", "ours").status() == 412
  })
}

test "saving to a path that was renamed makes a master, unless If-Match or made_from is sent" {
  with_server(() => {
    Bakery { head, north, .. } = open_bakery("bun", "Bun", ["north"])
    v1 = info(head, "head-office/bun", "version")
    careful = north.with_header("if-match", json.quote(info(north, "north/bun", "sha256")))
    expect move_file(north, "north/bun", "north/cards/bun").status() == 200
    expect refusal_of(upload(careful, "north/bun", "Bun, raisins")) == :changed
    expect refusal_of(upload_from(north, "north/bun", "Bun, raisins", [v1])) == :bad_source

    saved = upload(north, "north/bun", "Bun, raisins")
    expect saved.status() == 201 and saved.text_at("status") == "master"
    expect head.get("/preview/withdrawal/{v1}").body
      == `{"blocked":["head-office/bun","north/cards/bun"]}`
  })
}
