// Previews of an update and of a withdrawal.
import json
import server/scenarios
import ../main { with_server }
import ./helpers {
  Bakery, cards, copy_file, flagged, info, move_file, open_bakery, refusal_of, regions, save,
  upload, withdraw,
}

with scenarios

test "a preview of an update says who would follow and who would be flagged" {
  with_server(() => {
    Bakery { head, north, shop, .. } = open_bakery()
    _ = copy_file(shop, "head-office/rye", "shop/direct")
    _ = upload(north, "north/rye", "ours")
    expect head.get("/preview/update/head-office/rye").body
      == `{"follow":["shop/direct"],"flagged":["north/rye","shop/rye"]}`
    expect head.get("/preview/update/north/rye").body == `{"follow":["shop/rye"],"flagged":[]}`
    expect head.get("/preview/update/north/bun").status() == 404
    expect flagged(head) == ""
  })
}

test "a preview of an update is refused if the upload would be" {
  with_server(() => {
    Bakery { head, north, .. } = open_bakery()
    _ = withdraw(head, info(head, "head-office/rye", "version"))
    preview = head.get("/preview/update/north/rye")
    expect refusal_of(preview) == :blocked
    expect refusal_of(upload(north, "north/rye", "ours")) == :blocked

    // A blocked master can be corrected.
    expect head.get("/preview/update/head-office/rye").body
      == `{"follow":["north/rye","shop/rye"],"flagged":[]}`
  })
}

test "a preview that names sources is refused if an upload that named them would be" {
  with_server(() => {
    Bakery { head, north, shop, .. } = open_bakery()
    v1 = info(head, "head-office/rye", "version")
    mine = save(shop, "shop/rye", "mine")
    v2 = save(head, "head-office/rye", "v2")
    _ = withdraw(head, v2)
    preview = "/preview/update/north/rye?made_from="
    expect north.get("{preview}{v1}").body == `{"follow":[],"flagged":["shop/rye"]}`
    expect refusal_of(north.get("{preview}{v1},{v2}")) == :blocked
    expect refusal_of(north.get("{preview}{v2},{mine}")) == :bad_source
    for form in ["", "{v1},{v1}"] { expect north.get("{preview}{form}").status() == 400 }
    expect north.get("/preview/update/north/new?made_from={v1}").status() == 404
  })
}

test "a preview of a withdrawal lists the files that it then blocks" {
  with_server(() => {
    Bakery { head, north, .. } = open_bakery()
    v1 = info(head, "head-office/rye", "version")
    _ = upload(north, "north/rye", "ours")
    _ = upload(head, "head-office/rye", "v2")
    expect head.get("/preview/withdrawal/{v1}").body == `{"blocked":["north/rye","shop/rye"]}`
    expect head.get("/preview/withdrawal/unknown").status() == 404
    expect cards(head) == "v2 | ours | ours"
    _ = withdraw(head, v1)
    expect cards(head) == "v2 | blocked | blocked"
  })
}

test "a preview comes a page at a time, and misses no file that moves meanwhile" {
  with_server(() => {
    Bakery { head, north, shop, .. } = open_bakery()
    _ = upload(shop, "shop/rye", "mine")
    _ = copy_file(north, "north/rye", "north/spare")
    update = "/preview/update/head-office/rye?limit=2"
    first = head.get(update)
    expect first.json_at("follow") == `["north/rye"]` and first.json_at("flagged") == `["shop/rye"]`
    _ = move_file(north, "north/spare", "north/a")
    expect head.get("{update}&from={first.text_at("next")}").body
      == `{"follow":["north/a"],"flagged":[]}`

    withdrawal = "/preview/withdrawal/{info(head, "head-office/rye", "version")}?limit=2"
    page = head.get(withdrawal)
    expect page.json_at("blocked") == `["head-office/rye","north/rye"]`
    expect head.get("{withdrawal}&from={page.text_at("next")}").body
      == `{"blocked":["north/a","shop/rye"]}`
  })
}

test "a preview refuses a from that isn't a next, where a list gives its first page" {
  with_server(() => {
    Bakery { head, south, .. } = open_bakery("tart", "Tart", regions)
    update = "/preview/update/head-office/tart"
    withdrawal = "/preview/withdrawal/{info(head, "head-office/tart", "version")}"
    for from in ["null", "undefined", "0"] {
      for preview in [update, withdrawal] {
        expect head.get("{preview}?from={from}").status() == 400
      }

      for list in ["/files", "/history/head-office/tart"] {
        expect head.get("{list}?from={from}").body == head.get(list).body
      }
    }

    expect head.get("{update}?from=").body == `{"follow":["north/tart","south/tart"],"flagged":[]}`
    expect head.get("{withdrawal}?from=").body
      == `{"blocked":["head-office/tart","north/tart","south/tart"]}`

    first = head.get("{update}?limit=1")
    expect first.json_at("follow") == `["north/tart"]`
    expect south.delete("/files/south/tart").status() == 204
    expect head.get("{update}?from={first.text_at("next")}").body == `{"follow":[],"flagged":[]}`
  })
}

// What a client might send as a preview's `from`. Most are a real `next` that has been mangled.
type From =
  | whole
  | cut(u8)
  | padded(Char)
  | upper_case
  | quoted
  | not_hex(u8)
  | of_a_list
  | word(Text)

test "a preview either gives the page that was meant, or is refused" (sent: From) {
  with_server(() => {
    Bakery { head, .. } = open_bakery()
    v1 = info(head, "head-office/rye", "version")
    for preview in ["/preview/update/head-office/rye", "/preview/withdrawal/{v1}"] {
      next = head.get("{preview}?limit=1").text_at("next")
      from: Text = match sent {
        :whole => next
        :cut(size) => next[..Int(size) % next.size]
        :padded(extra) => "{next}{extra}"
        :upper_case => next.upper_ascii()
        :quoted => json.quote(next)
        :not_hex(at) => "{next[..Int(at) % next.size]}g{next[Int(at) % next.size + 1..]}"
        :of_a_list => head.get("/files?limit=1").text_at("next")
        :word(text) => text.first_bytes(31)
      }

      reply = head.get("{preview}?from={from.percent_encode()}")
      if from == "" {
        expect reply.body == head.get(preview).body
      } else if from == next {
        expect reply.status() == 200 and reply.contains("shop/rye")
      } else {
        expect reply.status() == 400
      }
    }
  })
}
