// Mending a version whose stored bytes are damaged.
import tasks
import server/attachments
import server/scenarios { kill, start }
import ../main { with_quota, with_server }
import ../state { store_options }
import ./helpers {
  Bakery, Damage, cards, copy_file, damage, download, history_of, info, log_in, open_bakery,
  open_site, regions, save, save_from, upload,
}

with scenarios

test "uploading a damaged card again mends it, even at the site's quota" {
  one_version = attachments.Options { max_files_per_owner: 1 }
  nine_bytes = attachments.Options { max_bytes_per_owner: 9 }
  with_quota(each(store_options.files, one_version, nine_bytes), () => {
    Bakery { head, .. } = open_bakery("rye", "Rye, salt", ["north"])
    v1 = info(head, "head-office/rye", "version")
    described = head.get("/versions/{v1}").body
    damage("Rye, salt", each(Damage.all))
    for site in ["head-office", "north"] { expect head.get("/files/{site}/rye").status() == 503 }

    expect save(head, "head-office/rye", "Rye, salt") == v1
    for _ in 0..2 {
      expect history_of(head, "head-office/rye") == [v1]
      expect head.get("/versions/{v1}").body == described
      expect cards(head, "rye", regions) == "Rye, salt | Rye, salt | not_found"
      expect head.get("/versions/{v1}/content").body == "Rye, salt"
      kill()
      start([])
    }
  })
}

// Each of these files is a copy of the one before.
table Holder | site: Str {
  master     | "head-office"
  spare      | "head-office"
  region     | "north"
  returned   | "head-office"
}

fn Holder.path(self) -> Text { "{@site}/{@name}" }

test "wherever a damaged version was made, its own site's upload leaves it whole" {
  with_server(() => {
    head = log_in("admin")
    north = open_site(head, "north")
    staff = Map.of(Holder.all, holder => (holder, if holder is :region { north } else { head }))
    _ = save(head, Holder.master.path(), "Card 1")
    for at in 1..Holder.all.size {
      (parent, holder) = (Holder.all[at - 1], Holder.all[at])
      expect copy_file(staff[holder], parent.path(), holder.path()).status() == 201
    }

    // The last upload may keep a version, go back to one, follow again or make a new one.
    editor = each(Holder.all)
    for n in 2..=each(2, 3) { _ = save(staff[editor], editor.path(), "Card {n}") }
    damage("Card", :removed)
    (holder, text) = (each(Holder.all), each("Card 1", "Card 2"))
    version = save(staff[holder], holder.path(), text)

    if head.get("/versions/{version}").text_at("made_in.path").starts_with("{holder.site}/") {
      expect download(head, holder.path()) == text
      expect head.get("/versions/{version}/content").body == text
    }
  })
}

test "a card that's uploaded over and over can be downloaded all the while" {
  with_server(() => {
    Bakery { head, north, .. } = open_bakery("sign", "Open at 7", [])
    _ = tasks.map_index(
      2,
      i => for _ in 0..200 {
        if i == 0 {
          expect upload(head, "head-office/sign", "Open at 7").status() == 200
        } else {
          expect download(north, "head-office/sign") == "Open at 7"
        }
      },
    )

    expect history_of(head, "head-office/sign").size == 1
  })
}

test "an upload that makes a new version doesn't mend the one that it repeats" {
  with_server(() => {
    head = log_in("admin")
    path = "head-office/tart"
    v1 = save(head, path, "Tart, lemon")
    v2 = save(head, path, "Tart, lime")
    damage("Tart, lime", :removed)

    v3 = save_from(head, path, "Tart, lime", [v1])
    expect history_of(head, path) == [v3, v2, v1]
    expect head.get("/versions/{v3}").text_at("repeats.0") == v2
    expect download(head, path) == "Tart, lime"
    expect head.get("/versions/{v2}/content").status() == 503
  })
}
