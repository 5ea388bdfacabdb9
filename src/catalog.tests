import server/attachments
import server/rules
import server/saved_state
import server/scenarios
import ./paths { Site }
import ./catalog_helpers { broken_rule, fake_upload, nuts }
import ./state { database, store_options }

test "an update reaches the last generation, which can't be copied" {
  var catalog = Catalog()
  catalog.add_master("0", "site/0", fake_upload("v1"))
  for n in 1..=100 { catalog.add_copy("{n}", "site/{n}", "{n - 1}") }
  catalog.write("0", fake_upload("v2"))
  expect catalog.version_of("100") == "v2"
  expect catalog.add_copy("101", "site/101", "100") fails error.Error { status: 409, .. }
}

test "a deleted file takes its own versions with it, and no others" {
  var catalog = Catalog()
  catalog.add_master("master", "site/master", fake_upload("v1"))
  catalog.add_copy("copy", "site/copy", "master")
  for edited in ["e1", "e2"] { catalog.write("copy", fake_upload(edited)) }
  catalog.remove("copy")
  expect ["v1", "e1", "e2"].filter(id => catalog.versions.has(id)) == ["v1"]
}

test "a version is in use until the last version that was made from it is deleted" {
  var catalog = Catalog()
  catalog.add_master("master", "site/master", fake_upload("v1"))
  catalog.write("master", fake_upload("v2"))

  // This both names v2 and repeats it.
  catalog.write("master", fake_upload("v2", "v3", named: ["v1", "v2"]))
  catalog.write("master", fake_upload("v4"))
  expect catalog.remove_version(each("v1", "v2", "v4")) fails error.Error { status: 409, .. }
  for id in ["v3", "v2", "v1"] { catalog.remove_version(id) }
  expect ["v1", "v2", "v3", "v4"].filter(id => catalog.versions.has(id)) == ["v4"]
}

test "a withdrawal outlasts the version that it names" {
  var catalog = Catalog()
  catalog.add_master("master", "site/master", fake_upload("v1"))
  catalog.write("master", fake_upload("v2"))
  catalog.withdraw("v1", nuts)
  catalog.remove_version("v1")
  expect catalog.versions.withdrawn.all().values().map(it => it.version) == [none]
  expect catalog.write("master", fake_upload("v1", "v3")) fails error.Error { status: 403, .. }
}

test "a file and its copies refuse a blocked version that it deleted, until it's deleted too" {
  var catalog = Catalog()
  catalog.add_master("master", "site/master", fake_upload("v1"))
  catalog.add_copy("region", "site/region", "master")
  catalog.add_copy("shop", "site/shop", "region")
  catalog.write("region", fake_upload("oat", "e1"))
  catalog.write("master", fake_upload("v2"))

  // Only the second of the region's versions with these bytes is blocked.
  catalog.write("region", fake_upload("oat", "e2", named: ["v2"]))
  catalog.write("region", fake_upload("v1", "unused"))
  catalog.withdraw("v2", nuts)
  catalog.remove_version("e2")
  for id in ["region", "shop"] {
    expect catalog.write(id, fake_upload("oat", "e3")) fails error.Error { status: 403, .. }
  }

  catalog.write("master", fake_upload("oat", "v3"))
  for id in ["shop", "region"] { catalog.remove(id) }
  expect catalog.versions.remembered_by_file.size() == 0
}

test "a new master can't name a source" {
  var catalog = Catalog()
  catalog.add_master("master", "site/master", fake_upload("v1"))
  upload = fake_upload("v2", named: ["v1"])
  expect catalog.add_master("other", "site/other", upload) fails error.Error { status: 409, .. }
}

test "an unknown version can't be withdrawn" {
  var catalog = Catalog()
  expect catalog.withdraw("v9", nuts) fails error.Error { status: 404, .. }
}

test "a withdrawal forgets a version that's deleted, and goes with its master" {
  var catalog = Catalog()
  for master in ["master", "master2"] {
    catalog.add_master(master, "site/{master}", fake_upload("v1", master))
  }

  catalog.add_copy("copy", "site/copy", "master")
  catalog.write("copy", fake_upload("e1"))
  for version in ["e1", "master2"] { catalog.withdraw(version, nuts) }
  catalog.remove("copy")
  expect catalog.versions.withdrawn.all().values().map(it => it.version) == [none, some("master2")]
  expect catalog.versions.remembered_by_family.size() == 1
  catalog.remove("master")
  expect catalog.versions.remembered_by_family.size() == 0
  expect catalog.versions.withdrawn.all().keys().map(card => card.0) == ["master2"]
}

// The rest break the rules in state.stet, in ways that only this module could.
test "a version in use is only deleted with its file, even if it's withdrawn" {
  expect broken_rule("north", state => state.catalog.remove(each("edited", "bun"))) is none
  (site, rule) = each(
    (Site("north"), "a version in use is only deleted with its file"),
    (Site("south"), "only its own site deletes a version"),
    (Site("head-office"), "only its own site deletes a version"),
  )

  expect broken_rule(
    site,
    state => state.catalog.versions.remove_made_in(each("rye", "edited", "bun")),
  ) == rule
}

// Two fake files with the same bytes are equal, so a second upload takes a store.
fn uploaded_again(text: Str) -> attachments.File {
  with saved_state.Store = database.open(store_options) {
    folder = database.upload_folder()
    attachments.create_many(
      rules.no_caller(),
      "north",
      folder,
      [text.bytes],
      database,
      (_, _, made) => made[0],
    )
  }
}

test "only its own site mends a version" with scenarios {
  scenarios.run(() => 0, autostart: false, () => {
    content = scenarios.main_host().run_function(() => uploaded_again("v1"))
    for site in [Site("north"), "south", "head-office"] {
      broken = broken_rule(site, state => state.catalog.versions.mend("v1", content))
      expect broken == if site == "north" { none } else { "only its own site mends a version" }
    }
  })
}

test "a withdrawal lasts for as long as its family" {
  expect broken_rule(each("north", "head-office"), state => {
    state.catalog.versions.forget_family("bun")
  }) == "a withdrawal lasts for as long as its family"

  expect broken_rule("head-office", state => {
    state.catalog.versions.forget_family("bun")
    state.catalog.withdraw("b1", Withdrawal { ..nuts, reason: "another" })
  }) == "a withdrawal lasts for as long as its family"
}

test "a family never forgets blocked bytes" {
  expect broken_rule("head-office", state => {
    state.catalog.versions.forget_family("bun")
    state.catalog.withdraw("b1", nuts)
  }) == "a family never forgets blocked bytes"
}

test "a file never forgets its blocked bytes" {
  expect broken_rule("north", state => state.catalog.versions.forget_file("bun"))
    == "a file never forgets its blocked bytes"
}

test "a copy never loses its origin" {
  rule = "a copy never loses its origin"
  expect broken_rule("north", state => state.catalog.files.remove("rye")) == rule

  // One gets another parent, and the other's doesn't exist.
  (id, parent) = each(("edited", "bun"), ("new", "missing"))
  orphan = File { path: "north/orphan", generation: 1, link: :following(parent) }
  expect broken_rule("north", state => state.catalog.files.put(id, orphan)) == rule
}
