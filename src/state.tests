// These tests break each rule in `State.rules` on purpose. The routes never do, so nothing else
// would notice if a rule were weakened or removed. Those that need to edit the tables themselves
// are in catalog.tests.
import ./catalog_helpers { broken_rule, fake_upload, nuts }

test "only head office says where an account works" {
  expect broken_rule("head-office", state => state.sites.put("new", "north")) is none
  expect broken_rule("north", state => state.sites.put("account", "south"))
    == "only head office says where an account works"
}

test "only its own site changes a file" {
  rule = "only its own site changes a file"
  expect broken_rule("north", state => state.catalog.write("rye", fake_upload("v2"))) is none
  expect broken_rule(
    each("south", "head-office"),
    state => state.catalog.write("rye", fake_upload("v2")),
  ) == rule
  expect broken_rule("south", state => state.catalog.remove("edited")) == rule
  expect broken_rule("south", state => state.catalog.add_copy("new", "north/new", "rye")) == rule
  expect broken_rule(each("north", "south"), state => state.catalog.move("rye", "south/rye"))
    == rule
}

test "a copy is never given another origin" {
  expect broken_rule("north", state => state.catalog.move("edited", "north/moved")) is none
  expect broken_rule("north", state => {
    state.catalog.remove("edited")
    state.catalog.add_master("edited", "north/edited", fake_upload("e2"))
  }) == "a copy never loses its origin"
}

test "an update never overwrites an edited copy, even its own site's" {
  expect broken_rule("north", state => state.catalog.write("edited", fake_upload(each("v1", "e2"))))
    is none
  expect broken_rule("north", state => {
    state.catalog.write("rye", fake_upload("v2"))
    state.catalog.move("edited", "north/moved")
  }) is none

  expect broken_rule("north", state => {
    state.catalog.write("rye", fake_upload("v2"))
    match each("follow", "replace", "delete") {
      "follow" => state.catalog.write("edited", fake_upload("v2"))
      "replace" => state.catalog.write("edited", fake_upload("e2"))
      else => state.catalog.remove("edited")
    }
  }) == "an update never overwrites an edited copy"
}

test "only its own site adds a version to a file" {
  // The second upload puts the file's own row back as it was.
  for site in [Site("north"), "south", "head-office"] {
    broken = broken_rule(
      site,
      state => for text in ["v2", "v1"] { state.catalog.write("rye", fake_upload(text)) },
    )

    expect broken
      == if site == "north" { none } else { "only its own site adds a version to a file" }
  }
}

test "only its own site deletes a version" {
  expect broken_rule("north", state => state.catalog.remove_version("unused")) is none
  expect broken_rule(each("south", "head-office"), state => state.catalog.remove_version("unused"))
    == "only its own site deletes a version"
}

test "deleting a version changes no file" {
  expect broken_rule("north", state => {
    state.catalog.remove_version("unused")
    state.catalog.write("edited", fake_upload("v1"))
  }) == "deleting a version changes no file"
}

test "only head office withdraws a version" {
  expect broken_rule("head-office", state => state.catalog.withdraw("v1", nuts)) is none
  expect broken_rule("north", state => state.catalog.withdraw("v1", nuts))
    == "only head office withdraws a version"
  expect broken_rule("north", state => {
    state.catalog.write("rye", fake_upload("v2"))
    state.catalog.withdraw("v2", nuts)
  }) == "only head office withdraws a version"
}

test "a version never changes, and its withdrawal is never undone" {
  (text, rule) = each(
    ("b1", "a withdrawal lasts for as long as its family"),
    ("forged", "a version never changes"),
  )

  expect broken_rule("north", state => {
    state.catalog.remove("bun")
    state.catalog.add_master("bun", "north/bun", fake_upload(text, new_id: "b1"))
  }) == rule

  expect broken_rule("north", state => {
    state.catalog.remove("edited")
    state.catalog.add_copy("edited", "north/edited", "rye")
    state.catalog.write("edited", fake_upload("forged", new_id: "e1"))
  }) == "a version never changes"
}

test "a site has at most 100,000 files" {
  set_time_limit(120s)
  for copies in [99_997, 99_998] {
    broken = broken_rule(
      "north",
      state => for n in 0..copies { state.catalog.add_copy("{n}", "north/{n}", "rye") },
    )
    expect broken == if copies == 99_997 { none } else { "Your site has too many files." }
  }
}
