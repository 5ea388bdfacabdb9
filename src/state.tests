// These tests break each rule in `State.rules` on purpose. The routes never do, so nothing else
// would notice if a rule were weakened or removed.
import error
import server/attachments { fake_file }
import ./catalog { Upload }
import ./versions { Withdrawal }

fn bytes(text: Str) -> Upload {
  Upload { content: fake_file(text), new_id: text, at: Moment.epoch() }
}

// Returns whether the rules let this site's account make an edit, when north has one file.
fn is_allowed(site: Site, make_edit: fn(edit State) fails error.Error) -> Bool {
  var before = State {}
  before.sites.insert("account", site)
  before.catalog.add_master("rye", "north/rye", bytes("v1"))
  role = if site == "head-office" { head_office_role } else { 0 }
  var after = copy before, tx = saved_state.fake_tx("account", Moment.epoch(), role)
  make_edit(edit after)
  saved_state.run_rules(before, after, edit tx)
  tx.broken_rule is none
}

test "only head office says where an account works" {
  expect is_allowed("head-office", state => state.sites.put("new", "north"))
  expect not is_allowed("north", state => state.sites.put("account", "south"))
}

test "only its own site changes a file" {
  expect is_allowed("north", state => state.catalog.write("rye", bytes("v2")))
  expect not is_allowed(
    each("south", "head-office"),
    state => state.catalog.write("rye", bytes("v2")),
  )
  expect not is_allowed("south", state => state.catalog.remove("rye"))
  expect not is_allowed("south", state => state.catalog.add_copy("new", "north/new", "rye"))
  expect not is_allowed(each("north", "south"), state => state.catalog.move("rye", "south/rye"))
}

test "a version never changes, except when head office withdraws it" {
  withdrawal = Withdrawal { reason: "nuts", at: Moment.epoch() }
  expect is_allowed("head-office", state => state.catalog.withdraw("v1", withdrawal))
  expect not is_allowed("north", state => state.catalog.withdraw("v1", withdrawal))
  expect not is_allowed("north", state => {
    state.catalog.remove("rye")
    state.catalog.add_master("rye", "north/rye", Upload { ..bytes("forged"), new_id: "v1" })
  })
}

test "a site has at most 100,000 files" {
  set_time_limit(120s)
  for copies in [99_999, 100_000] {
    allowed = is_allowed(
      "north",
      state => for n in 0..copies { state.catalog.add_copy("{n}", "north/{n}", "rye") },
    )
    expect allowed == (copies == 99_999)
  }
}
