// Steps for the tests that break the rules in `State.rules` on purpose.
import error
import server/attachments { fake_file }
import server/saved_state
import ./catalog { Upload }
import ./paths { Site }
import ./state { State, head_office_role }
import ./versions { Withdrawal }

pub const nuts = Withdrawal { reason: "nuts", at: Moment.epoch() }

pub fn bytes(text: Str) -> Upload {
  Upload { content: fake_file(text), new_id: text, at: Moment.epoch() }
}

// Returns the first rule that refuses an edit by this site's account. North has three files: a
// master with an unused version, an edited copy of it, and another master whose version is
// withdrawn. A blocked copy of that has been deleted, and so has a blocked version of its own.
pub fn broken_rule(site: Site, make_edit: fn(edit State) fails error.Error) -> Text? {
  var before = State {}
  before.sites.insert("account", site)
  before.catalog.add_master("rye", "north/rye", bytes("v1"))
  for text in ["unused", "v1"] { before.catalog.write("rye", bytes(text)) }
  before.catalog.add_copy("edited", "north/edited", "rye")
  before.catalog.write("edited", bytes("e1"))
  before.catalog.add_master("bun", "north/bun", bytes("b1"))
  before.catalog.add_copy("gone", "north/gone", "bun")
  before.catalog.write("gone", bytes("g1"))
  before.catalog.write("bun", Upload { ..bytes("b2"), made_from: ["b1"] })
  before.catalog.write("bun", bytes("b1"))
  before.catalog.withdraw("b1", nuts)
  before.catalog.remove_version("b2")
  before.catalog.remove("gone")

  role = if site == "head-office" { head_office_role } else { 0 }
  var after = copy before, tx = saved_state.fake_tx("account", Moment.epoch(), role)
  make_edit(edit after)
  saved_state.run_rules(before, after, edit tx)
  tx.broken_rule.map(broken => "{broken.text()}")
}
