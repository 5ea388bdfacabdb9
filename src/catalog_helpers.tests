// Steps for the tests that work on a Catalog or a State directly, with no server.
import error
import server/attachments { fake_file }
import server/saved_state
import ./catalog { Upload }
import ./paths { Site }
import ./state { State, head_office_role }
import ./versions { VersionId, Withdrawal }

pub const nuts = Withdrawal { reason: "nuts", at: Moment.epoch() }

// If this makes a version, its id is the text, unless `new_id` gives another.
pub fn fake_upload(text: Str, new_id: Str? = none, named: [VersionId] = []) -> Upload {
  Upload { content: fake_file(text), new_id: new_id else text, at: Moment.epoch(), named }
}

// Returns the first rule that refuses an edit by this site's account. North has three files: a
// master with an unused version, an edited copy of it, and another master whose version is
// withdrawn. A blocked copy of that has been deleted, and so has a blocked version of its own.
pub fn broken_rule(site: Site, make_edit: fn(edit State) fails error.Error) -> Text? {
  var before = State {}
  before.sites.insert("account", site)
  before.catalog.add_master("rye", "north/rye", fake_upload("v1"))
  for text in ["unused", "v1"] { before.catalog.write("rye", fake_upload(text)) }
  before.catalog.add_copy("edited", "north/edited", "rye")
  before.catalog.write("edited", fake_upload("e1"))
  before.catalog.add_master("bun", "north/bun", fake_upload("b1"))
  before.catalog.add_copy("gone", "north/gone", "bun")
  before.catalog.write("gone", fake_upload("g1"))
  before.catalog.write("bun", fake_upload("b2", named: ["b1"]))
  before.catalog.write("bun", fake_upload("b1"))
  before.catalog.withdraw("b1", nuts)
  before.catalog.remove_version("b2")
  before.catalog.remove("gone")

  role = if site == "head-office" { head_office_role } else { 0 }
  var after = copy before, tx = saved_state.fake_tx("account", Moment.epoch(), role)
  make_edit(edit after)
  saved_state.run_rules(before, after, edit tx)
  tx.broken_rule.map(broken => "{broken.text()}")
}
