// Runs random histories on a Catalog and on a plain model, and compares them after each step.
//
// The model works the other way round from the code. Every file holds its own version, an update is
// pushed down to each follower, and every version lists all that it's descended from.
import error
import server/attachments { fake_file }
import ./catalog_helpers { fake_upload }
import ./versions { Withdrawal }
import ./views

// With so few, an upload often has bytes that were seen before.
type Bytes = rye | spelt | wheat | oat | corn

type Picks = List<u8> where 1 <= it.size <= 3

// A number picks among the files or versions that there are by then.
type Step =
  | add_master(Bytes)
  | add_copy(u8)
  | write(u8, Bytes)
  | write_new(u8)
  | write_from(u8, Bytes, Picks)
  | write_new_from(u8, Picks)
  | rename(u8)
  | remove(u8)
  | remove_version(u8)
  | withdraw(u8)

data ModelVersion { id: Text, made_in: Text, bytes: Text, ancestry: List<Text> }

// Only an edited copy has a `base`, which is the last version that it took from its parent.
data ModelFile {
  parent: Text?,
  version: ModelVersion,
  base: Text? = none,
  must_catch_up: Bool = false,
}

data Model {
  files: Map<Text, ModelFile> = Map(),
  versions: List<ModelVersion> = [],
  withdrawn: List<Text> = [],
  // Each of these is a master's id, and bytes. They're listed when a version is withdrawn.
  refused_by_all: List<(Text, Text)> = [],
  refused_by_copies: List<(Text, Text)> = [],
  // The same, but with the id of the file that a blocked version was made in.
  refused_from_file_down: List<(Text, Text)> = [],
}

fn Model.file(self, id: Str) -> ModelFile { @files.get(id) else panic("no such file") }

fn Model.is_blocked(self, version: ModelVersion) -> Bool {
  version.ancestry.any(id => @withdrawn.has(id))
}

fn Model.is_in_use(self, id: Str) -> Bool {
  @files.values().any(it => it.version.id == id or (it.base == some(id) and not it.must_catch_up))
    or @versions.any(it => it.id != id and it.ancestry.has(id))
}

fn Model.is_flagged(self, id: Str) -> Bool {
  file = @file(id)
  parent = file.parent else return false
  file.must_catch_up
    or (file.base is some(base) and base != @file(parent).version.id)
    or @is_flagged(parent)
}

fn Model.family_line(self, id: Str) -> List<Text> {
  var line: List<Text> = [id]
  if @file(id).parent is some(parent) { line.append(@family_line(parent)) }
  line
}

fn Model.master_of(self, id: Str) -> Text { @family_line(id).last() else panic("an empty line") }

fn Model.hand_down(edit self, id: Str, version: ModelVersion) {
  @files[id] = ModelFile { ..@file(id), version }
  for child in @files.keys() {
    if @file(child).parent == some(id) and @file(child).base is none { @hand_down(child, version) }
  }
}

// Returns false if the upload is refused.
fn Model.write(edit self, id: Str, bytes: Str, new_id: Str, named: [ModelVersion] = []) -> Bool {
  if named.any(it => not @family_line(id).has(it.made_in)) { return false }
  file = @file(id)
  offered = file.parent.map(parent => @file(parent).version)
  if offered is some(theirs) and theirs.bytes == bytes {
    @files[id] = ModelFile { ..file, base: none, must_catch_up: false }
    @hand_down(id, theirs)
    return true
  }

  if @refused_by_all.has((@master_of(id), bytes)) { return false }
  if @family_line(id).any(it => @refused_from_file_down.has((it, bytes))) { return false }
  seen = @family_line(id)
    .flat_map(other => @versions.filter(it => it.made_in == other and it.bytes == bytes))
  if named.any(it => @is_blocked(it)) { return false }
  first_at = @versions.find_where(it => seen.has(it)) else @versions.size
  undone = @versions[first_at..].filter(it => it.made_in == id and it.bytes != bytes)
  var sources = seen + named.filter(it => not undone.has(it))
  if file.parent is not none {
    if seen.is_empty() and @refused_by_copies.has((@master_of(id), bytes)) { return false }
    held_at = @versions.find(file.version) else panic("no such version")
    made_here_since = @versions[held_at..].filter(it => it.made_in == id)
    is_redone = file.base is none and seen.all(it => made_here_since.has(it))
    if named.is_empty() and (seen.is_empty() or is_redone) { sources.push(file.version) }
  }

  var ancestry = Set.of(sources.flat_map(it => it.ancestry)).keys()
  earlier = seen.first_where(it => ancestry.all(source => it.ancestry.has(source)))
  ancestry.push(new_id)
  version = earlier else ModelVersion { id: new_id, made_in: id, bytes, ancestry }
  if @is_blocked(version) { return false }
  if earlier is none { @versions.push(version) }
  @files[id] = ModelFile { ..file, base: file.base else offered?.id }
  if offered is some(theirs) and not named.is_empty() {
    if named.has(theirs) {
      @files[id] = ModelFile { ..file, base: theirs.id, must_catch_up: false }
    } else if file.base is none or not (named == [file.version] or version == file.version) {
      @files[id] = ModelFile { ..@file(id), must_catch_up: true }
    }
  }

  @hand_down(id, version)
  true
}

fn Model.pick_file(self, n: u8) -> Text? {
  if @files.is_empty() { none } else { @files.keys()[Int(n) % @files.size] }
}

// A number below 200 picks among the versions that the file can name, and any other among them all.
fn Model.pick_sources(self, id: Str, picks: Picks) -> List<ModelVersion> {
  var named = List<ModelVersion>()
  for n in picks {
    choices = @versions.filter(it => n >= 200 or @family_line(id).has(it.made_in))
    named.push_unique(choices[Int(n) % choices.size])
  }

  named
}

fn ids_of(versions: [ModelVersion]) -> List<Text> { versions.map(it => it.id) }

fn is_accepted(change: fn() fails error.Error) -> Bool {
  change() catch _ { return false }
  true
}

// Returns none if the preview is refused.
fn preview_update(real: Catalog, id: Str, named: [ModelVersion]) -> UpdateReach? {
  of_update(real, id, ids_of(named)) catch _ { return none }
}

fn same_ids(a: [Text], b: [Text]) -> Bool { a.sorted() == b.sorted() }

// `fresh` is a text that hasn't been used yet, for an id, a path or new bytes.
fn take_step(edit real: Catalog, edit model: Model, step: Step, fresh: Str) {
  match step {
    :add_master(bytes) => {
      real.add_master(fresh, "site/{fresh}", fake_upload(bytes.name, fresh))
      version = ModelVersion { id: fresh, made_in: fresh, bytes: bytes.name, ancestry: [fresh] }
      model.versions.push(version)
      model.files[fresh] = ModelFile { parent: none, version }
    }
    :add_copy(n) => {
      parent = model.pick_file(n) else return
      version = model.file(parent).version
      expect is_accepted(() => real.add_copy(fresh, "site/{fresh}", parent))
        == not model.is_blocked(version)
      if not model.is_blocked(version) { model.files[fresh] = ModelFile { parent, version } }
    }
    :write(n, bytes) => {
      id = model.pick_file(n) else return
      expect is_accepted(() => real.write(id, fake_upload(bytes.name, fresh)))
        == model.write(id, bytes.name, fresh)
    }
    :write_from(n, bytes, picks) => {
      id = model.pick_file(n) else return
      named = model.pick_sources(id, picks)
      expect is_accepted(() => real.write(id, fake_upload(bytes.name, fresh, ids_of(named))))
        == model.write(id, bytes.name, fresh, named)
    }
    :write_new(n) | :write_new_from(n, _) => {
      id = model.pick_file(n) else return
      named = if step is :write_new_from(_, picks) { model.pick_sources(id, picks) } else { [] }
      shown = preview_update(real, id, named)
      accepted = is_accepted(() => real.write(id, fake_upload(fresh, fresh, ids_of(named))))
      expect accepted == model.write(id, fresh, fresh, named)
      expect accepted == (shown is not none)
      preview = shown else return

      below = model.files.keys().filter(other => other != id and model.family_line(other).has(id))
      expect same_ids(preview.follow, below.filter(it => model.file(it).version.bytes == fresh))
      expect same_ids(preview.follow + preview.flagged, below)
      expect preview.flagged.all(it => model.is_flagged(it))
    }
    :rename(n) => real.move(model.pick_file(n) else return, "site/{fresh}")
    :remove(n) => {
      id = model.pick_file(n) else return
      has_copies = model.files.values().any(file => file.parent == some(id))
      expect is_accepted(() => real.remove(id)) == not has_copies
      if has_copies { return }
      model.files.retain((other, _) => other != id)
      model.versions.retain(version => version.made_in != id)
    }
    :remove_version(n) => {
      if model.versions.is_empty() { return }
      id = model.versions[Int(n) % model.versions.size].id
      expect is_accepted(() => real.remove_version(id)) == not model.is_in_use(id)
      expect real.versions.has(id) == model.is_in_use(id)
      if not model.is_in_use(id) { model.versions.retain(version => version.id != id) }
    }
    :withdraw(n) => {
      if model.versions.is_empty() { return }
      ModelVersion { id, made_in, bytes, .. } = model.versions[Int(n) % model.versions.size]
      master = model.master_of(made_in)
      same = model.versions
        .filter(it => it.bytes == bytes and model.master_of(it.made_in) == master)
        .map(it => it.id)
      descended =
        model.files.keys().filter(file => model.file(file).version.ancestry.any(it => same.has(it)))
      expect same_ids(of_withdrawal(real, id), descended)
      real.withdraw(id, Withdrawal { reason: "nuts", at: Moment.epoch() })
      model.withdrawn.append(same)
      model.refused_by_all.push((master, bytes))
      for blocked in model.versions.filter(it => model.is_blocked(it)) {
        model.refused_by_copies.push_unique((model.master_of(blocked.made_in), blocked.bytes))
        model.refused_from_file_down.push_unique((blocked.made_in, blocked.bytes))
      }
    }
  }
}

fn check_history(steps: [Step]) {
  var real = Catalog(), model = Model {}

  // A master, a region, two of its shops and a second region.
  start: List<Step> = [:add_master(:rye), :add_copy(0), :add_copy(1), :add_copy(1), :add_copy(0)]
  for n, step in start + steps {
    fresh = "n{n.zero_pad(3)}"
    take_step(edit real, edit model, step, fresh)
    expect real.files.size() == model.files.size
    for id, file in model.files {
      version = real.version_of(id)
      expect version == file.version.id
      expect real.versions.get(version).sha256() == fake_file(file.version.bytes).sha256
      expect real.get(id).parent() == file.parent
      expect (real.get(id).link is :edited(_)) == (file.base is not none)
      expect (real.flagged_by(id) is not none) == model.is_flagged(id)
      expect is_accepted(() => { _ = real.file_content(id) }) == not model.is_blocked(file.version)
    }

    blockers = real.blockers(model.files.keys())
    for id, file in model.files { expect blockers.has(id) == model.is_blocked(file.version) }
    expect real.versions.has(fresh) == model.versions.any(it => it.id == fresh)
    for version in model.versions {
      expect is_accepted(() => { _ = real.version_content(version.id) })
        == not model.is_blocked(version)
    }
  }

  // A list names the same withdrawals as each description does.
  ids = model.files.keys()
  expect views.files(real, ids) == ids.map(id => views.file(real, id))
  for id in ids {
    made = model.versions.filter(it => it.made_in == id).map(it => it.id)
    expect views.history(real, id, made) == made.map(it => views.version(real, it))
  }
}

type Steps = List<Step> where it.size <= 60

test "a catalog and its previews agree with the model" (steps: Steps) { check_history(steps) }

test "they agree on every short history of three generations" {
  var choices = List<Step>()
  for n in [u8(0), 1, 2] {
    choices.extend([:write(n, :rye), :write(n, :oat), :write_new(n), :withdraw(n)])
  }

  // Few random histories get as far as an update that a region merges, or an edit that's adopted.
  merged: List<Step> = [:write_new(1), :write(0, :corn), :write(1, :oat), :write(1, :corn)]
  adopted: List<Step> = [:write(1, :oat), :write(0, :oat), :write(1, :oat), :write_new(0)]
  start = each(List<Step>(), merged, adopted)
  for a in choices {
    for b in choices {
      for c in choices { check_history(start + [a, b, c]) }
    }
  }
}

test "they agree on every short history of two regions, one of which is deleted and copied again" {
  var choices: List<Step> = [:remove(2), :add_copy(0), :withdraw(0), :withdraw(2)]
  for n in [u8(0), 1, 2] { choices.extend([:write(n, :oat), :write(n, :corn)]) }

  // This leaves the master and two copies of it. The second has an edit of the master's old
  // version.
  edited: List<Step> = [:remove(3), :remove(2), :write(2, :oat), :write_new(0)]
  start = edited + each(List<Step>(), [:withdraw(0)], [:withdraw(1)])
  for a in choices {
    for b in choices {
      for c in choices { check_history(start + [a, b, c]) }
    }
  }
}

test "they agree on every short history of uploads that name their sources" {
  var choices: List<Step> = [:write(0, :rye), :write(1, :oat), :withdraw(1), :withdraw(2)]
  for picks in [Picks([0]), [1], [2], [1, 2]] {
    choices.extend([:write_from(1, :oat, picks), :write_new_from(1, picks)])
  }

  choices.extend([:write_from(0, :corn, [0]), :write_from(0, :oat, [1]), :write_from(2, :rye, [1])])

  // The master has a second version, and the region has either followed it or missed it.
  start = each(List<Step>(), [:write(1, :oat)]) + [Step.write(0, :corn)]
  for a in choices {
    for b in choices {
      for c in choices { check_history(start + [a, b, c]) }
    }
  }
}

test "they agree on every short history of going back to earlier bytes" {
  var choices: List<Step> = [:withdraw(1), :withdraw(3), :remove_version(0), :write(0, :oat)]
  for picks in [Picks([1]), [3], [2, 3]] {
    choices.extend([:write_from(0, :rye, picks), :write_from(1, :oat, picks)])
  }

  choices.extend([:write_from(1, :rye, [3]), :write_from(2, :oat, [3])])

  // The region edits its card, the master is updated, and the region merges that.
  start: List<Step> = [:write(1, :oat), :write_from(0, :corn, [0]), :write_from(1, :spelt, [1, 2])]
  for a in choices {
    for b in choices {
      for c in choices { check_history(start + [a, b, c]) }
    }
  }
}

test "they agree on every short history in which versions are deleted" {
  var choices: List<Step> = [:withdraw(0), :withdraw(1), :write_new(0)]
  for n in [u8(0), 1] { choices.extend([:write(n, :oat), :write(n, :corn)]) }
  for n in [u8(0), 1, 2, 3] { choices.push(:remove_version(n)) }

  // Each leaves a version that no file has: the master's own edit, a region's edit that the master
  // then adopted, a region's repeat, and the base of a region that went back to the first version.
  start: List<Step> = each(
    [:write_from(0, :oat, [0]), :write(0, :corn)],
    [:write(1, :oat), :write(0, :oat), :write(1, :oat), :write(0, :corn)],
    [:write(0, :corn), :write(1, :oat), :write_from(1, :oat, [0]), :write(1, :corn)],
    [:write(0, :oat), :write(1, :rye), :write(0, :corn)],
  )

  for a in choices {
    for b in choices {
      for c in choices { check_history(start + [a, b, c]) }
    }
  }
}

test "a version repeats only the latest of those that have its bytes" {
  var real = Catalog()
  real.add_master("master", "site/master", fake_upload("v1"))
  real.add_copy("region", "site/region", "master")
  real.add_copy("shop", "site/shop", "region")
  for id in ["shop", "region", "master"] { real.write(id, fake_upload("oat", "{id}-1")) }
  real.write("master", fake_upload("v3"))
  real.write("region", fake_upload("oat", "region-2"))
  expect real.versions.get("region-2").repeats == ["region-1", "master-1"]

  real.write("region", fake_upload("v3", "unused"))
  for new_id in ["shop-2", "unused"] { real.write("shop", fake_upload("oat", new_id)) }
  expect real.version_of("shop") == "shop-2"
  expect real.versions.get("shop-2").repeats == ["shop-1", "region-2"]
}

test "a file with 10,000 versions refuses new bytes and their preview, but can follow again" {
  var real = Catalog()
  real.add_master("master", "site/master", fake_upload("v1"))
  real.add_copy("copy", "site/copy", "master")
  for n in 1..=10_000 {
    // Going back first keeps each edit one step from v1, so that this is quick.
    real.write("copy", fake_upload("v1", "unused"))
    expect of_update(real, "copy", []) succeeds
    real.write("copy", fake_upload("e{n}", "e{n}"))
  }

  expect of_update(real, "copy", []) fails error.Error { status: 409, .. }
  expect of_update(real, "copy", ["v1"]) fails error.Error { status: 409, .. }
  expect real.write("copy", fake_upload("more")) fails error.Error { status: 409, .. }
  real.write("copy", fake_upload("v1", "unused"))
  expect real.get("copy").link == :following("master")
}
