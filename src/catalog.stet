// The files: where each one is, where it came from, and which version it has.
//
// A copy that follows has no version of its own, and reads its parent's. So an update changes just
// one row, and reaches every follower at the same moment. Uploads are in uploads/.
part catalog_terms, proofs/catalog
part uploads/write, uploads/refusals, uploads/descent, uploads/terms

import error
import server/attachments
import server/store
import ./paths { FilePath, site_of }
import ./versions {
  Card, Family, FileHash, FileId, Sources, Version, VersionId, Versions, Withdrawal,
  broken_reference,
}

// A copy names its parent by id, which stays the same when either of them moves.
pub type Link = master(VersionId) | following(FileId) | edited(Edit)

// `base` is the version that the parent had when this copy stopped following it, or last caught up.
// It's none if the copy was made from other sources, and has to catch up whatever its parent has.
pub data Edit { parent: FileId, version: VersionId, base: VersionId? }

// Finding a file's version takes a step for each generation, so they're limited.
pub const max_generation = 100
pub type Generation = Int where 0 <= it <= max_generation

// A master's generation is 0, and a copy's is one more than its parent's.
pub data File { path: FilePath, generation: Generation, link: Link }

pub fn File.parent(self) -> FileId? {
  match @link {
    :master(_) => none
    :following(parent) => parent
    :edited(edited) => edited.parent
  }
}

pub fn File.own_version(self) -> VersionId? {
  match @link {
    :master(version) => version
    :following(_) => none
    :edited(edited) => edited.version
  }
}

pub data FileIndexes {
  path: store.Index<Text>,
  parent: store.Index<FileId>,
  site: store.Index<Text>,
  version: store.Index<VersionId>,  // A file's own, and its base.
}

pub FileIndexes is store.Indexes<FileId, File> {
  fn add_keys(edit self, _id: FileId, file: File) {
    @path.add_unique(file.path)
    @site.add(site_of(file.path))
    if file.parent() is some(parent) { @parent.add(parent) }
    if file.own_version() is some(version) { @version.add(version) }
    if file.link is :edited(edited) and edited.base is some(base) { @version.add(base) }
  }
}

pub type Catalog {
  pub readonly files: store.Table<FileId, File, store.InMemory, FileIndexes> = store.Table(),
  pub readonly versions: Versions = Versions(),
}

pub Catalog is store.Tables

pub fn Catalog.new() -> Catalog { Catalog {} }

pub fn Catalog.find(self, path: Str) -> FileId? {
  claim if result is some(id) { @files.row(id)?.path == some(path) } else { not @is_taken(path) }

  @files.find(it => it.path, path)?.0
}

pub fn Catalog.get(self, id: Str) -> File {
  @files.get(id) else broken_reference("a file is kept for as long as anything refers to it")
}

pub fn Catalog.copies_of(self, id: Str) -> List<(FileId, File)> {
  claim every (child, file) in result {
    @files.row(child) == some(file) and file.parent() == some(id)
  }

  claim every child: Text {
    if @files.row(child)?.parent() == some(id) { result.any(row => row.0 == child) }
  }

  @files.all_with_key(it => it.parent, id).to_list()
}

fn Catalog.parent_of(self, file: File) -> File {
  parent = @get(file.parent() else broken_reference("a master has no parent"))
  if parent.generation >= file.generation {
    broken_reference("a copy is a generation after its parent")
  }

  parent
}

pub fn Catalog.version_of(self, id: Str) -> VersionId {
  claim @held(id) == some(result)

  var file = @get(id)
  spec var at: FileId = id
  loop {
    invariant @files.row(at) == some(file) and @held(at) == @held(id)

    if file.own_version() is some(version) { return version }
    spec at = file.parent() else at
    file = @parent_of(file)
  }
}

pub fn Catalog.family_of(self, id: Str) -> Family {
  claim result == @family(id) and @files.row(id) is not none
  claim if @is_valid() and @files.has(id) { broken_reference never called }

  var at: FileId = id, file = @get(id)
  while file.parent() is some(parent) {
    invariant @files.row(at) == some(file) and @family(at) == @family(id)

    at = parent
    file = @parent_of(file)
  }

  at
}

// This file, its parent, and so on up to its master.
fn Catalog.lineage(self, id: Str) -> List<FileId> {
  claim every other: Text { result.has(other) == @descends(id, other) }
  claim @files.row(id) is not none
  claim if @is_valid() and @files.has(id) { broken_reference never called }

  var ids: List<FileId> = [id], file = @get(id)
  spec var at: FileId = id
  while file.parent() is some(parent) {
    invariant @files.row(at) == some(file) and ids.has(at)
    invariant every other: Text {
      @descends(id, other) == (ids.has(other) or @descends(at, other))
    }

    spec at = parent
    ids.push(parent)
    file = @parent_of(file)
  }

  ids
}

pub fn Catalog.family_of_version(self, version: Str) -> Family {
  @family_of(@versions.get(version).made_in)
}

pub fn Catalog.file_content(self, id: Str) -> attachments.File {
  claim fails == @is_blocked(id)
  claim if succeeds { @sha256_of(id) == some(result.sha256) }

  // Nobody can download bytes that were withdrawn in this family.
  claim if succeeds { not @is_withdrawn(id, result.sha256) }

  @versions.content(@family_of(id), @version_of(id))
}

pub fn Catalog.version_content(self, version: Str) -> attachments.File {
  claim @versions.row(version) is some(stored)
    and if succeeds {
      result.sha256 == stored.sha256() and not @is_withdrawn(stored.made_in, result.sha256)
    }

  claim @versions.row(version) is some(stored)
    and fails == @versions.is_blocked(@family(stored.made_in), version)

  @versions.content(@family_of_version(version), version)
}

// Returns the nearest edited copy that has missed an update, among this file and its ancestors.
pub fn Catalog.flagged_by(self, id: Str) -> FileId? {
  claim (result is not none) == @is_flagged(id)

  var at: FileId = id, file = @get(id)
  loop {
    invariant @files.row(at) == some(file) and @is_flagged(at) == @is_flagged(id)

    if file.link is :edited(edited) and edited.base != some(@version_of(edited.parent)) {
      return at
    }

    at = try file.parent()
    file = @parent_of(file)
  }
}

// For each of these files that's blocked, a version with the withdrawn bytes that block it. Each
// family is searched once, since many files may share a long chain of edits.
pub fn Catalog.blockers(self, ids: [FileId]) -> Map<FileId, VersionId> {
  claim if @is_valid() {
    every id in ids { @is_right_blocker(id, result.get(id)) }
  }

  claim if @is_valid() and ids.all(id => @files.has(id)) { broken_reference never called }

  held = ids.map(id => Holding { id, family: @family_of(id), version: @version_of(id) })
  prove every it in held {
    it.family == @family(it.id) and @held(it.id) == some(it.version)
  }

  prove every id in ids { held.any(it => it.id == id) }
  prove every it in held {
    if @is_valid() { @versions.has(it.version) }
  } by {
    held_is_in_line(self, it.id)
  }

  var found = Map<Family, Map<VersionId, VersionId?>>()
  by_family = held.group_by(it => it.family)
  for family, members in by_family {
    invariant if @is_valid() {
      every it in held {
        _rest.has(it.family) or @is_right_blocker(it.id, it.blocker_in(found))
      }
    }

    prove every it in members { held.has(it) }
    prove every it in held { it.family != family or members.has(it) }
    wanted = members.map(it => it.version)
    prove every it in members { wanted.has(it.version) }
    answers = @versions.blockers(family, wanted)
    prove every it in held {
      if @is_valid() and it.family == family {
        @is_right_blocker(it.id, answers.get(it.version) else none)
      }
    } by {
      prove wanted.has(it.version)
      prove @versions.is_right_blocker(family, it.version, answers.get(it.version) else none)
    }

    spec earlier = found
    spec added = answers
    found[family] = answers
    prove every it in held {
      it.blocker_in(found)
        == if it.family == family {
          added.get(it.version) else none
        } else {
          it.blocker_in(earlier)
        }
    }
  }

  var blockers = Map<FileId, VersionId>()
  for done, holding in held {
    invariant if @is_valid() {
      every id: Text {
        if blockers.has(id) or held[..done].any(it => it.id == id) {
          @is_right_blocker(id, blockers.get(id))
        }
      }
    }

    if holding.blocker_in(found) is some(blocker) { blockers[holding.id] = blocker }
  }

  blockers
}

data Holding { id: FileId, family: Family, version: VersionId }

fn Holding.blocker_in(self, found: Map<Family, Map<VersionId, VersionId?>>) -> VersionId? {
  (try found.get(@family)).get(@version) else none
}

fn Catalog.refuse_if_taken(self, path: Str) {
  if @find(path) is not none {
    fail error.conflict("A file is already there.", code: "exists")
  }
}

pub fn Catalog.add_copy(edit self, id: Str, path: FilePath, parent: Str) {
  claim if (old self).is_valid() and (old @files).has(parent) { broken_reference never called }
  claim if succeeds and (old self).is_valid() { @is_valid() and @only_changes(old self, id) }
  claim fails
    == ((old self).is_taken(path)
      or (old self).is_blocked(parent)
      or (old self).generation_of(parent) == 100)

  claim if succeeds {
    (old @files).row(id) is none
      and @files.row(id) is some(added)
      and added.path == path
      and added.generation == @generation_of(parent) + 1
      and added.link == :following(parent)
      and @held(id) == @held(parent)
  }

  spec before = self
  @refuse_if_taken(path)
  @versions.refuse_if_blocked(@family_of(parent), @version_of(parent))
  generation = Generation.of(@get(parent).generation + 1)
    else fail error.conflict("This is too many copies from its master.", code: "too_deep")
  @files.insert(id, File { path, generation, link: :following(parent) })
  prove if before.is_valid() { @is_valid() and @only_changes(before, id) } by {
    ancestry_is_kept(before, self)
    others_dont_matter(before, self)
  }
}

pub fn Catalog.move(edit self, id: Str, path: FilePath) {
  // Every file keeps its origin, and goes on following or keeps its edit.
  claim every other: Text { @files.row(other)?.link == (old @files).row(other)?.link }
  claim if succeeds { @files.row(id)?.path == some(path) }
  claim fails == (old self).is_taken(path)
  claim if (old self).is_valid() and (old @files).has(id) { broken_reference never called }
  claim if succeeds and (old self).is_valid() {
    @is_valid() and @only_changes(old self, id) and @is_as_before(old self, id)
  }

  spec before = self
  @refuse_if_taken(path)
  @files.put(id, File { ..@get(id), path })
  prove if before.is_valid() {
    @is_valid() and @only_changes(before, id) and @is_as_before(before, id)
  } by {
    ancestry_is_kept(before, self)
    others_dont_matter(before, self)
  }
}

// Only a file's descendants can share its versions, so those go with it. What a family refuses goes
// with its master.
pub fn Catalog.remove(edit self, id: Str) {
  // No copy loses its origin.
  claim if succeeds {
    every other: Text {
      if @files.row(other) is some(file) { file.parent() != some(id) }
    }
  }

  claim fails == (old self).has_copies(id)
  claim if (old self).is_valid() and (old @files).has(id) { broken_reference never called }
  claim if succeeds and (old self).is_valid() { @is_valid() and @only_changes(old self, id) }

  // It never lets withdrawn or blocked bytes back in, and keeps no others out.
  claim if succeeds and (old self).is_valid() {
    every other: Text {
      every sha256: Text {
        if @files.row(other) is not none {
          @is_withdrawn(other, sha256) == (old self).is_withdrawn(other, sha256)
            and @has_blocked_bytes(other, sha256) == (old self).has_blocked_bytes(other, sha256)
        }
      }
    }
  }

  // Its own versions go, and no others.
  claim if succeeds {
    @files.row(id) is none and @versions.only_loses(old @versions, id)
  }

  // Only a master takes its family's withdrawals with it.
  claim if succeeds {
    every card: Card { card.0 == id or @versions.keeps_card(old @versions, card) }
  }

  // Every other file keeps the hashes that it remembers.
  claim every key: FileHash {
    key.0 == id
      or @versions.remembered_by_file.row(key) == (old @versions).remembered_by_file.row(key)
  }

  spec before = self
  if @files.count_by(it => it.parent, id) > 0 {
    fail error.conflict("Other files were copied from this one.", code: "has_copies")
  }

  family = @family_of(id)
  if family == id { @versions.forget_family(id) } else { @versions.remember_copy(family, id) }
  @versions.forget_file(id)
  @files.remove(id)
  @versions.remove_made_in(id)
  prove if before.is_valid() { @is_valid() and @only_changes(before, id) } by {
    prove every other: Text { before.descends(other, id) == (other == id) } by {
      leaf_has_no_descendants(before, id, other)
    }

    ancestry_is_kept(self, before)
    others_dont_matter(self, before)
  }

  prove every other: Text {
    every sha256: Text {
      if before.is_valid() and @files.row(other) is not none {
        @is_withdrawn(other, sha256) == before.is_withdrawn(other, sha256)
          and @has_blocked_bytes(other, sha256) == before.has_blocked_bytes(other, sha256)
      }
    }
  } by {
    ancestry_is_kept(self, before)
    family_has_a_master(self, other)
    blocked_bytes_are_kept(before, self, id, @family(other), sha256)
  }
}

// A file's bytes and flag depend on its version and its base, and a withdrawal finds a version
// through its sources.
pub fn Catalog.is_in_use(self, version: Str) -> Bool {
  claim result == @is_needed(version)

  @files.count_by(it => it.version, version) > 0 or @versions.is_source(version)
}

pub fn Catalog.remove_version(edit self, version: Str) {
  claim fails == (old self).is_needed(version)
  claim if fails {
    identical(self, old self)
  } else {
    @versions.only_loses_one(old @versions, version)
  }

  claim if (old self).is_valid() and (old @versions).has(version) { broken_reference never called }
  claim if (old self).is_valid() { @is_valid() }

  // Every file keeps its bytes, its flag and its block, and goes on following or keeps its edit.
  claim identical(@files, old @files)
  claim if (old self).is_valid() {
    every id: Text { @is_as_before(old self, id) }
  }

  // A withdrawal, now or later, finds each version that's left just as it would have.
  claim every card: Card { @versions.keeps_card(old @versions, card) }
  claim if (old self).is_valid() {
    every other: Text {
      every ancestor: Text {
        if @versions.row(other) is not none {
          @versions.descends(other, ancestor) == (old @versions).descends(other, ancestor)
        }
      }
    }
  }

  // It never lets withdrawn or blocked bytes back in.
  claim every key: FileHash {
    if (old @versions).remembered_by_file.row(key) is not none {
      @versions.remembered_by_file.row(key) is not none
    }
  }

  claim if (old self).is_valid() {
    every id: Text {
      every sha256: Text {
        if @files.row(id) is not none and (old self).refuses_bytes(id, sha256) {
          @refuses_bytes(id, sha256)
        }
      }
    }
  }

  spec before = self
  if @is_in_use(version) {
    fail error.conflict(
      "A file has this version, or a copy's flag or another version depends on it.",
      code: "in_use",
    )
  }

  @versions.remove(@family_of_version(version), version)
  prove if before.is_valid() { @is_valid() }

  prove if before.is_valid() {
    every id: Text { @is_as_before(before, id) }
  } by {
    others_dont_matter(self, before)
  }

  prove every other: Text {
    every ancestor: Text {
      if before.is_valid() and @versions.row(other) is not none {
        @versions.descends(other, ancestor) == before.versions.descends(other, ancestor)
      }
    }
  } by {
    versions.block_is_kept(@versions, before.versions, "", other)
  }

  prove every id: Text {
    every sha256: Text {
      if before.is_valid() and @files.row(id) is not none and before.refuses_bytes(id, sha256) {
        @refuses_bytes(id, sha256)
      }
    }
  } by {
    refusal_is_kept(before, self, version, id, sha256)
  }
}

pub fn Catalog.withdraw(edit self, version: Str, withdrawal: Withdrawal) {
  claim if succeeds and (old self).is_valid() { @is_valid() }
  claim succeeds == ((old @versions).row(version) is not none)
  claim identical(@files, old @files)
  claim if (old self).is_valid() { broken_reference never called }

  // It withdraws that version's bytes in that version's family, and nothing else.
  claim if succeeds and (old @versions).row(version) is some(stored) {
    @versions.only_withdraws(old @versions, (old self).family(stored.made_in), stored.sha256())
  }

  // It blocks every file that's descended from a version with those bytes in that family, and no
  // other.
  claim if succeeds and (old self).is_valid() {
    every id: Text {
      @is_blocked(id) == ((old self).is_blocked(id) or (old self).descends_from_card(id, version))
    }
  }

  spec before = self
  @versions.check_exists(version)
  @versions.withdraw(@family_of_version(version), version, withdrawal)
  prove if before.is_valid() { @is_valid() } by {
    family_has_a_master(before, before.versions.get(version).made_in)
  }

  prove every id: Text {
    if before.is_valid() and before.files.row(id) is not none {
      @is_blocked(id) == (before.is_blocked(id) or before.descends_from_card(id, version))
    }
  } by {
    card_is_bytes_in_family(before, id, version, before.versions.get(version))
  }
}
