// The files: where each one is, where it came from, and which version it has.
//
// A copy that follows has no version of its own, and reads its parent's. So an update changes just
// one row, and reaches every follower at the same moment.
part catalog_terms, proofs/catalog

import error
import server/attachments
import server/store
import ./paths { FilePath, site_of }
import ./versions {
  Card, Family, FileId, Version, VersionId, Versions, Withdrawal, broken_reference,
}

// A copy names its parent by id, which stays the same when either of them moves.
pub type Link = master(VersionId) | following(FileId) | edited(Edit)

// `base` is the version that the parent had when this copy stopped following it, or last caught up.
// It's none if the copy was made from other sources, and has to catch up whatever its parent has.
pub data Edit { parent: FileId, version: VersionId, base: VersionId? }

// Finding a file's version takes a step for each generation, so they're limited.
pub const max_generation = 100
pub type Generation = Int where 0 <= it <= max_generation

// A master's generation is 0, and a copy's is one more than its parent's.
pub data File { path: FilePath, generation: Generation, link: Link }

pub fn File.parent(self) -> FileId? {
  match @link {
    :master(_) => none
    :following(parent) => parent
    :edited(edited) => edited.parent
  }
}

pub fn File.own_version(self) -> VersionId? {
  match @link {
    :master(version) => version
    :following(_) => none
    :edited(edited) => edited.version
  }
}

pub data FileIndexes {
  path: store.Index<Text>,
  parent: store.Index<FileId>,
  site: store.Index<Text>,
  version: store.Index<VersionId>,  // A file's own, and its base.
}

pub FileIndexes is store.Indexes<FileId, File> {
  fn add_keys(edit self, _id: FileId, file: File) {
    @path.add_unique(file.path)
    @site.add(site_of(file.path))
    if file.parent() is some(parent) { @parent.add(parent) }
    if file.own_version() is some(version) { @version.add(version) }
    if file.link is :edited(edited) and edited.base is some(base) { @version.add(base) }
  }
}

pub type Catalog {
  pub readonly files: store.Table<FileId, File, store.InMemory, FileIndexes> = store.Table(),
  pub readonly versions: Versions = Versions(),
}

pub Catalog is store.Tables

pub fn Catalog.new() -> Catalog { Catalog {} }

pub fn Catalog.find(self, path: Str) -> FileId? {
  claim if result is some(id) { @files.row(id)?.path == some(path) } else { not @is_taken(path) }

  @files.find(it => it.path, path)?.0
}

pub fn Catalog.get(self, id: Str) -> File {
  @files.get(id) else broken_reference("a file is kept for as long as anything refers to it")
}

pub fn Catalog.copies_of(self, id: Str) -> List<(FileId, File)> {
  claim every (child, file) in result {
    @files.row(child) == some(file) and file.parent() == some(id)
  }

  claim every child: Text {
    if @files.row(child)?.parent() == some(id) { result.any(row => row.0 == child) }
  }

  @files.all_with_key(it => it.parent, id).to_list()
}

fn Catalog.parent_of(self, file: File) -> File {
  parent = @get(file.parent() else broken_reference("a master has no parent"))
  if parent.generation >= file.generation {
    broken_reference("a copy is a generation after its parent")
  }

  parent
}

pub fn Catalog.version_of(self, id: Str) -> VersionId {
  claim @held(id) == some(result)

  var file = @get(id)
  spec var at: FileId = id
  loop {
    invariant @files.row(at) == some(file) and @held(at) == @held(id)

    if file.own_version() is some(version) { return version }
    spec at = file.parent() else at
    file = @parent_of(file)
  }
}

pub fn Catalog.family_of(self, id: Str) -> Family {
  claim result == @family(id) and @files.row(id) is not none
  claim if @is_valid() and @files.has(id) { broken_reference never called }

  var at: FileId = id, file = @get(id)
  while file.parent() is some(parent) {
    invariant @files.row(at) == some(file) and @family(at) == @family(id)

    at = parent
    file = @parent_of(file)
  }

  at
}

pub fn Catalog.family_of_version(self, version: Str) -> Family {
  @family_of(@versions.get(version).made_in)
}

pub fn Catalog.file_content(self, id: Str) -> attachments.File {
  claim fails == @is_blocked(id)
  claim if succeeds { @sha256_of(id) == some(result.sha256) }

  // Nobody can download bytes that were withdrawn in this family.
  claim if succeeds { not @is_withdrawn(id, result.sha256) }

  @versions.content(@family_of(id), @version_of(id))
}

pub fn Catalog.version_content(self, version: Str) -> attachments.File {
  claim @versions.row(version) is some(stored)
    and if succeeds {
      result.sha256 == stored.sha256() and not @is_withdrawn(stored.made_in, result.sha256)
    }

  claim @versions.row(version) is some(stored)
    and fails == @versions.is_blocked(@family(stored.made_in), version)

  @versions.content(@family_of_version(version), version)
}

// Returns the nearest edited copy that has missed an update, among this file and its ancestors.
pub fn Catalog.flagged_by(self, id: Str) -> FileId? {
  claim (result is not none) == @is_flagged(id)

  var at: FileId = id, file = @get(id)
  loop {
    invariant @files.row(at) == some(file) and @is_flagged(at) == @is_flagged(id)

    if file.link is :edited(edited) and edited.base != some(@version_of(edited.parent)) {
      return at
    }

    at = try file.parent()
    file = @parent_of(file)
  }
}

// For each of these files that's blocked, a version with the withdrawn bytes that block it. Each
// family is searched once, since many files may share a long chain of edits.
pub fn Catalog.blockers(self, ids: [FileId]) -> Map<FileId, VersionId> {
  claim if @is_valid() {
    every id in ids { @is_right_blocker(id, result.get(id)) }
  }

  claim if @is_valid() and ids.all(id => @files.has(id)) { broken_reference never called }

  held = ids.map(id => Holding { id, family: @family_of(id), version: @version_of(id) })
  prove every it in held {
    it.family == @family(it.id) and @held(it.id) == some(it.version)
  }

  prove every id in ids { held.any(it => it.id == id) }
  prove every it in held {
    if @is_valid() { @versions.has(it.version) }
  } by {
    held_is_in_line(self, it.id)
  }

  var found = Map<Family, Map<VersionId, VersionId?>>()
  by_family = held.group_by(it => it.family)
  for family, members in by_family {
    invariant if @is_valid() {
      every it in held {
        _rest.has(it.family) or @is_right_blocker(it.id, it.blocker_in(found))
      }
    }

    prove every it in members { held.has(it) }
    prove every it in held { it.family != family or members.has(it) }
    wanted = members.map(it => it.version)
    prove every it in members { wanted.has(it.version) }
    answers = @versions.blockers(family, wanted)
    prove every it in held {
      if @is_valid() and it.family == family {
        @is_right_blocker(it.id, answers.get(it.version) else none)
      }
    } by {
      prove wanted.has(it.version)
      prove @versions.is_right_blocker(family, it.version, answers.get(it.version) else none)
    }

    spec earlier = found
    spec added = answers
    found[family] = answers
    prove every it in held {
      it.blocker_in(found)
        == if it.family == family {
          added.get(it.version) else none
        } else {
          it.blocker_in(earlier)
        }
    }
  }

  var blockers = Map<FileId, VersionId>()
  for done, holding in held {
    invariant if @is_valid() {
      every id: Text {
        if blockers.has(id) or held[..done].any(it => it.id == id) {
          @is_right_blocker(id, blockers.get(id))
        }
      }
    }

    if holding.blocker_in(found) is some(blocker) { blockers[holding.id] = blocker }
  }

  blockers
}

data Holding { id: FileId, family: Family, version: VersionId }

fn Holding.blocker_in(self, found: Map<Family, Map<VersionId, VersionId?>>) -> VersionId? {
  (try found.get(@family)).get(@version) else none
}

fn Catalog.refuse_if_taken(self, path: Str) {
  if @find(path) is not none {
    fail error.conflict("A file is already there.", code: "exists")
  }
}

// Bytes that have arrived, and the id that they get if they're a new version.
pub data Upload {
  content: attachments.File,
  new_id: VersionId,
  at: Moment,
  made_from: List<VersionId> = [],  // The versions that its site named, if any.
}

fn bad_source_error() -> error.Error {
  error.conflict("A source has to have been made in this file or an ancestor.", code: "bad_source")
}

// Only those versions can be named, since any other might go with its file while this one is left.
fn Catalog.check_can_name(self, id: Str, made_from: [VersionId]) {
  claim succeeds == @can_name(id, made_from)
  claim if @is_valid() and @files.has(id) { broken_reference never called }

  if made_from.is_empty() { return }
  line = @lineage(id)
  if not made_from.all(it => @versions.has(it) and line.has(@versions.get(it).made_in)) {
    fail bad_source_error()
  }
}

pub fn Catalog.add_master(edit self, id: Str, path: FilePath, upload: Upload) {
  claim broken_reference never called
  claim if succeeds and (old self).is_valid() { @is_valid() and @only_changes(old self, id) }
  claim if (old self).is_valid() and (old @files).row(id) is none {
    fails == ((old self).is_taken(path) or not upload.made_from.is_empty())
  }

  // It has the bytes that were uploaded, and no other family's withdrawal blocks it.
  claim if succeeds {
    (old @files).row(id) is none
      and @files.row(id) == some(File { path, generation: 0, link: :master(upload.new_id) })
      and @sha256_of(id) == some(upload.content.sha256)
      and if (old self).is_valid() { not @is_blocked(id) }
  }

  claim if succeeds {
    @versions.row(upload.new_id) is some(made) and made.is_read_from(upload.content)
  }

  spec before = self
  @refuse_if_taken(path)
  if not upload.made_from.is_empty() { fail bad_source_error() }
  @versions.add(upload.new_id, id, none, [], [], upload.content, upload.at)
  @files.insert(id, File { path, generation: 0, link: :master(upload.new_id) })
  prove if before.is_valid() { @is_valid() and @only_changes(before, id) } by {
    ancestry_is_kept(before, self)
    others_dont_matter(before, self)
  }
}

pub fn Catalog.add_copy(edit self, id: Str, path: FilePath, parent: Str) {
  claim if (old self).is_valid() and (old @files).has(parent) { broken_reference never called }
  claim if succeeds and (old self).is_valid() { @is_valid() and @only_changes(old self, id) }
  claim fails
    == ((old self).is_taken(path)
      or (old self).is_blocked(parent)
      or (old self).generation_of(parent) == 100)

  claim if succeeds {
    (old @files).row(id) is none
      and @files.row(id) is some(added)
      and added.path == path
      and added.generation == @generation_of(parent) + 1
      and added.link == :following(parent)
      and @held(id) == @held(parent)
  }

  spec before = self
  @refuse_if_taken(path)
  @versions.refuse_if_blocked(@family_of(parent), @version_of(parent))
  generation = Generation.of(@get(parent).generation + 1)
    else fail error.conflict("This is too many copies from its master.", code: "too_deep")
  @files.insert(id, File { path, generation, link: :following(parent) })
  prove if before.is_valid() { @is_valid() and @only_changes(before, id) } by {
    ancestry_is_kept(before, self)
    others_dont_matter(before, self)
  }
}

pub fn Catalog.move(edit self, id: Str, path: FilePath) {
  // Every file keeps its origin, and goes on following or keeps its edit.
  claim every other: Text { @files.row(other)?.link == (old @files).row(other)?.link }
  claim if succeeds { @files.row(id)?.path == some(path) }
  claim fails == (old self).is_taken(path)
  claim if (old self).is_valid() and (old @files).has(id) { broken_reference never called }
  claim if succeeds and (old self).is_valid() {
    @is_valid() and @only_changes(old self, id) and @is_as_before(old self, id)
  }

  spec before = self
  @refuse_if_taken(path)
  @files.put(id, File { ..@get(id), path })
  prove if before.is_valid() {
    @is_valid() and @only_changes(before, id) and @is_as_before(before, id)
  } by {
    ancestry_is_kept(before, self)
    others_dont_matter(before, self)
  }
}

// Only a file's descendants can share its versions, so those go with it. What a family refuses goes
// with its master.
pub fn Catalog.remove(edit self, id: Str) {
  // No copy loses its origin.
  claim if succeeds {
    every other: Text {
      if @files.row(other) is some(file) { file.parent() != some(id) }
    }
  }

  claim fails == (old self).has_copies(id)
  claim if (old self).is_valid() and (old @files).has(id) { broken_reference never called }
  claim if succeeds and (old self).is_valid() { @is_valid() and @only_changes(old self, id) }

  // It never lets withdrawn or blocked bytes back in, and keeps no others out.
  claim if succeeds and (old self).is_valid() {
    every other: Text {
      every sha256: Text {
        if @files.row(other) is not none {
          @is_withdrawn(other, sha256) == (old self).is_withdrawn(other, sha256)
            and @has_blocked_bytes(other, sha256) == (old self).has_blocked_bytes(other, sha256)
        }
      }
    }
  }

  // Its own versions go, and no others.
  claim if succeeds {
    @files.row(id) is none and @versions.only_loses(old @versions, id)
  }

  // Only a master takes its family's withdrawals with it.
  claim if succeeds {
    every card: Card { card.0 == id or @versions.keeps_card(old @versions, card) }
  }

  // Every other file still refuses the blocked versions that were deleted from it.
  claim every key: (FileId, Text) {
    key.0 == id or @versions.refused_by_file.row(key) == (old @versions).refused_by_file.row(key)
  }

  spec before = self
  if @files.count_by(it => it.parent, id) > 0 {
    fail error.conflict("Other files were copied from this one.", code: "has_copies")
  }

  family = @family_of(id)
  if family == id { @versions.forget_family(id) } else { @versions.remember_blocked(family, id) }
  @versions.forget_file(id)
  @files.remove(id)
  @versions.remove_made_in(id)
  prove if before.is_valid() { @is_valid() and @only_changes(before, id) } by {
    prove every other: Text { before.descends(other, id) == (other == id) } by {
      leaf_has_no_descendants(before, id, other)
    }

    ancestry_is_kept(self, before)
    others_dont_matter(self, before)
  }

  prove every other: Text {
    every sha256: Text {
      if before.is_valid() and @files.row(other) is not none {
        @is_withdrawn(other, sha256) == before.is_withdrawn(other, sha256)
          and @has_blocked_bytes(other, sha256) == before.has_blocked_bytes(other, sha256)
      }
    }
  } by {
    ancestry_is_kept(self, before)
    family_has_a_master(self, other)
    blocked_bytes_are_kept(before, self, id, @family(other), sha256)
  }
}

// A file's bytes and flag depend on its version and its base, and a withdrawal finds a version
// through its sources.
pub fn Catalog.is_in_use(self, version: Str) -> Bool {
  claim result == @is_needed(version)

  @files.count_by(it => it.version, version) > 0 or @versions.is_source(version)
}

pub fn Catalog.remove_version(edit self, version: Str) {
  claim fails == (old self).is_needed(version)
  claim if fails {
    identical(self, old self)
  } else {
    @versions.only_loses_one(old @versions, version)
  }

  claim if (old self).is_valid() and (old @versions).has(version) { broken_reference never called }
  claim if (old self).is_valid() { @is_valid() }

  // Every file keeps its bytes, its flag and its block, and goes on following or keeps its edit.
  claim identical(@files, old @files)
  claim if (old self).is_valid() {
    every id: Text { @is_as_before(old self, id) }
  }

  // A withdrawal, now or later, finds each version that's left just as it would have.
  claim every card: Card { @versions.keeps_card(old @versions, card) }
  claim if (old self).is_valid() {
    every other: Text {
      every ancestor: Text {
        if @versions.row(other) is not none {
          @versions.descends(other, ancestor) == (old @versions).descends(other, ancestor)
        }
      }
    }
  }

  // It never lets withdrawn or blocked bytes back in.
  claim every key: (FileId, Text) {
    if (old @versions).refused_by_file.row(key) is not none {
      @versions.refused_by_file.row(key) is not none
    }
  }

  claim if (old self).is_valid() {
    every id: Text {
      every sha256: Text {
        if @files.row(id) is not none and (old self).refuses_bytes(id, sha256) {
          @refuses_bytes(id, sha256)
        }
      }
    }
  }

  spec before = self
  if @is_in_use(version) {
    fail error.conflict(
      "A file has this version, or a copy's flag or another version depends on it.",
      code: "in_use",
    )
  }

  @versions.remove(@family_of_version(version), version)
  prove if before.is_valid() { @is_valid() } by {
    family_has_a_master(before, before.versions.get(version).made_in)
  }

  prove if before.is_valid() {
    every id: Text { @is_as_before(before, id) }
  } by {
    others_dont_matter(self, before)
  }

  prove every other: Text {
    every ancestor: Text {
      if before.is_valid() and @versions.row(other) is not none {
        @versions.descends(other, ancestor) == before.versions.descends(other, ancestor)
      }
    }
  } by {
    versions.block_is_kept(@versions, before.versions, "", other)
  }

  prove every id: Text {
    every sha256: Text {
      if before.is_valid() and @files.row(id) is not none and before.refuses_bytes(id, sha256) {
        @refuses_bytes(id, sha256)
      }
    }
  } by {
    refusal_is_kept(before, self, version, id, sha256)
  }
}

pub fn Catalog.withdraw(edit self, version: Str, withdrawal: Withdrawal) {
  claim if succeeds and (old self).is_valid() { @is_valid() }
  claim succeeds == ((old @versions).row(version) is not none)
  claim identical(@files, old @files)
  claim if (old self).is_valid() { broken_reference never called }

  // It withdraws that version's bytes in that version's family, and nothing else.
  claim if succeeds and (old @versions).row(version) is some(stored) {
    @versions.only_withdraws(old @versions, (old self).family(stored.made_in), stored.sha256())
  }

  // It blocks every file that's descended from a version with those bytes in that family, and no
  // other.
  claim if succeeds and (old self).is_valid() {
    every id: Text {
      @is_blocked(id) == ((old self).is_blocked(id) or (old self).is_made_from_card(id, version))
    }
  }

  spec before = self
  @versions.check_exists(version)
  @versions.withdraw(@family_of_version(version), version, withdrawal)
  prove if before.is_valid() { @is_valid() } by {
    family_has_a_master(before, before.versions.get(version).made_in)
  }

  prove every id: Text {
    if before.is_valid() and before.files.row(id) is not none {
      @is_blocked(id) == (before.is_blocked(id) or before.is_made_from_card(id, version))
    }
  } by {
    card_is_bytes_in_family(before, id, version, before.versions.get(version))
  }
}

// Replaces a master, or edits a copy.
pub fn Catalog.write(edit self, id: Str, upload: Upload) {
  // It never overwrites another copy that's been edited.
  claim every other: Text {
    if other != id and (old self).is_edited(other) and (old self).sha256_of(other) is some(before) {
      @is_edited(other)
        and @held(other) == (old self).held(other)
        and @sha256_of(other) == some(before)
    }
  }

  // Unless it now follows its parent, the file has the bytes that were uploaded.
  claim if succeeds and @files.row(id)?.own_version() is not none {
    @sha256_of(id) == some(upload.content.sha256)
  }

  // If its own site made the version that it's left with, that's read from the bytes that have just
  // arrived, whatever has happened to any that were stored before.
  claim if succeeds and @held(id) is some(version) and @is_made_at_site_of(id, version) {
    @versions.row(version) is some(stored) and stored.is_read_from(upload.content)
  }

  // It's only refused a source that's bad or blocked, bytes that are withdrawn or blocked, an edit
  // while it's blocked, or a 10,001st version.
  spec sha256 = upload.content.sha256
  claim if (old self).is_valid() {
    fails
      == (not (old self).can_name(id, upload.made_from)
        or (not (old self).parent_has_bytes(id, sha256) and (old self).refuses(id, upload)))
  }

  claim if fails { identical(self, old self) }

  // No file takes bytes that were withdrawn in its family, except to follow its parent.
  claim if (old self).is_withdrawn(id, sha256) and not (old self).parent_has_bytes(id, sha256) {
    fails
  }

  // No copy takes bytes that are blocked in its family, if they're new to it and its ancestors.
  claim if (old self).is_valid()
      and (old @files).row(id)?.parent() is not none
      and (old self).has_blocked_bytes(id, sha256)
      and not (old self).knows_bytes(id, sha256) {
    fails
  }

  // Nothing but a bad source refuses a copy its parent's bytes.
  claim if (old self).can_name(id, upload.made_from)
      and (old @files).row(id)?.parent() is some(parent)
      and (old self).sha256_of(parent) == some(upload.content.sha256) {
    succeeds
  }

  // A copy follows again if it's given its parent's bytes, and is otherwise edited.
  claim if succeeds and (old @files).row(id) is some(was) and was.parent() is some(parent) {
    if (old self).sha256_of(parent) == some(upload.content.sha256) {
      @files.row(id) is some(now) and now.link == :following(parent)
    } else {
      @is_edited(id)
    }
  }

  // A new version has just the sources that it should. A master's new bytes have only those
  // that it names, so they can correct a withdrawn version.
  claim if (old @versions).row(upload.new_id) is none
      and @versions.row(upload.new_id) is some(made) {
    (old self).has_right_sources(id, upload, made)
  }

  // A withdrawal of any source that it names will find it, even if an earlier version came back.
  claim if succeeds and (old self).is_valid() and @files.row(id)?.own_version() is not none {
    every source: Text {
      if (old self).is_named_source(id, source, upload) { @is_made_from(id, source) }
    }
  }

  // Going back to earlier bytes never makes them descend from a later card of this file, unless a
  // version with those bytes already did, or the upload counts as an edit.
  claim if succeeds
      and (old self).is_valid()
      and (old @versions).sources_are_older()
      and @files.row(id)?.own_version() is not none
      and not (old self).is_edit(id, upload) {
    every later: Text {
      if (old self).is_later_card(id, later, sha256) and @is_made_from(id, later) {
        (old self).bytes_descend_from(id, sha256, later)
      }
    }
  }

  // Uploading a saved download never gets round a later withdrawal, whichever version with those
  // bytes it was a download of.
  claim if succeeds and (old self).is_valid() and @files.row(id)?.own_version() is not none {
    every saved: Text {
      if (old self).is_earlier_upload(id, saved, sha256) { @is_made_from(id, saved) }
    }
  }

  // Nor does editing a copy get round a withdrawal of what it was following, unless it names its
  // sources, or the bytes are older than that, or were made in an ancestor.
  claim if succeeds
      and (old self).is_valid()
      and upload.made_from.is_empty()
      and not (old self).is_edited(id)
      and @is_edited(id)
      and (old self).held(id) is some(followed) {
    @is_made_from(id, followed) or any saved: Text {
      (old self).is_earlier_upload(id, saved, sha256)
        and (saved < followed or (old @versions).row(saved)?.made_in != some(id))
    }
  }

  // An upload never leaves the file blocked, unless it follows a parent that is.
  claim if succeeds and (old self).is_valid() and @files.row(id)?.own_version() is not none {
    not @is_blocked(id)
  }

  // It makes a version just if these aren't its parent's bytes, and bring back no earlier version.
  claim if succeeds and (old self).is_valid() {
    if (old self).parent_has_bytes(id, sha256) or (old self).brings_back_any(id, upload) {
      @versions.only_mends(old @versions)
    } else {
      @held(id) == some(upload.new_id) and (old @versions).row(upload.new_id) is none
    }
  }

  // A copy that stops following records its parent's version, and further edits keep that.
  claim if succeeds and upload.made_from.is_empty() and @files.row(id)?.link is some(:edited(now)) {
    if (old @files).row(id)?.link is some(:edited(earlier)) {
      now.base == earlier.base
    } else {
      now.base is not none and now.base == (old self).held(now.parent)
    }
  }

  // So an edit that names nothing never flags its copy, and doesn't clear its flag.
  claim if succeeds and (old self).is_valid() and upload.made_from.is_empty() and @is_edited(id) {
    @is_flagged(id) == (old self).is_flagged(id)
  }

  // One that names its sources catches up, carries on from its own edit, or falls behind.
  claim if succeeds
      and not upload.made_from.is_empty()
      and @files.row(id)?.link is some(:edited(now)) {
    if (old self).names_parents_version(id, upload) {
      now.base == (old self).held(now.parent)
    } else if (old @files).row(id)?.link is some(:edited(earlier))
        and ((every source in upload.made_from { source == earlier.version })
          or now.version == earlier.version) {
      now.base == earlier.base
    } else {
      now.base is none
    }
  }

  // A missed update is never hidden by an upload that doesn't take it in, and nor is an ancestor's.
  claim if succeeds and (old self).is_valid() and (old self).is_behind(id) and not @is_behind(id) {
    (old self).names_parents_version(id, upload) or (old self).parent_has_bytes(id, sha256)
  }

  claim if succeeds and (old self).is_valid() and (old self).origin(id) is some(parent) {
    @is_flagged(id) == (@is_behind(id) or (old self).is_flagged(parent))
  }

  // Untouched copies follow, edited ones are flagged with their descendants, and no other changes.
  claim if succeeds and (old self).is_valid() {
    every other: Text { @is_reached_rightly(old self, id, other) }
  }

  // It changes no other file's row, doesn't move this one, and makes at most one version.
  claim @files.differs_only_at(old @files, id)
    and @files.row(id)?.path == (old @files).row(id)?.path
  claim @versions.only_gains(old @versions, upload.new_id, id)

  // It mends no other version, and none of another site's.
  claim every version: Text {
    if (old @versions).row(version) is not none {
      identical(@versions.row(version), (old @versions).row(version))
        or (@held(id) == some(version) and @is_made_at_site_of(id, version))
    }
  }

  // Whatever it names, no stored version is blocked or unblocked.
  claim every version: Text {
    if (old self).is_valid() and (old @versions).row(version) is some(stored) {
      @versions.is_blocked((old self).family(stored.made_in), version)
        == (old @versions).is_blocked((old self).family(stored.made_in), version)
    }
  } by {
    if (old @versions).row(version) is some(stored) {
      versions.block_is_kept(old @versions, @versions, (old self).family(stored.made_in), version)
    }
  }

  // No file gets another parent.
  claim every other: Text {
    @files.row(other)?.parent() == (old @files).row(other)?.parent()
  }

  claim if succeeds and (old self).is_valid() { @is_valid() }
  claim if (old self).is_valid() and (old @files).has(id) { broken_reference never called }

  spec before = self
  file = @get(id)
  @check_can_name(id, upload.made_from)
  link: Link = if file.parent() is some(parent) {
    offered = @version_of(parent)
    if @versions.get(offered).sha256() == upload.content.sha256 {
      :following(parent)
    } else {
      version = @version_for(id, upload)
      base = base_after(file.link, offered, upload.made_from, version)
      :edited(Edit { parent, version, base })
    }
  } else {
    :master(@version_for(id, upload))
  }

  spec between = self
  @files.put(id, File { ..file, link })
  prove if before.is_valid() { @is_valid() } by {
    if before.origin(id) is some(parent) { held_is_in_line(before, parent) }
    ancestry_is_kept(before, between)
    ancestry_is_kept(between, self)
  }

  prove every other: Text {
    if before.is_valid() and before.files.row(other) is not none {
      @is_reached_rightly(before, id, other)
    }
  } by {
    write_spreads(before, self, id, other)
  }

  prove if before.is_valid() { @sha256_of(id) == some(sha256) } by {
    if before.origin(id) is some(parent) { write_spreads(before, self, id, parent) }
  }

  prove every later: Text {
    if before.is_valid()
        and before.versions.sources_are_older()
        and @files.row(id)?.own_version() is not none
        and not before.is_edit(id, upload)
        and before.is_later_card(id, later, sha256)
        and @is_made_from(id, later) {
      before.bytes_descend_from(id, sha256, later)
    }
  } by {
    if @held(id) is some(version) {
      adds_no_later_card(before, @versions, id, upload, version, later)
    }
  }

  @mend(id, upload.content)
}

// The file's version may be damaged on the disk, which a change can't see. So it takes the bytes
// that have just arrived, unless it's another site's, whose quota it has to go on counting against.
fn Catalog.mend(edit self, id: Str, content: attachments.File) {
  claim identical(@files, old @files) and @versions.only_mends(old @versions)
  claim every version: Text {
    if @held(id) == some(version) and @is_made_at_site_of(id, version) {
      @versions.row(version) is some(stored) and stored.is_read_from(content)
    } else {
      identical(@versions.row(version), (old @versions).row(version))
    }
  }

  claim every other: Text { @held(other) == (old self).held(other) }
  claim if (old self).is_valid() {
    @is_valid() and every other: Text { @is_as_before(old self, other) }
  }

  claim every version: Text {
    every ancestor: Text {
      @versions.descends(version, ancestor) == (old @versions).descends(version, ancestor)
    }
  }

  claim if (old self).is_valid() and (old self).sha256_of(id) == some(content.sha256) {
    broken_reference never called
  }

  spec before = self
  version = @version_of(id)
  home = @get(@versions.get(version).made_in)
  if site_of(home.path) == site_of(@get(id).path) { @versions.mend(version, content) }
  proof versions.descent_is_kept(before.versions, @versions)
  prove if before.is_valid() {
    @is_valid() and every other: Text { @is_as_before(before, other) }
  } by {
    ancestry_is_kept(before, self)
    others_dont_matter(before, self)
  }
}

// A copy's `base`, once an upload has left it edited with `version`. Its parent has `offered`.
fn base_after(was: Link, offered: Str, made_from: [VersionId], version: Str) -> VersionId? {
  if made_from.has(offered) { return offered }
  if was is :edited(earlier) {
    carries_on = made_from.all(it => it == earlier.version) or version == earlier.version
    if carries_on { earlier.base } else { none }
  } else {
    if made_from.is_empty() { offered } else { none }
  }
}

// Bytes that this file or an ancestor has had before are that same version again. Otherwise anyone
// who had saved a version could get round its withdrawal by uploading it. If they may be any of
// several versions, or are made from another too, a new one is descended from them all.
fn Catalog.version_for(edit self, id: Str, upload: Upload) -> VersionId {
  proved require @can_name(id, upload.made_from)
  spec sha256 = upload.content.sha256
  claim if succeeds { @versions.row(result)?.sha256() == some(sha256) }
  claim if (old self).is_valid() { fails == (old self).refuses(id, upload) }
  claim if (old self).is_withdrawn(id, sha256) { fails }
  claim if (old self).is_valid() and (old @files).has(id) { broken_reference never called }
  claim if succeeds and (old self).is_valid() {
    @is_valid() and @is_in_line(id, result) and not @versions.is_blocked(@family(id), result)
  }

  claim if succeeds and (old self).is_valid() {
    every saved: Text {
      if (old self).is_earlier_upload(id, saved, sha256) { @versions.descends(result, saved) }
    }
  }

  claim if succeeds and (old self).is_valid() and (old self).is_edit(id, upload) {
    (old self).held(id) is some(source) and @versions.descends(result, source)
  }

  claim if succeeds and (old self).is_valid() {
    every source: Text {
      if (old self).is_named_source(id, source, upload) { @versions.descends(result, source) }
    }
  }

  claim if fails or (old self).brings_back_any(id, upload) {
    identical(@versions, old @versions)
  } else {
    result == upload.new_id
      and (old @versions).row(result) is none
      and @versions.row(result) is some(made)
      and (old self).has_right_sources(id, upload, made)
  }

  claim identical(@files, old @files) and @versions.only_adds(old @versions, upload.new_id, id)

  family = @family_of(id)
  @versions.refuse_if_withdrawn(family, upload.content.sha256)
  if @had_blocked_version(id, upload.content.sha256) { fail versions.blocked_error() }
  known = @earlier_uploads(id, upload.content.sha256)

  // A master may take bytes that are only blocked by descent, since they may be the correction.
  if known.is_empty() and family != id and @is_blocked_in(family, upload.content.sha256) {
    fail versions.blocked_error()
  }

  prove if @is_valid() { @held(id) is some(held) and @is_in_line(id, held) } by {
    held_is_in_line(self, id)
  }

  edit_of = @edit_of(id, upload.made_from, known)
  prove if known.size > 0 { @is_earlier_upload(id, known[0], sha256) }
  prove @knows_bytes(id, sha256) == (known.size > 0)
  prove edit_of == (if @is_edit(id, upload) { @held(id) } else { none })
  prove @is_edit(id, upload) == (edit_of is not none)
  if edit_of is some(source) { @versions.refuse_if_blocked(family, source) }
  @versions.refuse_if_any_blocked(family, upload.made_from)

  latest = @versions.without_repeated(known)
  prove every version: Text {
    latest.has(version) == @is_latest_upload(id, version, sha256)
  }

  prove if latest.size > 0 { @is_latest_upload(id, latest[0], sha256) }
  prove if latest.size > 1 { @is_latest_upload(id, latest[1], sha256) }
  for version in latest { @versions.refuse_if_blocked(family, version) }
  prove every version in latest { not @versions.is_blocked(family, version) }
  prove if @is_valid() {
    every version in known { not @versions.is_blocked(family, version) }
  } by {
    versions.blocks_are_inherited(@versions, family, known, latest)
  }

  made_from = @named_sources(id, upload, known)
  if latest is [only]
      and (edit_of is not some(source) or @versions.is_made_from(only, source))
      and @versions.is_made_from_all(only, made_from) {
    prove @brings_back(id, only, upload)
    return only
  }

  prove not @brings_back_any(id, upload)
  @add_version(id, Upload { ..upload, made_from }, edit_of, latest)
}

// Which of the versions that an upload named are its sources, given the earlier versions that have
// its bytes. A rollback may name the card that it replaces, but wasn't made from that.
fn Catalog.named_sources(self, id: Str, upload: Upload, known: [VersionId]) -> List<VersionId> {
  proved require @can_name(id, upload.made_from)
  proved require every version: Text {
    known.has(version) == @is_earlier_upload(id, version, upload.content.sha256)
  }

  claim result == upload.made_from.filter(it => @is_named_source(id, it, upload))
  claim every version: Text { result.has(version) == @is_named_source(id, version, upload) }
  claim broken_reference never called

  upload.made_from.filter(named => {
    version = @versions.get(named)
    version.made_in != id
      or version.sha256() == upload.content.sha256
      or not known.any(earlier => earlier < named)
  })
}

fn Catalog.add_version(
  edit self,
  id: Str,
  upload: Upload,
  edit_of: VersionId?,
  repeats: List<VersionId>,
) -> VersionId {
  spec family = (old self).family(id)
  spec are_sources_fit = (old self).is_valid()
    and not (old self).is_withdrawn(id, upload.content.sha256)
    and (old @files).row(id) is not none
    and every source: Text {
      if edit_of == some(source) or upload.made_from.has(source) or repeats.has(source) {
        (old self).is_in_line(id, source) and not (old @versions).is_blocked(family, source)
      }
    }

  claim fails == ((old @versions).count_made_in(id) >= 10_000)
  claim identical(@files, old @files) and @versions.only_adds(old @versions, upload.new_id, id)
  claim if fails {
    identical(@versions, old @versions)
  } else {
    result == upload.new_id
      and (old @versions).row(result) is none
      and @versions.row(result) is some(made)
      and made.sha256() == upload.content.sha256
      and made.edit_of == edit_of
      and made.made_from == upload.made_from
      and made.repeats == repeats
  }

  claim if succeeds and are_sources_fit and edit_of is some(source) {
    @versions.descends(result, source)
  }

  claim if succeeds and are_sources_fit {
    every source in upload.made_from { @versions.descends(result, source) }
  }

  claim if are_sources_fit { broken_reference never called }
  claim if succeeds and are_sources_fit {
    @is_valid() and not @versions.is_blocked(family, result) and every source in repeats {
      every ancestor: Text {
        if (old @versions).descends(source, ancestor) { @versions.descends(result, ancestor) }
      }
    }
  }

  spec before = self
  @versions.add(upload.new_id, id, edit_of, upload.made_from, repeats, upload.content, upload.at)
  prove if are_sources_fit { @is_valid() }
  prove every source: Text {
    if are_sources_fit and before.versions.row(source) is not none {
      @versions.is_blocked(family, source) == before.versions.is_blocked(family, source)
        and every ancestor: Text {
          @versions.descends(source, ancestor) == before.versions.descends(source, ancestor)
        }
    }
  } by {
    versions.block_is_kept(before.versions, @versions, family, source)
  }

  upload.new_id
}

// Whether a blocked version in this family has these bytes, or had when it was deleted.
fn Catalog.is_blocked_in(self, family: Str, sha256: Str) -> Bool {
  claim if @is_valid() { result == @family_has_blocked_bytes(family, sha256) }
  claim if @is_valid() { broken_reference never called }

  if @versions.deleted_while_blocked.has((family, sha256)) { return true }

  // Many files may have the same bytes, and most families have nothing to look for.
  @versions.has_withdrawals(family)
    and @versions.blocked_among(family, @versions.with_sha256(sha256))
      .any(version => @family_of_version(version) == family)
}

// Whether a blocked version with these bytes was deleted from this file or an ancestor. The
// family's memory of it isn't enough: that doesn't stop a master, or a copy that has other such
// versions.
fn Catalog.had_blocked_version(self, id: Str, sha256: Str) -> Bool {
  claim result == @lost_blocked_version(id, sha256)
  claim if @is_valid() and @files.has(id) { broken_reference never called }

  @lineage(id).any(file => @versions.refused_by_file.has((file, sha256)))
}

// The versions with these bytes that were made in this file or an ancestor.
fn Catalog.earlier_uploads(self, id: Str, sha256: Str) -> List<VersionId> {
  claim @files.row(id) is not none
  claim every version: Text {
    result.has(version) == @is_earlier_upload(id, version, sha256)
  }

  var known = List<VersionId>()
  line = @lineage(id)
  for done, file in line {
    invariant every version: Text {
      known.has(version)
        == (@versions.row(version) is some(stored)
          and stored.sha256() == sha256
          and line[..done].has(stored.made_in))
    }

    known.append(@versions.with_bytes(file, sha256))
  }

  known
}

pub fn Catalog.check_takes_new_bytes(self, id: Str, made_from: [VersionId]) {
  claim if @is_valid() { succeeds == @takes_new_bytes(id, made_from) }

  @check_can_name(id, made_from)
  family = @family_of(id)
  @versions.refuse_if_any_blocked(family, made_from)

  // An edit of a blocked version would be blocked too, and would keep the copy from getting the
  // correction.
  if @edit_of(id, made_from, []) is some(source) { @versions.refuse_if_blocked(family, source) }
  @versions.refuse_if_full(id)
}

// What an upload to this file is an edit of, given the earlier versions that have its bytes. A
// master's replacement isn't an edit, and nor is naming sources or going back to an earlier
// version.
fn Catalog.edit_of(self, id: Str, made_from: [VersionId], known: [VersionId]) -> VersionId? {
  if not made_from.is_empty() { return none }
  held = @version_of(id)
  is_edit = match @get(id).link {
    :master(_) => false
    :edited(_) => known.is_empty()
    // Its own site may have merged `held` into those bytes, while this copy was flagged.
    :following(_) =>
      not known.any(earlier => earlier < held or @versions.get(earlier).made_in != id)
  }

  if is_edit { held } else { none }
}

// This file, its parent, and so on up to its master.
fn Catalog.lineage(self, id: Str) -> List<FileId> {
  claim every other: Text { result.has(other) == @descends(id, other) }
  claim @files.row(id) is not none
  claim if @is_valid() and @files.has(id) { broken_reference never called }

  var ids: List<FileId> = [id], file = @get(id)
  spec var at: FileId = id
  while file.parent() is some(parent) {
    invariant @files.row(at) == some(file) and ids.has(at)
    invariant every other: Text {
      @descends(id, other) == (ids.has(other) or @descends(at, other))
    }

    spec at = parent
    ids.push(parent)
    file = @parent_of(file)
  }

  ids
}
