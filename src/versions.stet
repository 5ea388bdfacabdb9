// Versions, what each was made from, and which are blocked.
//
// A withdrawal marks just one version. Whether another is blocked is worked out when someone asks,
// so a withdrawal takes effect everywhere at once, however far the version has spread.
import error
import server/attachments
import server/store

pub type FileId = Text
pub type VersionId = Text

// A file's versions are deleted in one change, and finding a withdrawal can take a step for each.
const max_versions_per_file = 10_000

pub data Withdrawal { reason: Text, at: Moment }

pub type Version {
  pub readonly made_in: FileId,
  pub readonly made_at: Moment,
  pub readonly source: VersionId?,  // The version that this is an edit of. A master's have none.
  pub readonly withdrawal: Withdrawal? = none,
  depth: Size,                // How many sources there are above it.
  content: attachments.File,  // Private, so that `Versions.content` is the only way to it.
}

pub Version is store.Row

pub fn Version.size(self) -> Int { @content.blob.size }
pub fn Version.sha256(self) -> Text { @content.sha256 }

data VersionIndexes {
  made_in: store.Index<FileId>,
  bytes: store.Index<(FileId, Text)>,
  source: store.Index<VersionId>,
}

VersionIndexes is store.Indexes<VersionId, Version> {
  fn add_keys(edit self, _id: VersionId, version: Version) {
    @made_in.add(version.made_in)
    @bytes.add_unique((version.made_in, version.sha256()))
    if version.source is some(source) { @source.add(source) }
  }
}

pub type Versions {
  rows: store.Table<VersionId, Version, store.InMemory, VersionIndexes> = store.Table(),
}

pub Versions is store.Tables

pub fn Versions.new() -> Versions { Versions {} }

pub fn Versions.has(self, id: Str) -> Bool { @rows.has(id) }

// For an id that came from a client.
pub fn Versions.check_exists(self, id: Str) {
  if not @has(id) { fail error.not_found() }
}

pub fn Versions.get(self, id: Str) -> Version {
  @rows.get(id) else panic("a version is kept for as long as anything refers to it")
}

pub fn Versions.with_bytes(self, made_in: Str, sha256: Str) -> VersionId? {
  @rows.find(it => it.bytes, (made_in, sha256))?.0
}

pub fn Versions.edits_of(self, id: Str) -> List<VersionId> {
  @rows.all_with_key(it => it.source, id).keys()
}

// One page of the versions that were made in a file, newest first.
pub fn Versions.page_made_in(self, file: Str, cursor: Str, limit: Int) -> store.Page<VersionId> {
  @rows
    .all_with_key(it => it.made_in, file)
    .reversed().page<VersionId>(cursor, limit, (id, _) => id)
}

pub fn Versions.add(
  edit self,
  id: Str,
  made_in: Str,
  source: VersionId?,
  content: attachments.File,
  now: Moment,
) {
  if @rows.count_by(it => it.made_in, made_in) >= max_versions_per_file {
    fail error.conflict("This file has too many versions.", code: "too_many_versions")
  }

  depth = if source is some(earlier) { @get(earlier).depth + 1 } else { 0 }
  @rows.insert(id, Version { made_in, made_at: now, source, depth, content })
}

pub fn Versions.remove_made_in(edit self, file: Str) {
  _ = @rows.remove_range_by(it => it.made_in, :exactly(file))
}

// Withdrawing a version again keeps the first reason.
pub fn Versions.withdraw(edit self, id: Str, withdrawal: Withdrawal) {
  var version = error.found(@rows.get(id))
  if version.withdrawal is not none { return }
  version.withdrawal = withdrawal
  @rows.put(id, version)
}

// Returns the nearest withdrawn version among this one and those that it's descended from.
pub fn Versions.blocked_by(self, id: Str) -> VersionId? {
  var at: VersionId = id, version = @get(id)
  while version.withdrawal is none {
    source_id = try version.source
    source = @get(source_id)
    if source.depth >= version.depth { panic("a version is deeper than its source") }
    at = source_id
    version = source
  }

  at
}

// Whether no version that `before` had has been edited, apart from its first withdrawal.
pub fn Versions.keeps_history(self, before: Versions, may_withdraw: Bool) -> Bool {
  @rows.all_changes(before.rows, (_, was, now) => match (was, now) {
    (some(old_version), some(new_version)) => may_withdraw
      and old_version.withdrawal is none
      and Version { ..new_version, withdrawal: none } == old_version
    (none, some(new_version)) => new_version.withdrawal is none
    (_, none) => true
  })
}

pub fn Versions.refuse_if_blocked(self, id: Str) {
  if @blocked_by(id) is not none {
    fail error.forbidden("This is, or is made from, a withdrawn version.", code: "blocked")
  }
}

pub fn Versions.content(self, id: Str) -> attachments.File {
  @refuse_if_blocked(id)
  @get(id).content
}
