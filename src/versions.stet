// Versions, and what each was made from. withdrawals.stet says which are blocked, and
// remembered_hashes.stet what's kept of a blocked version once it's deleted.
part withdrawals, remembered_hashes, proofs/versions

import error
import server/attachments
import server/store

pub type FileId = Text
pub type VersionId = Text  // From `tx.new_id()`, so a later version has a greater id.

// A file's versions are deleted in one change, and finding a withdrawal can take a step for each.
const max_versions_per_file = 10_000

// Stored data that's valid never leads here. Use it in place of `panic`, so that the claims which
// say so cover the new call too.
pub fn broken_reference(expected: Literal) -> never { panic(expected) }

// A version's *sources* are those in `edit_of`, `repeats` and `made_from`. It's *descended* from
// those, and from theirs.
pub type Version {
  pub readonly made_in: FileId,
  pub readonly made_at: Moment,
  // What its copy had, if the upload counted as an edit. A master's versions have none.
  pub readonly edit_of: VersionId?,
  // Earlier versions that have the same bytes.
  pub readonly repeats: List<VersionId> = [],
  // The versions that its upload named, in that order, except for any later card of the same file
  // that a rollback named (`Catalog.named_sources`).
  pub readonly made_from: List<VersionId> = [],
  // Only earlier builds set this (old_withdrawals.stet).
  pub readonly old_withdrawal: Withdrawal? = none,
  depth: Size,                // The longest chain of sources above it.
  content: attachments.File,  // Private, so that `Versions.content` is the only way to it.
}

pub Version is store.Row {
  edit_of as "source"
  old_withdrawal as "withdrawal"
}

pub fn Version.size(self) -> Int { @content.blob.size }
pub fn Version.sha256(self) -> Text { @content.sha256 }

// Whether these differ in nothing but where on the disk their bytes are.
pub fn Version.is_same_as(self, other: Version) -> Bool {
  self == Version { ..other, content: @content }
    and @sha256() == other.sha256()
    and @size() == other.size()
}

pub spec fn Version.is_read_from(self, content: attachments.File) -> Bool {
  identical(@content, content)
}

pub fn Version.has_source(self, id: Str) -> Bool {
  @edit_of == some(id) or @made_from.has(id) or @repeats.has(id)
}

fn Version.sources(self) -> List<VersionId> {
  claim every id: Text { result.has(id) == @has_source(id) }

  var ids = @repeats + @made_from
  if @edit_of is some(id) { ids.push(id) }
  ids
}

// The sources that a new version is to have. Each field is as in `Version`.
pub data Sources {
  edit_of: VersionId? = none,
  made_from: List<VersionId> = [],
  repeats: List<VersionId> = [],
}

data VersionIndexes {
  made_in: store.Index<FileId>,
  bytes: store.Index<(FileId, Text)>,
  sha256: store.Index<Text>,
  source: store.Index<VersionId>,
}

VersionIndexes is store.Indexes<VersionId, Version> {
  fn add_keys(edit self, _id: VersionId, version: Version) {
    claim every key: FileId {
      @made_in.has(key) == ((old @made_in).has(key) or key == version.made_in)
    }

    claim every key: (FileId, Text) {
      @bytes.has(key) == ((old @bytes).has(key) or key == (version.made_in, version.sha256()))
    }

    claim every key: Text {
      @sha256.has(key) == ((old @sha256).has(key) or key == version.sha256())
    }

    claim every key: VersionId {
      @source.has(key) == ((old @source).has(key) or version.has_source(key))
    }

    @made_in.add(version.made_in)
    @bytes.add((version.made_in, version.sha256()))
    @sha256.add(version.sha256())
    for source in version.sources() { @source.add(source) }
  }
}

pub type Versions {
  rows: store.Table<VersionId, Version, store.InMemory, VersionIndexes> = store.Table(),
  pub readonly withdrawn: store.Table<Card, Withdrawn> = store.Table(),
  pub readonly remembered_by_family: store.Table<Card, ()> = store.Table(),
  pub readonly remembered_by_file: store.Table<FileHash, ()> = store.Table(),
}

pub Versions is store.Tables {
  remembered_by_family as "deleted_while_blocked"
  remembered_by_file as "refused_by_file"
}

pub fn Versions.new() -> Versions { Versions {} }

pub spec fn Versions.row(self, id: Str) -> Version? { @rows.row(id) }

pub spec fn Versions.depth_of(self, id: Str) -> Int { @row(id)?.depth else 0 }

// The test of depths only shows that `descends` ends. In valid data, it's always true.
pub spec fn Versions.comes_from(self, id: Str, source: Str) -> Bool {
  @row(id) is some(version) and version.has_source(source) and @depth_of(source) < version.depth
}

pub spec fn Versions.repeats(self, id: Str, earlier: Str) -> Bool {
  @row(id) is some(version) and version.repeats.has(earlier)
}

// Every version counts as descended from itself.
pub spec fn Versions.descends(self, id: Str, ancestor: Str) -> Bool {
  decreases @depth_of(id)

  id == ancestor or any source: Text { @comes_from(id, source) and @descends(source, ancestor) }
}

// Whether it has these bytes, or is descended from a version that has.
pub spec fn Versions.descends_from_bytes(self, id: Str, sha256: Str) -> Bool {
  any ancestor: Text {
    @descends(id, ancestor) and @row(ancestor)?.sha256() == some(sha256)
  }
}

spec fn Versions.descends_from_any(self, id: Str, hashes: Set<Text>) -> Bool {
  any ancestor: Text {
    @descends(id, ancestor) and @row(ancestor) is some(version) and hashes.has(version.sha256())
  }
}

pub spec fn Versions.has_sources(self) -> Bool {
  every id: Text {
    every source: Text {
      if @row(id) is some(version) and version.has_source(source) {
        @row(source) is some(earlier) and earlier.depth < version.depth
      }
    }
  }
}

// Ids from `tx.new_id()` make this true, though a proof doesn't know that.
pub spec fn Versions.sources_are_older(self) -> Bool {
  every id: Text {
    every source: Text {
      if @comes_from(id, source) { source < id }
    }
  }
}

// Whether each of these versions is in `others` too, unchanged or mended.
pub spec fn Versions.are_all_in(self, others: Versions) -> Bool {
  every id: Text {
    if @row(id) is some(version) { others.row(id) is some(other) and other.is_same_as(version) }
  }
}

// Whether this is `before` with at most one more version, which was made in this file. Every
// version of `before` is exactly as it was.
pub spec fn Versions.only_adds(self, before: Versions, id: Str, made_in: Str) -> Bool {
  identical(self, Versions { ..before, rows: @rows }) and every other: Text {
    identical(@row(other), before.row(other))
      or (other == id
        and before.row(other) is none
        and @row(other) is some(added)
        and added.made_in == made_in
        and added.old_withdrawal is none)
  }
}

// Like `only_adds`, except that the versions of `before` may also have been mended.
pub spec fn Versions.only_adds_or_mends(self, before: Versions, id: Str, made_in: Str) -> Bool {
  identical(self, Versions { ..before, rows: @rows })
    and before.are_all_in(self)
    and every other: Text {
      if before.row(other) is none and @row(other) is some(added) {
        other == id and added.made_in == made_in and added.old_withdrawal is none
      }
    }
}

pub spec fn Versions.only_mends(self, before: Versions) -> Bool {
  identical(self, Versions { ..before, rows: @rows })
    and before.are_all_in(self)
    and @are_all_in(before)
}

// Whether these are the versions of `before`, without those that were made in this file.
pub spec fn Versions.only_loses(self, before: Versions, made_in: Str) -> Bool {
  every id: Text {
    if before.row(id)?.made_in == some(made_in) {
      @row(id) is none
    } else {
      identical(@row(id), before.row(id))
    }
  }
}

// Whether these are the versions of `before`, without this one.
pub spec fn Versions.only_loses_one(self, before: Versions, id: Str) -> Bool {
  @row(id) is none
    and every other: Text { other == id or identical(@row(other), before.row(other)) }
}

pub fn Versions.has(self, id: Str) -> Bool { @rows.has(id) }

// For an id that came from a client.
pub fn Versions.check_exists(self, id: Str) {
  if not @has(id) { fail error.not_found() }
}

pub fn Versions.get(self, id: Str) -> Version {
  @rows.get(id) else broken_reference("a version is kept for as long as anything refers to it")
}

pub fn Versions.with_bytes(self, made_in: Str, sha256: Str) -> List<VersionId> {
  claim every id: Text {
    result.has(id)
      == (@row(id) is some(found) and found.made_in == made_in and found.sha256() == sha256)
  }

  @rows.all_with_key(it => it.bytes, (made_in, sha256)).keys()
}

// In any family.
pub fn Versions.with_sha256(self, sha256: Str) -> List<VersionId> {
  claim every id: Text { result.has(id) == (@row(id)?.sha256() == some(sha256)) }

  @rows.all_with_key(it => it.sha256, sha256).keys()
}

pub fn Versions.is_source(self, id: Str) -> Bool {
  claim result == any later: Text { @row(later) is some(version) and version.has_source(id) }

  @rows.count_by(it => it.source, id) > 0
}

// The first version with these bytes in the same file, which is the one that a withdrawal names.
pub fn Versions.original_of(self, id: Str) -> VersionId {
  claim @row(result)?.made_in == @row(id)?.made_in
  claim every earlier: Text {
    if @repeats(result, earlier) { @row(earlier)?.made_in != @row(id)?.made_in }
  }

  claim if result != id {
    any later: Text { @repeats(later, result) }
  }

  claim if @has_sources() { @descends(id, result) }
  claim if @has_sources() and @has(id) { broken_reference never called }

  proof descent_is_transitive(self)
  file = @get(id).made_in
  var at: VersionId = id
  while @get(at).repeats.first_where(other => @get(other).made_in == file) is some(earlier) {
    invariant @row(at)?.made_in == some(file)

    prove if @has_sources() {
      @comes_from(at, earlier) and @descends(earlier, earlier) and @descends(at, earlier)
    }

    at = earlier
  }

  at
}

// Leaves out each of these versions that another of them repeats.
pub fn Versions.without_repeated(self, ids: [VersionId]) -> List<VersionId> {
  claim every id: Text {
    result.has(id) == (ids.has(id) and not ids.any(later => @repeats(later, id)))
  }

  claim if @has_sources() {
    every id in ids { result.any(later => @descends(later, id)) }
  }

  claim if result.size > 1 { result[0] != result[1] }
  claim if ids.all(id => @has(id)) { broken_reference never called }

  var repeated = Set<VersionId>()
  for done, id in ids {
    invariant every other: Text {
      repeated.has(other) == ids[..done].any(later => @repeats(later, other))
    }

    repeated.extend(@get(id).repeats)
  }

  latest = Set.of(ids).difference(repeated).keys()
  prove every id in ids {
    if @has_sources() { latest.any(later => @descends(later, id)) }
  } by {
    latest_covers(self, ids, latest, id)
  }

  latest
}

// One page of the versions that were made in a file, newest first.
pub fn Versions.page_made_in(self, file: Str, cursor: Str, limit: Int) -> store.Page<VersionId> {
  @rows
    .all_with_key(it => it.made_in, file)
    .reversed().page<VersionId>(cursor, limit, (id, _) => id)
}

pub spec fn Versions.count_made_in(self, file: Str) -> Int {
  @rows.rows_with(it => it.made_in, file).size()
}

pub fn Versions.refuse_if_full(self, made_in: Str) {
  claim fails == (@count_made_in(made_in) >= 10_000)

  if @rows.count_by(it => it.made_in, made_in) >= max_versions_per_file {
    fail error.conflict("This file has too many versions.", code: "too_many_versions")
  }
}

pub fn Versions.add(
  edit self,
  id: Str,
  made_in: Str,
  sources: Sources,
  content: attachments.File,
  now: Moment,
) {
  claim if succeeds {
    (old self).row(id) is none
      and @row(id) is some(added)
      and added.is_read_from(content)
      and added.edit_of == sources.edit_of
      and added.made_from == sources.made_from
      and added.repeats == sources.repeats
  }

  claim if (old self).has_sources() { @has_sources() }
  claim @only_adds(old self, id, made_in)
  claim fails == ((old self).count_made_in(made_in) >= 10_000)

  @refuse_if_full(made_in)
  Sources { edit_of, made_from, repeats } = sources
  var version = Version { made_in, made_at: now, edit_of, made_from, repeats, depth: 0, content }
  ids = version.sources()
  for done, source in ids {
    invariant every other in ids[..done] {
      @row(other) is some(earlier) and earlier.depth < version.depth
    }

    version.depth = max(version.depth, @get(source).depth + 1)
  }

  @rows.insert(id, version)
}

// The store frees the bytes that it had, so it still counts once toward its site's quota.
pub fn Versions.mend(edit self, id: Str, content: attachments.File) {
  claim @only_mends(old self)
  claim @row(id) is some(mended) and mended.is_read_from(content)
  claim every other: Text { other == id or identical(@row(other), (old self).row(other)) }
  claim if (old self).row(id)?.sha256() == some(content.sha256) { broken_reference never called }

  version = @get(id)
  if version.sha256() != content.sha256 { broken_reference("a version is mended with its bytes") }
  if version.size() != content.blob.size { panic("bytes with the same hash have the same size") }
  if version.content != content { @rows.put(id, Version { ..version, content }) }
}

pub fn Versions.remove_made_in(edit self, file: Str) {
  claim @only_loses(old self, file)
  claim identical(self, Versions { ..old self, rows: @rows })

  // A proof wouldn't know which rows `remove_range_by` takes.
  ids = @rows.all_with_key(it => it.made_in, file).keys()
  for done, id in ids {
    invariant every other: Text {
      if ids[..done].has(other) {
        @row(other) is none
      } else {
        identical(@row(other), (old self).row(other))
      }
    }

    @rows.remove(id)
  }
}

pub fn Versions.remove(edit self, family: Str, id: Str) {
  claim @only_loses_one(old self, id)
  claim if (old self).has_sources() and (old self).has(id) { broken_reference never called }
  claim every card: Card { @keeps_card(old self, card) }
  claim if (old self).row(id) is some(deleted) { @remembers_deleted(old self, family, id, deleted) }

  @remember_version(family, id)
  @rows.remove(id)
}

// At any remove. Every version counts as descended from itself.
pub fn Versions.is_descended_from(self, id: Str, ancestor: Str) -> Bool {
  claim result == @descends(id, ancestor)
  claim if @has_sources() and @has(id) { broken_reference never called }

  @search_ancestors(id, (other, _) => other == ancestor).found is not none
}

// This takes one walk, however many it looks for.
pub fn Versions.is_descended_from_all(self, id: Str, ancestors: [VersionId]) -> Bool {
  claim result == every ancestor in ancestors { @descends(id, ancestor) }
  claim if @has_sources() and @has(id) { broken_reference never called }

  if ancestors.is_empty() { return true }
  search = @search_ancestors(id, (_, _) => false)
  ancestors.all(ancestor => search.seen.has(ancestor))
}

// If nothing was found, `seen` is the version and all that it's descended from.
data Search { found: VersionId?, seen: Set<VersionId> }

inline fn Versions.search_ancestors(self, id: Str, is_wanted: fn(Str, Version) -> Bool) -> Search {
  proof descent_is_transitive(self)
  var seen = Set<VersionId>()
  var pending: List<(VersionId, Int)> = [(id, Int.max_value())]  // Each has a limit on its depth.
  while pending.pop() is some((at, max_depth)) {
    invariant every (other, limit) in pending {
      if @depth_of(other) <= limit { @descends(id, other) }
    }

    invariant if @has_sources() and @has(id) {
      every (other, limit) in pending { @has(other) and @depth_of(other) <= limit }
    }

    invariant every other: Text {
      if seen.has(other) {
        @descends(id, other) and @row(other) is some(version) and not is_wanted(other, version)
      }
    }

    invariant seen.has(id) or pending.any(it => it.0 == id)
    invariant every other: Text {
      every source: Text {
        if seen.has(other) and @comes_from(other, source) {
          seen.has(source) or pending.any(it => it.0 == source)
        }
      }
    }

    if seen.has(at) { continue }
    version = @get(at)
    if version.depth > max_depth { broken_reference("a version is deeper than its sources") }
    if is_wanted(at, version) { return Search { found: at, seen } }
    pending.append(version.sources().map(source => (source, version.depth - 1)))
    seen.add(at)
  }

  prove every other: Text {
    if @descends(id, other) { seen.has(other) }
  } by {
    has_ancestors(self, seen, id, other)
  }

  Search { found: none, seen }
}

// Those of `ids` that have, or are descended from a version that has, one of these hashes.
pub fn Versions.descended_among(self, ids: [VersionId], hashes: Set<Text>) -> List<VersionId> {
  claim if @has_sources() {
    every id: Text {
      result.has(id) == (ids.has(id) and @descends_from_any(id, hashes))
    }
  }

  claim if @has_sources() and ids.all(id => @has(id)) { broken_reference never called }

  found = @find_bytes(ids, hashes)
  ids.filter(id => found.get(id) is some(some(_)))
}

// Whether this is a version with one of the hashes, or none just if `id` is descended from none.
spec fn Versions.is_right_find(self, id: Str, hashes: Set<Text>, answer: VersionId?) -> Bool {
  (answer is not none) == @descends_from_any(id, hashes)
    and if answer is some(found) {
      @row(found) is some(version) and hashes.has(version.sha256())
    }
}

// For each of `ids`, the version with one of these hashes that `search_ancestors` would find.
// However many of them share an ancestor, it's only looked at once.
fn Versions.find_bytes(self, ids: [VersionId], hashes: Set<Text>) -> Map<VersionId, VersionId?> {
  claim if @has_sources() {
    every id in ids {
      result.get(id) is some(answer) and @is_right_find(id, hashes, answer)
    }
  }

  claim if @has_sources() and ids.all(id => @has(id)) { broken_reference never called }

  var answers = Map<VersionId, VersionId?>(), pending: List<VersionId> = copy ids
  while pending.pop() is some(id) {
    invariant every other in ids { answers.has(other) or pending.has(other) }
    invariant if @has_sources() and ids.all(other => @has(other)) {
      every other in pending { @has(other) }
    }

    invariant if @has_sources() {
      every other: Text {
        if answers.get(other) is some(answer) { @is_right_find(other, hashes, answer) }
      }
    }

    if answers.has(id) { continue }
    version = @get(id)
    sources = version.sources()
    unanswered = sources.filter(source => not answers.has(source))
    if unanswered.is_empty() {
      proof descent_from_any_is_inherited(self, id, hashes)

      // `search_ancestors` tries a version's last source first. Taking the last here too makes a
      // list name the same withdrawal as each file's or version's own description does.
      source = sources.last_where(it => answers.get(it) is some(some(_)))
      answers[id] = if hashes.has(version.sha256()) {
        id
      } else if source is some(last) {
        answers[last]
      } else {
        none
      }
    } else {
      pending.push(id)
      pending.append(unanswered)
    }
  }

  answers
}

pub inline fn Versions.for_each(self, visit: fn(Str, Version)) {
  for row in @rows.all() { visit(row.key(), row.value()) }
}

// For the rules in state.stet, which can't see the table.
pub inline fn Versions.all_changes(
  self,
  before: Versions,
  rule: fn(VersionId, Version?, Version?) -> Bool,
) -> Bool {
  @rows.all_changes(before.rows, (id, was, now) => rule(id, was, now))
}
