// What's been withdrawn, and which versions that blocks.
//
// Within a family, the same bytes are the same card. So a withdrawal is one row, under the family
// and the bytes' hash, and lasts for as long as the family does. Whether a version is blocked is
// worked out when someone asks, so a withdrawal takes effect everywhere at once.
part of versions

// A family goes by its master's id.
pub type Family = FileId

// A family, and the SHA-256 of some bytes.
pub type Card = (Family, Text)

pub data Withdrawal { reason: Text, at: Moment }

// `version` is the one that head office named, until that's deleted.
pub data Withdrawn { withdrawal: Withdrawal, version: VersionId? }

pub spec fn Versions.is_withdrawn(self, family: Str, sha256: Str) -> Bool {
  @withdrawn.row((family, sha256)) is not none
}

pub spec fn Versions.is_blocked(self, family: Str, id: Str) -> Bool {
  any ancestor: Text {
    @descends(id, ancestor)
      and @row(ancestor) is some(version)
      and @is_withdrawn(family, version.sha256())
  }
}

// Withdrawing the same bytes again keeps the first reason.
pub fn Versions.withdraw(edit self, family: Str, id: Str, withdrawal: Withdrawal) {
  claim identical(@rows, old @rows)

  card: Card = (family, @get(id).sha256())
  if not @withdrawn.has(card) {
    @withdrawn.insert(card, Withdrawn { withdrawal, version: id })
  }
}

pub fn Versions.has_withdrawals(self, family: Str) -> Bool { @withdrawn.count_under(family) > 0 }

// Returns a version with withdrawn bytes, among this one and those that it's descended from. Along
// a chain of edits, that's the nearest.
pub fn Versions.blocked_by(self, family: Str, id: Str) -> VersionId? {
  claim (result is not none) == @is_blocked(family, id)
  claim if result is some(found) {
    @row(found) is some(version) and @is_withdrawn(family, version.sha256())
  }

  claim if @has_sources() and @has(id) { broken_reference never called }

  if not @has_withdrawals(family) { return none }
  @find_ancestor(id, (_, version) => @withdrawn.has((family, version.sha256())))
}

// Those of `ids` that this family's withdrawals block.
pub fn Versions.blocked_among(self, family: Str, ids: [VersionId]) -> List<VersionId> {
  if ids.is_empty() or not @has_withdrawals(family) { return [] }
  @made_from_bytes(ids, Set.of(@withdrawn.keys_in(:under(family)).map(card => card.1)))
}

pub fn Versions.refuse_if_blocked(self, family: Str, id: Str) {
  claim fails == @is_blocked(family, id)

  if @blocked_by(family, id) is not none { fail blocked_error() }
}

pub fn Versions.refuse_if_withdrawn(self, family: Str, sha256: Str) {
  claim fails == @is_withdrawn(family, sha256)

  if @withdrawn.has((family, sha256)) { fail blocked_error() }
}

pub fn blocked_error() -> error.Error {
  error.forbidden("This is, or is made from, a withdrawn version.", code: "blocked")
}

pub fn Versions.content(self, family: Str, id: Str) -> attachments.File {
  claim fails == @is_blocked(family, id)
  claim if succeeds {
    @row(id) is some(version) and identical(result, version.content)
  }

  @refuse_if_blocked(family, id)
  @get(id).content
}

// For a copy that's about to be deleted. Its family remembers its blocked versions' hashes, and
// stops naming any of them.
pub fn Versions.remember_blocked(edit self, family: Str, file: Str) {
  for id in @blocked_among(family, @rows.all_with_key(it => it.made_in, file).keys()) {
    card: Card = (family, @get(id).sha256())
    @deleted_while_blocked.put(card, ())
    if @withdrawn.get(card) is some(found) and found.version == some(id) {
      @withdrawn.put(card, Withdrawn { ..found, version: none })
    }
  }
}

pub fn Versions.forget_family(edit self, family: Str) {
  _ = @withdrawn.remove_range(:under(family))
  _ = @deleted_while_blocked.remove_range(:under(family))
}

// The withdrawals that an earlier build kept in their versions, oldest first.
pub fn Versions.old_withdrawals(self) -> List<(VersionId, Withdrawal)> {
  var found = List<(VersionId, Withdrawal)>()
  for row in @rows.all() {
    if row.value().old_withdrawal is some(withdrawal) { found.push((row.key(), withdrawal)) }
  }

  found.sorted_by(it => it.1.at)
}
