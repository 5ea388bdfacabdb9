// What's been withdrawn, and which versions that blocks.
//
// Within a family, the same bytes are the same card. So a withdrawal is one row, under the family
// and the bytes' hash, and lasts for as long as the family does. Whether a version is blocked is
// worked out when someone asks, so a withdrawal takes effect everywhere at once.
part of versions

// A family goes by its master's id.
pub type Family = FileId

// A family, and the SHA-256 of some bytes.
pub type Card = (Family, Text)

pub data Withdrawal { reason: Text, at: Moment }

// `version` is the one that head office named, until that's deleted.
pub data Withdrawn { withdrawal: Withdrawal, version: VersionId? }

pub spec fn Versions.is_withdrawn(self, family: Str, sha256: Str) -> Bool {
  @withdrawn.row((family, sha256)) is not none
}

pub spec fn Versions.is_blocked(self, family: Str, id: Str) -> Bool {
  any ancestor: Text {
    @descends(id, ancestor)
      and @row(ancestor) is some(version)
      and @is_withdrawn(family, version.sha256())
  }
}

// Whether this is `before`, with this card withdrawn if it wasn't already.
pub spec fn Versions.only_withdraws(self, before: Versions, family: Str, sha256: Str) -> Bool {
  identical(self, Versions { ..before, withdrawn: @withdrawn })
    and @is_withdrawn(family, sha256)
    and every card: Card {
      @withdrawn.row(card) == before.withdrawn.row(card)
        or (card.0 == family and card.1 == sha256 and before.withdrawn.row(card) is none)
    }
}

// Whether the card has the withdrawal that it had, if any, and isn't forgotten.
pub spec fn Versions.keeps_card(self, before: Versions, card: Card) -> Bool {
  @withdrawn.row(card)?.withdrawal == before.withdrawn.row(card)?.withdrawal
    and if before.remembered_by_family.row(card) is not none {
      @remembered_by_family.row(card) is not none
    }
}

// Withdrawing the same bytes again keeps the first reason.
pub fn Versions.withdraw(edit self, family: Str, id: Str, withdrawal: Withdrawal) {
  claim if (old self).has(id) { broken_reference never called }
  claim (old self).row(id) is some(version)
    and @only_withdraws(old self, family, version.sha256())
    and if not (old self).is_withdrawn(family, version.sha256()) {
      @withdrawn.row((family, version.sha256())) == some(Withdrawn { withdrawal, version: id })
    }

  // It blocks every version in the family that's descended from those bytes, and no other.
  claim (old self).row(id) is some(version) and every whose: Text {
    every other: Text {
      @is_blocked(whose, other)
        == ((old self).is_blocked(whose, other)
          or (whose == family and (old self).descends_from_bytes(other, version.sha256())))
    }
  }

  spec before = self
  card: Card = (family, @get(id).sha256())
  if not @withdrawn.has(card) {
    @withdrawn.insert(card, Withdrawn { withdrawal, version: id })
  }

  proof descent_is_kept(before, self)
}

pub fn Versions.has_withdrawals(self, family: Str) -> Bool {
  claim result or every sha256: Text { not @is_withdrawn(family, sha256) }

  @withdrawn.all().under(family).count() > 0
}

// Whether this is a version with withdrawn bytes, or none just if `id` isn't blocked.
pub spec fn Versions.is_right_blocker(self, family: Str, id: Str, blocker: VersionId?) -> Bool {
  (blocker is not none) == @is_blocked(family, id)
    and if blocker is some(found) {
      @row(found) is some(version) and @is_withdrawn(family, version.sha256())
    }
}

// Returns a version with withdrawn bytes, among this one and those that it's descended from. Along
// a chain of edits, that's the nearest.
pub fn Versions.blocked_by(self, family: Str, id: Str) -> VersionId? {
  claim @is_right_blocker(family, id, result)
  claim if @has_sources() and @has(id) { broken_reference never called }

  if not @has_withdrawals(family) { return none }
  @search_ancestors(id, (_, version) => @withdrawn.has((family, version.sha256()))).found
}

// Those of `ids` that this family's withdrawals block.
pub fn Versions.blocked_among(self, family: Str, ids: [VersionId]) -> List<VersionId> {
  claim if @has_sources() {
    every id: Text { result.has(id) == (ids.has(id) and @is_blocked(family, id)) }
  }

  claim if @has_sources() and ids.all(id => @has(id)) { broken_reference never called }

  blockers = @blockers(family, ids)
  ids.filter(id => (blockers.get(id) else none) is not none)
}

// What `blocked_by` gives for each of `ids`, from one walk. It may leave out those that give none.
pub fn Versions.blockers(self, family: Str, ids: [VersionId]) -> Map<VersionId, VersionId?> {
  claim if @has_sources() {
    every id in ids { @is_right_blocker(family, id, result.get(id) else none) }
  }

  claim if @has_sources() and ids.all(id => @has(id)) { broken_reference never called }

  if ids.is_empty() or not @has_withdrawals(family) { return Map() }
  hashes = Set.of(@withdrawn.keys_in(:under(family)).map(card => card.1))
  prove every sha256: Text { hashes.has(sha256) == @is_withdrawn(family, sha256) }
  @find_bytes(ids, hashes)
}

pub fn Versions.refuse_if_blocked(self, family: Str, id: Str) {
  claim fails == @is_blocked(family, id)

  if @blocked_by(family, id) is not none { fail blocked_error() }
}

pub fn Versions.refuse_if_any_blocked(self, family: Str, ids: [VersionId]) {
  claim if @has_sources() { fails == ids.any(id => @is_blocked(family, id)) }
  claim if @has_sources() and ids.all(id => @has(id)) { broken_reference never called }

  if not @blocked_among(family, ids).is_empty() { fail blocked_error() }
}

pub fn Versions.refuse_if_withdrawn(self, family: Str, sha256: Str) {
  claim fails == @is_withdrawn(family, sha256)

  if @withdrawn.has((family, sha256)) { fail blocked_error() }
}

pub fn blocked_error() -> error.Error {
  error.forbidden("This is, or is made from, a withdrawn version.", code: "blocked")
}

pub fn Versions.content(self, family: Str, id: Str) -> attachments.File {
  claim fails == @is_blocked(family, id)
  claim if succeeds {
    @row(id) is some(version) and identical(result, version.content)
  }

  @refuse_if_blocked(family, id)
  @get(id).content
}
