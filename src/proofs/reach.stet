// That each preview shows what its change does, and the lemmas for the claims in reach.stet.
part of reach

// An upload of new bytes is refused if its preview is. Otherwise those who get the bytes are just
// the followers that it lists, the others that it lists are flagged, and no other file changes.
pub fn update_is_as_previewed(before: Catalog, id: Str, upload: Upload) -> ProofOnly<Bool> {
  proved require before.is_valid() and not before.knows_bytes(id, upload.content.sha256)
  proved require not before.is_withdrawn(id, upload.content.sha256)
  proved require not before.has_blocked_bytes(id, upload.content.sha256)
  claim result

  // The proof takes much longer without this.
  proof new_bytes_need_a_version(before, id, upload)
  written = after_write(copy before, id, upload)
  preview = of_update(before, id, upload.named) catch _ { return proof_only(written is none) }
  after = written else return proof_only(false)
  proof_only(
    every other: Text {
      if other == id or preview.follow.has(other) {
        after.held(other) == some(upload.new_id)
      } else if preview.flagged.has(other) {
        after.held(other) == before.held(other) and after.is_flagged(other)
      } else {
        after.is_as_before(before, other)
      }
    }
  )
}

// A withdrawal blocks each file that its preview lists, and no other that wasn't blocked already.
pub fn withdrawal_is_as_previewed(
  before: Catalog,
  version: Str,
  withdrawal: Withdrawal,
) -> ProofOnly<Bool> {
  proved require before.is_valid()
  claim result

  preview = of_withdrawal(before, version)
  var after = copy before

  // allow(lost-edit): this is only for the proof.
  after.withdraw(version, withdrawal) catch _ { return proof_only(false) }
  proof_only(
    every id: Text {
      after.is_blocked(id) == (preview.has(id) or before.is_blocked(id))
    }
  )
}

// Returns none if the upload is refused.
inline fn after_write(take catalog: Catalog, id: Str, upload: Upload) -> Catalog? {
  catalog.write(id, upload) catch _ { return none }
  catalog
}

spec fn UpdateReach.has(self, updated: Str, id: Str) -> Bool {
  id == updated or @follow.has(id) or @flagged.has(id)
}

spec fn UpdateReach.is_right_so_far(
  self,
  catalog: Catalog,
  updated: Str,
  pending: [(FileId, Bool)],
) -> Bool {
  (every id in @follow { id != updated and catalog.follows(id, updated) })
    and (every id in @flagged {
      catalog.descends(id, updated) and not catalog.follows(id, updated)
    })
    and every (id, is_updated) in pending {
      catalog.descends(id, updated) and is_updated == catalog.follows(id, updated)
    }
}

// If this file's parent is listed, then so is it, or else that parent is still to be visited.
spec fn UpdateReach.covers(
  self,
  catalog: Catalog,
  updated: Str,
  pending: [(FileId, Bool)],
  id: Str,
) -> Bool {
  if catalog.origin(id) is some(parent) and @has(updated, parent) {
    @has(updated, id) or pending.any(it => it.0 == parent)
  }
}

proof fn lists_descendants(reach: UpdateReach, catalog: Catalog, updated: Str, id: Str) {
  require every other: Text { reach.covers(catalog, updated, [], other) }
  require catalog.descends(id, updated)
  decreases catalog.generation_of(id)

  claim reach.has(updated, id)

  if id != updated and catalog.origin(id) is some(parent) {
    lists_descendants(reach, catalog, updated, parent)
  }
}

spec fn hold_their_versions(catalog: Catalog, top: Str, pairs: [(FileId, VersionId)]) -> Bool {
  every (id, version) in pairs {
    catalog.descends(id, top) and catalog.held(id) == some(version)
  }
}

proof fn descends_through_a_copy(
  catalog: Catalog,
  ancestor: Str,
  copies: [(FileId, File)],
  id: Str,
) {
  require every child: Text {
    if catalog.origin(child) == some(ancestor) { copies.any(it => it.0 == child) }
  }

  require id != ancestor and catalog.descends(id, ancestor)
  decreases catalog.generation_of(id)

  claim copies.any(it => catalog.descends(id, it.0))

  if catalog.origin(id) is some(parent) and parent != ancestor {
    descends_through_a_copy(catalog, ancestor, copies, parent)
  }
}
