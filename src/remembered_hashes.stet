// The remembered hashes, which keep a blocked version's bytes out once that version is deleted.
//
// While a blocked version is stored, two sets of files refuse its bytes, unless their parent has
// them. So there are two tables to take its place:
// - Every copy in its family refuses them, if they're new to that copy and its ancestors. So its
//   hash goes in `remembered_by_family`, until the master is deleted.
// - The file that it was made in and that file's descendants refuse them, new or not. The family's
//   hash isn't enough for that, since it doesn't stop a master, or a copy that has had another
//   version with those bytes. So the hash also goes in `remembered_by_file`, until that file is
//   deleted. A version that goes with its file needs no such row, as that file had no descendants.
//
// A version that isn't blocked when it's deleted leaves nothing behind. uploads/refusals.stet reads
// both tables, and state.stet has the rules that neither forgets a hash too soon.
part of versions

// A file, and the SHA-256 of some bytes.
pub type FileHash = (FileId, Text)

spec fn Versions.is_made_in_with(self, id: Str, file: Str, sha256: Str) -> Bool {
  @row(id) is some(version) and version.made_in == file and version.sha256() == sha256
}

// Whether a blocked version with these bytes was made in this file.
pub spec fn Versions.has_blocked(self, family: Str, file: Str, sha256: Str) -> Bool {
  any id: Text {
    @is_made_in_with(id, file, sha256) and @is_blocked(family, id)
  }
}

// Whether this has the hashes that `before` had, and the deleted version's too if that was blocked.
// Its own card no longer names it.
pub spec fn Versions.remembers_deleted(
  self,
  before: Versions,
  family: Str,
  id: Str,
  deleted: Version,
) -> Bool {
  was_blocked = before.is_blocked(family, id)
  (every key: FileHash {
    (@remembered_by_file.row(key) is not none)
      == (before.remembered_by_file.row(key) is not none
        or (was_blocked and key.0 == deleted.made_in and key.1 == deleted.sha256()))
  })
    and every card: Card {
      is_its_card = card.0 == family and card.1 == deleted.sha256()
      (@remembered_by_family.row(card) is not none)
          == (before.remembered_by_family.row(card) is not none or (was_blocked and is_its_card))
        and if @withdrawn.row(card)?.version is some(named) {
          before.withdrawn.row(card)?.version == some(named) and not (named == id and is_its_card)
        }
    }
}

// For a version that's about to be deleted alone. If it's blocked, its file and its family remember
// it.
fn Versions.remember_version(edit self, family: Str, id: Str) {
  if @blocked_by(family, id) is none { return }
  version = @get(id)
  @remembered_by_file.put((version.made_in, version.sha256()), ())
  @remember_in_family(family, id)
}

// For a copy that's about to be deleted, with its versions. Its family remembers the blocked ones.
pub fn Versions.remember_copy(edit self, family: Str, file: Str) {
  claim identical(@rows, old @rows) and identical(@remembered_by_file, old @remembered_by_file)
  claim if (old self).has_sources() { broken_reference never called }
  claim every card: Card { @keeps_card(old self, card) }
  claim if (old self).has_sources() {
    every card: Card {
      (@remembered_by_family.row(card) is not none)
        == ((old @remembered_by_family).row(card) is not none
          or (card.0 == family and (old self).has_blocked(family, file, card.1)))
    }
  }

  claim if (old self).has_sources() {
    every card: Card {
      if @withdrawn.row(card)?.version is some(id) {
        (old @withdrawn).row(card)?.version == some(id)
          and not (card.0 == family and (old self).is_made_in_with(id, file, card.1))
      }
    }
  }

  spec before = self
  blocked = @blocked_among(family, @rows.all_with_key(it => it.made_in, file).keys())
  for done, id in blocked {
    invariant identical(@rows, before.rows)
      and identical(@remembered_by_file, before.remembered_by_file)
    invariant every card: Card { @keeps_card(before, card) }
    invariant every card: Card {
      (@remembered_by_family.row(card) is not none)
        == (before.remembered_by_family.row(card) is not none
          or (card.0 == family
            and blocked[..done].any(it => before.row(it)?.sha256() == some(card.1))))
    }

    invariant every card: Card {
      if @withdrawn.row(card)?.version is some(named) {
        before.withdrawn.row(card)?.version == some(named)
          and not (card.0 == family
            and blocked[..done].has(named)
            and before.row(named)?.sha256() == some(card.1))
      }
    }

    @remember_in_family(family, id)
  }
}

// For a blocked version that's about to be deleted. If it's the one that a withdrawal names, that
// stops naming it.
fn Versions.remember_in_family(edit self, family: Str, id: Str) {
  card: Card = (family, @get(id).sha256())
  @remembered_by_family.put(card, ())
  if @withdrawn.get(card) is some(found) and found.version == some(id) {
    @withdrawn.put(card, Withdrawn { ..found, version: none })
  }
}

// For a file that's about to be deleted.
pub fn Versions.forget_file(edit self, file: Str) {
  claim identical(self, Versions { ..old self, remembered_by_file: @remembered_by_file })
  claim every key: FileHash {
    @remembered_by_file.row(key)
      == if key.0 == file { none } else { (old @remembered_by_file).row(key) }
  }

  _ = @remembered_by_file.remove_range(:under(file))
}

// For a master that's about to be deleted. Its family's withdrawals go too.
pub fn Versions.forget_family(edit self, family: Str) {
  claim identical(@rows, old @rows) and identical(@remembered_by_file, old @remembered_by_file)
  claim every card: Card {
    if card.0 == family {
      @withdrawn.row(card) is none and @remembered_by_family.row(card) is none
    } else {
      @withdrawn.row(card) == (old @withdrawn).row(card)
        and @remembered_by_family.row(card) == (old @remembered_by_family).row(card)
    }
  }

  _ = @withdrawn.remove_range(:under(family))
  _ = @remembered_by_family.remove_range(:under(family))
}
