// Which files a change would reach.
part proofs/reach

import ./catalog {
  Catalog, File, Upload, card_is_bytes_in_family, family_has_a_master, new_bytes_need_a_version,
  stays_in_line,
}
import ./versions { FileId, VersionId, Withdrawal, broken_reference }

// Every descendant of the file is in one of these.
pub data UpdateReach { follow: List<FileId> = [], flagged: List<FileId> = [] }

// What giving this file new bytes, with these sources, would do. It fails as that upload would.
pub fn of_update(catalog: Catalog, id: Str, named: [VersionId]) -> UpdateReach {
  claim if catalog.is_valid() { succeeds == catalog.takes_new_bytes(id, named) }
  claim if catalog.is_valid() and catalog.files.has(id) { broken_reference never called }
  claim if succeeds and catalog.is_valid() {
    every other: Text {
      result.follow.has(other) == (other != id and catalog.follows(other, id))
        and result.flagged.has(other)
          == (catalog.descends(other, id) and not catalog.follows(other, id))
    }
  }

  catalog.check_takes_new_bytes(id, named)
  var reach = UpdateReach {}, pending: List<(FileId, Bool)> = [(id, true)]
  while pending.pop() is some((parent, parent_is_updated)) {
    invariant if catalog.is_valid() { reach.is_right_so_far(catalog, id, pending) }
    invariant every other: Text { reach.covers(catalog, id, pending, other) }

    copies = catalog.copies_of(parent)
    for done, (child, file) in copies {
      invariant if catalog.is_valid() { reach.is_right_so_far(catalog, id, pending) }
      invariant every other: Text {
        reach.covers(catalog, id, pending, other) or copies[done..].any(row => row.0 == other)
      }

      is_updated = parent_is_updated and file.link is :following(_)
      if is_updated { reach.follow.push(child) } else { reach.flagged.push(child) }
      pending.push((child, is_updated))
    }
  }

  prove every other: Text {
    if catalog.descends(other, id) { reach.has(id, other) }
  } by {
    lists_descendants(reach, catalog, id, other)
  }

  reach
}

// The files that withdrawing this version would block, or does block.
pub fn of_withdrawal(catalog: Catalog, version: Str) -> List<FileId> {
  claim if catalog.is_valid() and catalog.versions.has(version) { broken_reference never called }
  claim if catalog.is_valid() {
    every id: Text { result.has(id) == catalog.descends_from_card(id, version) }
  }

  // A version never spreads beyond the file that it was made in and that file's descendants. So the
  // rest of the family only matters if another version has the same bytes.
  stored = catalog.versions.get(version)
  is_unique = catalog.versions.with_sha256(stored.sha256()) == [version]
  top = if is_unique { stored.made_in } else { catalog.family_of(stored.made_in) }

  reached = with_descendants(catalog, top)
  hashes = Set.of([stored.sha256()])
  unsafe = Set.of(catalog.versions.descended_among(reached.map(it => it.1), hashes))
  prove every id: Text {
    if catalog.is_valid() {
      catalog.descends_from_card(id, version)
        == (catalog.descends(id, top)
          and catalog.held(id) is some(held)
          and catalog.versions.descends_from_bytes(held, stored.sha256()))
    }
  } by {
    card_is_bytes_in_family(catalog, id, version, stored)
    family_has_a_master(catalog, stored.made_in)
    if catalog.files.row(id) is not none { family_has_a_master(catalog, id) }
    if catalog.descends_from_version(id, version) { stays_in_line(catalog, id, version) }
  }

  reached.filter(it => unsafe.has(it.1)).map(it => it.0)
}

// This file and its descendants, each with the version that it has.
fn with_descendants(catalog: Catalog, top: Str) -> List<(FileId, VersionId)> {
  claim if catalog.is_valid() and catalog.files.has(top) { broken_reference never called }
  claim if catalog.is_valid() { hold_their_versions(catalog, top, result) }
  claim every id: Text {
    if catalog.descends(id, top) { result.any(it => it.0 == id) }
  }

  var found = List<(FileId, VersionId)>()
  var pending: List<(FileId, VersionId)> = [(top, catalog.version_of(top))]
  while pending.pop() is some((id, held)) {
    invariant if catalog.is_valid() {
      hold_their_versions(catalog, top, found) and hold_their_versions(catalog, top, pending)
    }

    invariant every other: Text {
      if catalog.descends(other, top) {
        found.any(it => it.0 == other) or pending.any(it => catalog.descends(other, it.0))
      }
    }

    found.push((id, held))
    copies = catalog.copies_of(id)
    prove every other: Text {
      if other != id and catalog.descends(other, id) {
        copies.any(it => catalog.descends(other, it.0))
      }
    } by {
      descends_through_a_copy(catalog, id, copies, other)
    }

    for done, (child, file) in copies {
      invariant if catalog.is_valid() { hold_their_versions(catalog, top, pending) }
      invariant every other: Text {
        if catalog.descends(other, top) {
          found.any(it => it.0 == other)
            or pending.any(it => catalog.descends(other, it.0))
            or copies[done..].any(it => catalog.descends(other, it.0))
        }
      }

      pending.push((child, file.own_version() else held))
    }
  }

  found
}
