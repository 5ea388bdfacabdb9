// Which files a change would reach.
part proofs/reach

import ./catalog { Catalog, File, Upload }
import ./versions { FileId, VersionId, Withdrawal, broken_reference }

// Every descendant of the file is in one of these.
pub data UpdateReach { follow: List<FileId> = [], flagged: List<FileId> = [] }

// What giving this file new bytes, with these sources, would do. It fails as that upload would.
pub fn of_update(files: Catalog, id: Str, named: [VersionId]) -> UpdateReach {
  claim if files.is_valid() { succeeds == files.takes_new_bytes(id, named) }
  claim if files.is_valid() and files.files.has(id) { broken_reference never called }
  claim if succeeds and files.is_valid() {
    every other: Text {
      result.follow.has(other) == (other != id and files.follows(other, id))
        and result.flagged.has(other)
          == (files.descends(other, id) and not files.follows(other, id))
    }
  }

  files.check_takes_new_bytes(id, named)
  var reach = UpdateReach {}, pending: List<(FileId, Bool)> = [(id, true)]
  while pending.pop() is some((parent, parent_is_updated)) {
    invariant if files.is_valid() { reach.is_right_so_far(files, id, pending) }
    invariant every other: Text { reach.covers(files, id, pending, other) }

    copies = files.copies_of(parent)
    for done, (child, file) in copies {
      invariant if files.is_valid() { reach.is_right_so_far(files, id, pending) }
      invariant every other: Text {
        reach.covers(files, id, pending, other) or copies[done..].any(row => row.0 == other)
      }

      is_updated = parent_is_updated and file.link is :following(_)
      if is_updated { reach.follow.push(child) } else { reach.flagged.push(child) }
      pending.push((child, is_updated))
    }
  }

  prove every other: Text {
    if files.descends(other, id) { reach.has(id, other) }
  } by {
    lists_descendants(reach, files, id, other)
  }

  reach
}

// The files that withdrawing this version would block, or does block.
pub fn of_withdrawal(files: Catalog, version: Str) -> List<FileId> {
  claim if files.is_valid() and files.versions.has(version) { broken_reference never called }
  claim if files.is_valid() {
    every id: Text { result.has(id) == files.descends_from_card(id, version) }
  }

  // A version never spreads beyond the file that it was made in and that file's descendants. So the
  // rest of the family only matters if another version has the same bytes.
  stored = files.versions.get(version)
  is_unique = files.versions.with_sha256(stored.sha256()) == [version]
  top = if is_unique { stored.made_in } else { files.family_of(stored.made_in) }

  reached = with_descendants(files, top)
  hashes = Set.of([stored.sha256()])
  unsafe = Set.of(files.versions.descended_among(reached.map(it => it.1), hashes))
  prove every id: Text {
    if files.is_valid() {
      files.descends_from_card(id, version)
        == (files.descends(id, top)
          and files.held(id) is some(held)
          and files.versions.descends_from_bytes(held, stored.sha256()))
    }
  } by {
    catalog.card_is_bytes_in_family(files, id, version, stored)
    catalog.family_has_a_master(files, stored.made_in)
    if files.files.row(id) is not none { catalog.family_has_a_master(files, id) }
    if files.descends_from_version(id, version) { catalog.stays_in_line(files, id, version) }
  }

  reached.filter(it => unsafe.has(it.1)).map(it => it.0)
}

// This file and its descendants, each with the version that it has.
fn with_descendants(files: Catalog, top: Str) -> List<(FileId, VersionId)> {
  claim if files.is_valid() and files.files.has(top) { broken_reference never called }
  claim if files.is_valid() { hold_their_versions(files, top, result) }
  claim every id: Text {
    if files.descends(id, top) { result.any(it => it.0 == id) }
  }

  var found = List<(FileId, VersionId)>()
  var pending: List<(FileId, VersionId)> = [(top, files.version_of(top))]
  while pending.pop() is some((id, held)) {
    invariant if files.is_valid() {
      hold_their_versions(files, top, found) and hold_their_versions(files, top, pending)
    }

    invariant every other: Text {
      if files.descends(other, top) {
        found.any(it => it.0 == other) or pending.any(it => files.descends(other, it.0))
      }
    }

    found.push((id, held))
    copies = files.copies_of(id)
    prove every other: Text {
      if other != id and files.descends(other, id) { copies.any(it => files.descends(other, it.0)) }
    } by {
      descends_through_a_copy(files, id, copies, other)
    }

    for done, (child, file) in copies {
      invariant if files.is_valid() { hold_their_versions(files, top, pending) }
      invariant every other: Text {
        if files.descends(other, top) {
          found.any(it => it.0 == other)
            or pending.any(it => files.descends(other, it.0))
            or copies[done..].any(it => files.descends(other, it.0))
        }
      }

      pending.push((child, file.own_version() else held))
    }
  }

  found
}
