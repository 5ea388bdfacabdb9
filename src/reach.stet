// Which files a change would reach.
part proofs/reach

import ./catalog { Catalog, File, Upload }
import ./versions { FileId, VersionId, Versions, Withdrawal, broken_reference }

// Every descendant of the file is in one of these.
pub data UpdateReach { follow: List<FileId> = [], flagged: List<FileId> = [] }

// What giving this file new bytes would do. It fails as that upload would.
pub fn of_update(files: Catalog, id: Str) -> UpdateReach {
  claim succeeds == files.takes_new_bytes(id)
  claim if files.is_valid() and files.files.has(id) { broken_reference never called }
  claim if succeeds and files.is_valid() {
    every other: Text {
      result.follow.has(other) == (other != id and files.follows(other, id))
        and result.flagged.has(other)
          == (files.descends(other, id) and not files.follows(other, id))
    }
  }

  files.check_takes_new_bytes(id)
  var reach = UpdateReach {}, pending: List<(FileId, Bool)> = [(id, true)]
  while pending.pop() is some((parent, parent_is_updated)) {
    invariant if files.is_valid() { reach.is_right_so_far(files, id, pending) }
    invariant every other: Text { reach.covers(files, id, pending, other) }

    copies = files.copies_of(parent)
    for done, (child, file) in copies {
      invariant if files.is_valid() { reach.is_right_so_far(files, id, pending) }
      invariant every other: Text {
        reach.covers(files, id, pending, other) or copies[done..].any(row => row.0 == other)
      }

      is_updated = parent_is_updated and file.link is :following(_)
      if is_updated { reach.follow.push(child) } else { reach.flagged.push(child) }
      pending.push((child, is_updated))
    }
  }

  prove every other: Text {
    if files.descends(other, id) { reach.has(id, other) }
  } by {
    lists_descendants(reach, files, id, other)
  }

  reach
}

// The files that withdrawing this version would block, or does block. A version never spreads
// beyond the file that it was made in and that file's descendants.
pub fn of_withdrawal(files: Catalog, version: Str) -> List<FileId> {
  claim if files.is_valid() and files.versions.has(version) { broken_reference never called }
  claim if files.is_valid() {
    every id: Text { result.has(id) == files.is_made_from(id, version) }
  }

  unsafe = with_descendants(files.versions, version)
  origin = files.versions.get(version).made_in
  var blocked = List<FileId>()
  var pending: List<(FileId, VersionId)> = [(origin, files.version_of(origin))]
  prove every other: Text {
    if files.is_valid() and files.is_made_from(other, version) { files.descends(other, origin) }
  } by {
    catalog.stays_in_line(files, other, version)
  }

  while pending.pop() is some((id, held)) {
    invariant if files.is_valid() {
      every other in blocked { files.is_made_from(other, version) }
    }

    invariant if files.is_valid() { hold_their_versions(files, pending) }
    invariant every other: Text {
      if files.is_valid() and files.is_made_from(other, version) {
        blocked.has(other) or pending.any(it => files.descends(other, it.0))
      }
    }

    if unsafe.has(held) { blocked.push(id) }
    copies = files.copies_of(id)
    prove every other: Text {
      if other != id and files.descends(other, id) { copies.any(it => files.descends(other, it.0)) }
    } by {
      descends_through_a_copy(files, id, copies, other)
    }

    for done, (child, file) in copies {
      invariant if files.is_valid() { hold_their_versions(files, pending) }
      invariant every other: Text {
        if files.is_valid() and files.is_made_from(other, version) {
          blocked.has(other)
            or pending.any(it => files.descends(other, it.0))
            or copies[done..].any(it => files.descends(other, it.0))
        }
      }

      pending.push((child, file.own_version() else held))
    }
  }

  blocked
}

fn with_descendants(from: Versions, version: Str) -> Set<VersionId> {
  claim if from.has_sources() {
    every id: Text { result.has(id) == from.descends(id, version) }
  }

  var found = Set<VersionId>(), pending: List<VersionId> = [version]
  while pending.pop() is some(id) {
    invariant if from.has_sources() {
      every other: Text {
        if found.has(other) or pending.has(other) { from.descends(other, version) }
      }
    }

    invariant every other: Text {
      if other == version
          or (any source: Text { from.comes_from(other, source) and found.has(source) }) {
        found.has(other) or pending.has(other)
      }
    }

    pending.append(from.with_source(id))
    found.add(id)
  }

  prove every id: Text {
    if from.descends(id, version) { found.has(id) }
  } by {
    finds_descendants(from, found, version, id)
  }

  found
}
