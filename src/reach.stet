// Which files a change would reach.
import ./catalog { Catalog }
import ./versions { FileId, VersionId, Versions }

// Every descendant of the file is in one of these.
pub data UpdateReach { follow: List<FileId> = [], flagged: List<FileId> = [] }

// What giving this file new bytes would do. It fails as that upload would.
pub fn of_update(files: Catalog, id: Str) -> UpdateReach {
  files.check_takes_new_bytes(id)
  var reach = UpdateReach {}, pending: List<(FileId, Bool)> = [(id, true)]
  while pending.pop() is some((parent, parent_is_updated)) {
    for (child, file) in files.copies_of(parent) {
      is_updated = parent_is_updated and file.link is :following(_)
      if is_updated { reach.follow.push(child) } else { reach.flagged.push(child) }
      pending.push((child, is_updated))
    }
  }

  reach
}

// The files that withdrawing this version would block, or does block. A version never spreads
// beyond the file that it was made in and that file's descendants.
pub fn of_withdrawal(files: Catalog, version: Str) -> List<FileId> {
  unsafe = with_descendants(files.versions, version)
  origin = files.versions.get(version).made_in
  var blocked = List<FileId>()
  var pending: List<(FileId, VersionId)> = [(origin, files.version_of(origin))]
  while pending.pop() is some((id, held)) {
    if unsafe.has(held) { blocked.push(id) }
    for (child, file) in files.copies_of(id) { pending.push((child, file.own_version() else held)) }
  }

  blocked
}

fn with_descendants(from: Versions, version: Str) -> Set<VersionId> {
  var found = Set<VersionId>(), pending: List<VersionId> = [version]
  while pending.pop() is some(id) {
    pending.append(from.edits_of(id))
    found.add(id)
  }

  found
}
