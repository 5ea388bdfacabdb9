// What clients are told about files and versions.
import json { Json }
import ./catalog { Catalog }

pub data FileView { id: Text, path: Text, version: Text, size: Int, sha256: Text }
pub FileView is Json { writes_null = true }

pub fn file(from: Catalog, id: Str) -> FileView {
  version_id = from.version_of(id)
  version = from.versions.get(version_id)
  FileView {
    id,
    path: from.get(id).path,
    version: version_id,
    size: version.size(),
    sha256: version.sha256(),
  }
}
