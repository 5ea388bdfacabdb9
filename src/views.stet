// What clients are told about files and versions.
import json { Json }
import ./catalog { Catalog }

type Status = master | following | edited

data FileRef { id: Text, path: Text }

pub data FileView {
  id: Text,
  path: Text,
  status: Status,
  copied_from: FileRef?,
  flagged_by: FileRef?,
  version: Text,
  size: Int,
  sha256: Text,
}

pub FileView is Json { writes_null = true }

fn file_ref(from: Catalog, id: Str) -> FileRef { FileRef { id, path: from.get(id).path } }

pub fn file(from: Catalog, id: Str) -> FileView {
  stored = from.get(id)
  version_id = from.version_of(id)
  version = from.versions.get(version_id)
  FileView {
    id,
    path: stored.path,
    status: match stored.link {
      :master(_) => :master
      :following(_) => :following
      :edited(_) => :edited
    },
    copied_from: stored.parent().map(parent => file_ref(from, parent)),
    flagged_by: from.flagged_by(id).map(cause => file_ref(from, cause)),
    version: version_id,
    size: version.size(),
    sha256: version.sha256(),
  }
}
