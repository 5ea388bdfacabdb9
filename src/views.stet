// What clients are told about files and versions.
import json { Json }
import server/http
import ./catalog { Catalog }
import ./versions { Withdrawn }

type Status = master | following | edited

data FileRef { id: Text, path: Text }

data WithdrawalView { version: Text, reason: Text, at: Moment }

pub data FileView {
  id: Text,
  path: Text,
  status: Status,
  copied_from: FileRef?,
  flagged_by: FileRef?,
  blocked_by: WithdrawalView?,
  version: Text,
  size: Int,
  sha256: Text,
}

pub FileView is Json { writes_null = true }

fn file_ref(from: Catalog, id: Str) -> FileRef { FileRef { id, path: from.get(id).path } }

// Once the version that head office named is deleted, this names another with the same bytes.
fn blocked_by(from: Catalog, file_id: Str, version_id: Str) -> WithdrawalView? {
  family = from.family_of(file_id)
  found = try from.versions.blocked_by(family, version_id)
  Withdrawn { withdrawal, version: named } = from.versions.withdrawn.get(
    (family, from.versions.get(found).sha256())
  ) else panic("blocked_by finds withdrawn bytes")
  WithdrawalView { version: named else found, reason: withdrawal.reason, at: withdrawal.at }
}

pub fn file(from: Catalog, id: Str) -> FileView {
  claim from.held(id) == some(result.version) and from.sha256_of(id) == some(result.sha256)
  claim (result.flagged_by is not none) == from.is_flagged(id)
  claim (result.blocked_by is not none) == from.is_blocked(id)
  claim (result.status is :edited) == from.is_edited(id)
  claim (result.status is :master) == (result.copied_from is none)

  // It names the parent by the path that that has now.
  claim result.copied_from?.id == from.files.row(id)?.parent()
  claim if result.copied_from is some(parent) {
    from.files.row(parent.id)?.path == some(parent.path)
  }

  stored = from.get(id)
  version_id = from.version_of(id)
  held = from.versions.get(version_id)
  FileView {
    id,
    path: stored.path,
    status: match stored.link {
      :master(_) => :master
      :following(_) => :following
      :edited(_) => :edited
    },
    copied_from: stored.parent().map(parent => file_ref(from, parent)),
    flagged_by: from.flagged_by(id).map(cause => file_ref(from, cause)),
    blocked_by: blocked_by(from, id, version_id),
    version: version_id,
    size: held.size(),
    sha256: held.sha256(),
  }
}

pub data VersionView {
  id: Text,
  made_in: FileRef,
  made_at: Moment,
  edit_of: Text?,
  made_from: List<Text>,
  repeats: List<Text>,
  blocked_by: WithdrawalView?,
  size: Int,
  sha256: Text,
}

pub VersionView is Json { writes_null = true }

pub fn version(from: Catalog, id: Str) -> VersionView {
  stored = from.versions.get(id)
  VersionView {
    id,
    made_in: file_ref(from, stored.made_in),
    made_at: stored.made_at,
    edit_of: stored.edit_of,
    made_from: stored.made_from,
    repeats: stored.repeats,
    blocked_by: blocked_by(from, stored.made_in, id),
    size: stored.size(),
    sha256: stored.sha256(),
  }
}

type PageSize = Int where 1 <= it <= 200

// `from` is the `next` of the page before.
pub data Paging is http.Query { from: Text = "", limit: PageSize = 50 }
