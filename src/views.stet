// What clients are told about files and versions.
import json { Json }
import ./catalog { Catalog }
import ./versions { Card, FileId, VersionId, Withdrawn, broken_reference }

type Status = master | following | edited

data FileRef { id: Text, path: Text }

data WithdrawalView { version: Text, reason: Text, at: Moment }

pub data FileView {
  id: Text,
  path: Text,
  status: Status,
  copied_from: FileRef?,
  flagged_by: FileRef?,
  blocked_by: WithdrawalView?,
  version: Text,
  size: Int,
  sha256: Text,
}

pub FileView is Json { writes_null = true }

fn file_ref(catalog: Catalog, id: Str) -> FileRef { FileRef { id, path: catalog.get(id).path } }

// Once the version that head office named is deleted, this names `blocker`, which has the same
// bytes.
fn withdrawal_view(catalog: Catalog, file_id: Str, blocker: Str) -> WithdrawalView {
  card: Card = (catalog.family_of(file_id), catalog.versions.get(blocker).sha256())
  Withdrawn { withdrawal, version: named } =
    catalog.versions.withdrawn.get(card) else panic("a blocker has withdrawn bytes")
  WithdrawalView { version: named else blocker, reason: withdrawal.reason, at: withdrawal.at }
}

spec fn FileView.describes(self, catalog: Catalog, id: Str) -> Bool {
  catalog.held(id) == some(@version)
    and catalog.sha256_of(id) == some(@sha256)
    and (@flagged_by is not none) == catalog.is_flagged(id)
    and (@blocked_by is not none) == catalog.is_blocked(id)
    and (@status is :edited) == catalog.is_edited(id)
    and (@status is :master) == (@copied_from is none)
    // It names the parent by the path that that has now.
    and @copied_from?.id == catalog.files.row(id)?.parent()
    and if @copied_from is some(parent) { catalog.files.row(parent.id)?.path == some(parent.path) }
}

pub fn file(catalog: Catalog, id: Str) -> FileView {
  claim result.describes(catalog, id)

  file_view(catalog, id, catalog.versions.blocked_by(catalog.family_of(id), catalog.version_of(id)))
}

pub fn files(catalog: Catalog, ids: [FileId]) -> List<FileView> {
  claim result.size == ids.size
  claim if catalog.is_valid() {
    every at in 0..ids.size { result[at].describes(catalog, ids[at]) }
  }

  claim if catalog.is_valid() and ids.all(id => catalog.files.has(id)) {
    broken_reference never called
  }

  blockers = catalog.blockers(ids)
  ids.map(id => file_view(catalog, id, blockers.get(id)))
}

fn file_view(catalog: Catalog, id: Str, blocker: VersionId?) -> FileView {
  claim if catalog.is_right_blocker(id, blocker) { result.describes(catalog, id) }
  claim if catalog.is_valid() and catalog.is_right_blocker(id, blocker) {
    broken_reference never called
  }

  stored = catalog.get(id)
  version_id = catalog.version_of(id)
  held = catalog.versions.get(version_id)
  FileView {
    id,
    path: stored.path,
    status: match stored.link {
      :master(_) => :master
      :following(_) => :following
      :edited(_) => :edited
    },
    copied_from: stored.parent().map(parent => file_ref(catalog, parent)),
    flagged_by: catalog.flagged_by(id).map(cause => file_ref(catalog, cause)),
    blocked_by: blocker.map(it => withdrawal_view(catalog, id, it)),
    version: version_id,
    size: held.size(),
    sha256: held.sha256(),
  }
}

pub data VersionView {
  id: Text,
  made_in: FileRef,
  made_at: Moment,
  edit_of: Text?,
  made_from: List<Text>,
  repeats: List<Text>,
  blocked_by: WithdrawalView?,
  size: Int,
  sha256: Text,
}

pub VersionView is Json { writes_null = true }

pub fn version(catalog: Catalog, id: Str) -> VersionView {
  version_view(catalog, id, catalog.versions.blocked_by(catalog.family_of_version(id), id))
}

// These were all made in that file.
pub fn history(catalog: Catalog, file_id: Str, ids: [VersionId]) -> List<VersionView> {
  claim if catalog.is_valid()
      and catalog.files.has(file_id)
      and ids.all(id => catalog.versions.has(id)) {
    broken_reference never called
  }

  blockers = catalog.versions.blockers(catalog.family_of(file_id), ids)
  ids.map(id => version_view(catalog, id, blockers.get(id) else none))
}

fn version_view(catalog: Catalog, id: Str, blocker: VersionId?) -> VersionView {
  claim if catalog.is_valid()
      and catalog.versions.has(id)
      and (blocker is not some(it) or catalog.versions.has(it)) {
    broken_reference never called
  }

  stored = catalog.versions.get(id)
  VersionView {
    id,
    made_in: file_ref(catalog, stored.made_in),
    made_at: stored.made_at,
    edit_of: stored.edit_of,
    made_from: stored.made_from,
    repeats: stored.repeats,
    blocked_by: blocker.map(it => withdrawal_view(catalog, stored.made_in, it)),
    size: stored.size(),
    sha256: stored.sha256(),
  }
}
