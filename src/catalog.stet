// The files: where each one is, and which version it has.
import server/attachments
import server/store
import ./paths { FilePath }
import ./versions { FileId, VersionId, Versions }

// A master has a version of its own.
pub type Link = master(VersionId)

pub data File { path: FilePath, link: Link }

pub data FileIndexes { path: store.Index<Text> }

pub FileIndexes is store.Indexes<FileId, File> {
  fn add_keys(edit self, _id: FileId, file: File) { @path.add_unique(file.path) }
}

pub type Catalog {
  pub readonly files: store.Table<FileId, File, store.InMemory, FileIndexes> = store.Table(),
  pub readonly versions: Versions = Versions(),
}

pub Catalog is store.Tables

pub fn Catalog.new() -> Catalog { Catalog {} }

pub fn Catalog.find(self, path: Str) -> FileId? { @files.find(it => it.path, path)?.0 }

pub fn Catalog.get(self, id: Str) -> File {
  @files.get(id) else panic("a file is kept for as long as anything refers to it")
}

pub fn Catalog.version_of(self, id: Str) -> VersionId {
  match @get(id).link {
    :master(version) => version
  }
}

// Bytes that have arrived, and the id that they get if they're a new version.
pub data Upload { content: attachments.File, new_id: VersionId, at: Moment }

pub fn Catalog.add_master(edit self, id: Str, path: FilePath, upload: Upload) {
  @versions.add(upload.new_id, id, none, upload.content, upload.at)
  @files.insert(id, File { path, link: :master(upload.new_id) })
}

pub fn Catalog.write(edit self, id: Str, upload: Upload) {
  file = @get(id)
  @versions.add(upload.new_id, id, none, upload.content, upload.at)
  @files.put(id, File { ..file, link: :master(upload.new_id) })
}
