// That describing or downloading what's in a valid catalog never panics. These never run.
//
// A function that uses an index or adds a row may reach one of the store's own panics, so it claims
// only that it never calls `broken_reference`.
import ../catalog { Catalog }
import ../views

pub fn read_file(files: Catalog, id: Str) {
  proved require files.is_valid() and files.files.has(id)
  claim never panics

  _ = views.file(files, id)
  _ = files.file_content(id)
}

pub fn read_version(files: Catalog, id: Str) {
  proved require files.is_valid() and files.versions.has(id)
  claim never panics

  _ = views.version(files, id)
  _ = files.get(files.versions.get(id).made_in)
  _ = files.version_content(id)
}
