// That describing or downloading what's in a valid catalog never panics. These never run.
//
// A function that uses an index or adds a row may reach one of the store's own panics, so it claims
// only that it never calls `broken_reference`.
import ../catalog { Catalog }
import ../views

pub fn read_file(catalog: Catalog, id: Str) {
  proved require catalog.is_valid() and catalog.files.has(id)
  claim never panics

  _ = views.file(catalog, id)
  _ = catalog.file_content(id)
}

pub fn read_version(catalog: Catalog, id: Str) {
  proved require catalog.is_valid() and catalog.versions.has(id)
  claim never panics

  _ = views.version(catalog, id)
  _ = catalog.get(catalog.versions.get(id).made_in)
  _ = catalog.version_content(id)
}
