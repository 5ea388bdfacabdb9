// Which uploads are refused.
part of catalog

fn bad_source_error() -> error.Error {
  error.conflict("A source has to have been made in this file or an ancestor.", code: "bad_source")
}

// Only those versions can be named, since any other might go with its file while this one is left.
fn Catalog.check_can_name(self, id: Str, named: [VersionId]) {
  claim succeeds == @can_name(id, named)
  claim if @is_valid() and @files.has(id) { broken_reference never called }

  if named.is_empty() { return }
  line = @lineage(id)
  if not named.all(it => @versions.has(it) and line.has(@versions.get(it).made_in)) {
    fail bad_source_error()
  }
}

// Whether a blocked version in this family has these bytes, or had when it was deleted.
fn Catalog.is_blocked_in(self, family: Str, sha256: Str) -> Bool {
  claim if @is_valid() { result == @family_has_blocked_bytes(family, sha256) }
  claim if @is_valid() { broken_reference never called }

  if @versions.deleted_while_blocked.has((family, sha256)) { return true }

  // Many files may have the same bytes, and most families have nothing to look for.
  @versions.has_withdrawals(family)
    and @versions.blocked_among(family, @versions.with_sha256(sha256))
      .any(version => @family_of_version(version) == family)
}

// Whether a blocked version with these bytes was deleted from this file or an ancestor. The
// family's memory of it isn't enough: that doesn't stop a master, or a copy that has other such
// versions.
fn Catalog.had_blocked_version(self, id: Str, sha256: Str) -> Bool {
  claim result == @lost_blocked_version(id, sha256)
  claim if @is_valid() and @files.has(id) { broken_reference never called }

  @lineage(id).any(file => @versions.refused_by_file.has((file, sha256)))
}

pub fn Catalog.check_takes_new_bytes(self, id: Str, named: [VersionId]) {
  claim if @is_valid() { succeeds == @takes_new_bytes(id, named) }

  @check_can_name(id, named)
  family = @family_of(id)
  @versions.refuse_if_any_blocked(family, named)

  // An edit of a blocked version would be blocked too, and would keep the copy from getting the
  // correction.
  if @edit_of(id, named, []) is some(source) { @versions.refuse_if_blocked(family, source) }
  @versions.refuse_if_full(id)
}
