// Which uploads are refused.
//
// The error depends on the order of these steps, and on no other order:
// 1. A source that can't be named gets 409 `bad_source`.
// 2. A copy that's given its parent's bytes is accepted, and skips the rest.
// 3. Blocked bytes, a blocked source or an edit of a blocked copy get 403 `blocked`.
// 4. A new version in a file that's full gets 409 `too_many_versions`.
part of catalog

fn bad_source_error() -> error.Error {
  error.conflict("A source has to have been made in this file or an ancestor.", code: "bad_source")
}

// Only those versions can be named, since any other might go with its file while this one is left.
fn Catalog.check_can_name(self, id: Str, named: [VersionId]) {
  claim succeeds == @can_name(id, named)
  claim if @is_valid() and @files.has(id) { broken_reference never called }

  if named.is_empty() { return }
  line = @lineage(id)
  if not named.all(it => @versions.has(it) and line.has(@versions.get(it).made_in)) {
    fail bad_source_error()
  }
}

fn Catalog.refuse_if_blocked(self, id: Str, upload: Upload, sources: Sources) {
  proved require @can_name(id, upload.named) and @are_sources_of(id, upload, sources)
  claim if @is_valid() {
    fails
      == (@refuses_bytes(id, upload.content.sha256)
        or @is_any_blocked(id, upload.named)
        or (@is_edit(id, upload) and @is_blocked(id)))
  }

  claim if @is_withdrawn(id, upload.content.sha256) { fails }
  claim if @is_valid() and @files.has(id) { broken_reference never called }

  family = @family_of(id)
  prove if @is_valid() { @held(id) is some(held) and @is_in_line(id, held) } by {
    held_is_in_line(self, id)
  }

  @refuse_blocked_bytes(id, family, upload.content.sha256, sources.repeats)
  @refuse_blocked_sources(family, upload.named, sources.edit_of)
}

// `repeats` are the latest versions with these bytes that were made in this file or an ancestor.
fn Catalog.refuse_blocked_bytes(self, id: Str, family: Str, sha256: Str, repeats: [VersionId]) {
  proved require family == @family(id) and @files.row(id) is not none
  proved require @are_latest_uploads(id, sha256, repeats)
  claim if @is_valid() { fails == @refuses_bytes(id, sha256) }
  claim if @is_withdrawn(id, sha256) { fails }
  claim if @is_valid() { broken_reference never called }

  @versions.refuse_if_withdrawn(family, sha256)
  if @lineage_remembers(id, sha256) { fail versions.blocked_error() }
  prove if repeats.size > 0 { @is_latest_upload(id, repeats[0], sha256) }

  // A master may take bytes that are only blocked by descent, since they may be the correction.
  if repeats.is_empty() and family != id and @is_blocked_in(family, sha256) {
    fail versions.blocked_error()
  }

  for version in repeats { @versions.refuse_if_blocked(family, version) }
  prove every saved: Text {
    if @is_valid() and @is_earlier_upload(id, saved, sha256) {
      not @versions.is_blocked(family, saved)
    }
  } by {
    versions.blocks_are_inherited(@versions, family, [saved], repeats)
  }
}

// Every version that was named counts here, even one that wouldn't become a source.
fn Catalog.refuse_blocked_sources(self, family: Str, named: [VersionId], edit_of: VersionId?) {
  @versions.refuse_if_any_blocked(family, named)

  // An edit of a blocked version would be blocked too, and would keep the copy from getting the
  // correction.
  if edit_of is some(source) { @versions.refuse_if_blocked(family, source) }
}

// For a preview. It fails as an upload would whose bytes are new to the family.
pub fn Catalog.check_takes_new_bytes(self, id: Str, named: [VersionId]) {
  claim if @is_valid() { succeeds == @takes_new_bytes(id, named) }

  @check_can_name(id, named)
  @refuse_blocked_sources(@family_of(id), named, @edit_of(id, named, []))
  @versions.refuse_if_full(id)
}

// Whether a blocked version in this family has these bytes, or the family remembers their hash.
fn Catalog.is_blocked_in(self, family: Str, sha256: Str) -> Bool {
  claim if @is_valid() { result == @family_has_blocked_bytes(family, sha256) }
  claim if @is_valid() { broken_reference never called }

  if @versions.remembered_by_family.has((family, sha256)) { return true }

  // Many files may have the same bytes, and most families have nothing to look for.
  @versions.has_withdrawals(family)
    and @versions.blocked_among(family, @versions.with_sha256(sha256))
      .any(version => @family_of_version(version) == family)
}

// Whether this file or an ancestor remembers the hash (remembered_hashes.stet).
fn Catalog.lineage_remembers(self, id: Str, sha256: Str) -> Bool {
  claim result == @is_remembered_by_lineage(id, sha256)
  claim if @is_valid() and @files.has(id) { broken_reference never called }

  @lineage(id).any(file => @versions.remembered_by_file.has((file, sha256)))
}
