// The terms that claims about uploads are written in, besides those in catalog_terms.stet. None of
// this runs.
part of catalog

spec fn Catalog.parent_has_bytes(self, id: Str, sha256: Str) -> Bool {
  @files.row(id)?.parent() is some(parent) and @sha256_of(parent) == some(sha256)
}

spec fn Catalog.names_parents_version(self, id: Str, upload: Upload) -> Bool {
  @files.row(id)?.parent() is some(parent)
    and @held(parent) is some(offered)
    and upload.named.has(offered)
}

// Whether the version has these bytes, and was made in this file or an ancestor.
spec fn Catalog.is_earlier_upload(self, id: Str, version: Str, sha256: Str) -> Bool {
  @is_in_line(id, version) and @versions.row(version)?.sha256() == some(sha256)
}

pub spec fn Catalog.knows_bytes(self, id: Str, sha256: Str) -> Bool {
  any version: Text { @is_earlier_upload(id, version, sha256) }
}

// Whether it's an earlier upload that no other repeats.
spec fn Catalog.is_latest_upload(self, id: Str, version: Str, sha256: Str) -> Bool {
  @is_earlier_upload(id, version, sha256) and not any later: Text {
    @is_earlier_upload(id, later, sha256) and @versions.repeats(later, version)
  }
}

// Whether `ids` are just those, so that each earlier upload has one of them descended from it.
spec fn Catalog.are_latest_uploads(self, id: Str, sha256: Str, ids: [VersionId]) -> Bool {
  (every version: Text { ids.has(version) == @is_latest_upload(id, version, sha256) })
    and (if ids.size > 1 { ids[0] != ids[1] })
    and every saved: Text {
      if @is_valid() and @is_earlier_upload(id, saved, sha256) {
        ids.any(latest => @versions.descends(latest, saved))
      }
    }
}

// Whether the version has other bytes, and was made in this file after an earlier upload of these.
spec fn Catalog.is_later_card(self, id: Str, version: Str, sha256: Str) -> Bool {
  @versions.row(version) is some(stored)
    and stored.made_in == id
    and stored.sha256() != sha256
    and any saved: Text { @is_earlier_upload(id, saved, sha256) and saved < version }
}

spec fn Catalog.is_named_source(self, id: Str, version: Str, upload: Upload) -> Bool {
  upload.named.has(version) and not @is_later_card(id, version, upload.content.sha256)
}

// Whether an earlier upload of these bytes is descended from the version.
spec fn Catalog.bytes_descend_from(self, id: Str, sha256: Str, version: Str) -> Bool {
  any saved: Text {
    @is_earlier_upload(id, saved, sha256) and @versions.descends(saved, version)
  }
}

// Whether the version was made in a file of the same site as this one.
spec fn Catalog.is_made_at_site_of(self, id: Str, version: Str) -> Bool {
  @versions.row(version) is some(stored)
    and @files.row(stored.made_in) is some(home)
    and @files.row(id) is some(file)
    and site_of(home.path) == site_of(file.path)
}

spec fn Catalog.can_name(self, id: Str, named: [VersionId]) -> Bool {
  every source in named { @is_in_line(id, source) }
}

spec fn Catalog.is_any_blocked(self, id: Str, named: [VersionId]) -> Bool {
  any source in named { @versions.is_blocked(@family(id), source) }
}

// Whether the upload would count as an edit of what the file has, if it hadn't its parent's bytes.
spec fn Catalog.is_edit(self, id: Str, upload: Upload) -> Bool {
  if not upload.named.is_empty() { return false }
  file = @files.row(id) else return false
  match file.link {
    :master(_) => false
    :edited(_) => not @knows_bytes(id, upload.content.sha256)
    :following(_) => @held(id) is some(followed) and not any saved: Text {
      @is_earlier_upload(id, saved, upload.content.sha256)
        and (saved < followed or @versions.row(saved)?.made_in != some(id))
    }
  }
}

// Whether the upload would give the file this version, if it hadn't its parent's bytes.
spec fn Catalog.brings_back(self, id: Str, version: Str, upload: Upload) -> Bool {
  if @is_edit(id, upload) and not (@held(id) is some(held) and @versions.descends(version, held)) {
    return false
  }

  (every source: Text {
    if @is_named_source(id, source, upload) { @versions.descends(version, source) }
  })
    and @is_latest_upload(id, version, upload.content.sha256)
    and every other: Text {
      if @is_latest_upload(id, other, upload.content.sha256) { other == version }
    }
}

spec fn Catalog.brings_back_any(self, id: Str, upload: Upload) -> Bool {
  any version: Text { @brings_back(id, version, upload) }
}

// Whether these are all that the upload has to be descended from.
spec fn Catalog.are_sources_of(self, id: Str, upload: Upload, sources: Sources) -> Bool {
  sources.edit_of == (if @is_edit(id, upload) { @held(id) } else { none })
    and @is_edit(id, upload) == (sources.edit_of is not none)
    and sources.made_from == upload.named.filter(it => @is_named_source(id, it, upload))
    and @are_latest_uploads(id, upload.content.sha256, sources.repeats)
    and every version: Text {
      sources.made_from.has(version) == @is_named_source(id, version, upload)
    }
}

// Whether `made` has the sources that it should, as the upload's version.
spec fn Catalog.has_right_sources(self, id: Str, upload: Upload, made: Version) -> Bool {
  made.edit_of == (if @is_edit(id, upload) { @held(id) } else { none })
    and made.made_from == upload.named.filter(it => @is_named_source(id, it, upload))
    and every version: Text {
      made.repeats.has(version) == @is_latest_upload(id, version, upload.content.sha256)
    }
}

// Whether this file or an ancestor remembers the hash.
spec fn Catalog.is_remembered_by_lineage(self, id: Str, sha256: Str) -> Bool {
  any file: Text {
    @descends(id, file) and @versions.remembered_by_file.row((file, sha256)) is not none
  }
}

// Whether the file would refuse these bytes whatever it named, if they weren't its parent's.
spec fn Catalog.refuses_bytes(self, id: Str, sha256: Str) -> Bool {
  if @is_withdrawn(id, sha256) or @is_remembered_by_lineage(id, sha256) { return true }
  if not @knows_bytes(id, sha256) {
    return @files.row(id)?.parent() is not none and @has_blocked_bytes(id, sha256)
  }

  any version: Text {
    @is_earlier_upload(id, version, sha256) and @versions.is_blocked(@family(id), version)
  }
}

// Whether the file would refuse the upload, if it hadn't its parent's bytes or a bad source.
spec fn Catalog.refuses(self, id: Str, upload: Upload) -> Bool {
  @refuses_bytes(id, upload.content.sha256)
    or @is_any_blocked(id, upload.named)
    or (@is_edit(id, upload) and @is_blocked(id))
    or (not @brings_back_any(id, upload) and @versions.count_made_in(id) >= 10_000)
}

pub spec fn Catalog.takes_new_bytes(self, id: Str, named: [VersionId]) -> Bool {
  is_copy = @files.row(id)?.parent() is not none
  @can_name(id, named)
    and not @is_any_blocked(id, named)
    and not (named.is_empty() and is_copy and @is_blocked(id))
    and @versions.count_made_in(id) < 10_000
}

// Whether `other` is as it should be, after the file `id` has been written to.
pub spec fn Catalog.is_reached_rightly(self, before: Catalog, id: Str, other: Str) -> Bool {
  if not before.descends(other, id) { return @is_as_before(before, other) }
  if before.follows(other, id) {
    return @held(other) == @held(id) and @is_flagged(other) == @is_flagged(id)
  }

  // It's an edited copy, or is descended from one. A write of an earlier version may clear its
  // flag.
  is_new_version = @held(id) is some(version) and before.versions.row(version) is none
  is_first_miss = @held(id) != before.held(id) and not before.is_flagged(other)
  @held(other) == before.held(other)
    and @sha256_of(other) == before.sha256_of(other)
    and @is_blocked(other) == before.is_blocked(other)
    and if is_new_version or is_first_miss { @is_flagged(other) }
}
