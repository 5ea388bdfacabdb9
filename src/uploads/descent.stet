// Which version an upload gets, and what that's descended from.
part of catalog

// Bytes that this file or an ancestor has had before are that same version again. Otherwise anyone
// who had saved a version could get round its withdrawal by uploading it. If they may be any of
// several versions, or are made from another too, a new one is descended from them all.
fn Catalog.version_for(edit self, id: Str, upload: Upload) -> VersionId {
  proved require @can_name(id, upload.named)
  spec sha256 = upload.content.sha256
  claim if succeeds { @versions.row(result)?.sha256() == some(sha256) }
  claim if (old self).is_valid() { fails == (old self).refuses(id, upload) }
  claim if (old self).is_withdrawn(id, sha256) { fails }
  claim if (old self).is_valid() and (old @files).has(id) { broken_reference never called }
  claim if succeeds and (old self).is_valid() {
    @is_valid() and @is_in_line(id, result) and not @versions.is_blocked(@family(id), result)
  }

  claim if succeeds and (old self).is_valid() {
    every saved: Text {
      if (old self).is_earlier_upload(id, saved, sha256) { @versions.descends(result, saved) }
    }
  }

  claim if succeeds and (old self).is_valid() and (old self).is_edit(id, upload) {
    (old self).held(id) is some(source) and @versions.descends(result, source)
  }

  claim if succeeds and (old self).is_valid() {
    every source: Text {
      if (old self).is_named_source(id, source, upload) { @versions.descends(result, source) }
    }
  }

  claim if fails or (old self).brings_back_any(id, upload) {
    identical(@versions, old @versions)
  } else {
    result == upload.new_id
      and (old @versions).row(result) is none
      and @versions.row(result) is some(made)
      and (old self).has_right_sources(id, upload, made)
  }

  claim identical(@files, old @files) and @versions.only_adds(old @versions, upload.new_id, id)

  family = @family_of(id)
  @versions.refuse_if_withdrawn(family, upload.content.sha256)
  if @had_blocked_version(id, upload.content.sha256) { fail versions.blocked_error() }
  known = @earlier_uploads(id, upload.content.sha256)

  // A master may take bytes that are only blocked by descent, since they may be the correction.
  if known.is_empty() and family != id and @is_blocked_in(family, upload.content.sha256) {
    fail versions.blocked_error()
  }

  prove if @is_valid() { @held(id) is some(held) and @is_in_line(id, held) } by {
    held_is_in_line(self, id)
  }

  edit_of = @edit_of(id, upload.named, known)
  prove if known.size > 0 { @is_earlier_upload(id, known[0], sha256) }
  prove @knows_bytes(id, sha256) == (known.size > 0)
  prove edit_of == (if @is_edit(id, upload) { @held(id) } else { none })
  prove @is_edit(id, upload) == (edit_of is not none)
  if edit_of is some(source) { @versions.refuse_if_blocked(family, source) }
  @versions.refuse_if_any_blocked(family, upload.named)

  latest = @versions.without_repeated(known)
  prove every version: Text {
    latest.has(version) == @is_latest_upload(id, version, sha256)
  }

  prove if latest.size > 0 { @is_latest_upload(id, latest[0], sha256) }
  prove if latest.size > 1 { @is_latest_upload(id, latest[1], sha256) }
  for version in latest { @versions.refuse_if_blocked(family, version) }
  prove every version in latest { not @versions.is_blocked(family, version) }
  prove if @is_valid() {
    every version in known { not @versions.is_blocked(family, version) }
  } by {
    versions.blocks_are_inherited(@versions, family, known, latest)
  }

  made_from = @named_sources(id, upload, known)
  if latest is [only]
      and (edit_of is not some(source) or @versions.is_made_from(only, source))
      and @versions.is_made_from_all(only, made_from) {
    prove @brings_back(id, only, upload)
    return only
  }

  prove not @brings_back_any(id, upload)
  @add_version(id, upload, Sources { edit_of, made_from, repeats: latest })
}

// The versions with these bytes that were made in this file or an ancestor.
fn Catalog.earlier_uploads(self, id: Str, sha256: Str) -> List<VersionId> {
  claim @files.row(id) is not none
  claim every version: Text {
    result.has(version) == @is_earlier_upload(id, version, sha256)
  }

  var known = List<VersionId>()
  line = @lineage(id)
  for done, file in line {
    invariant every version: Text {
      known.has(version)
        == (@versions.row(version) is some(stored)
          and stored.sha256() == sha256
          and line[..done].has(stored.made_in))
    }

    known.append(@versions.with_bytes(file, sha256))
  }

  known
}

// What an upload to this file is an edit of, given the earlier versions that have its bytes. A
// master's replacement isn't an edit, and nor is naming sources or going back to an earlier
// version.
fn Catalog.edit_of(self, id: Str, named: [VersionId], known: [VersionId]) -> VersionId? {
  if not named.is_empty() { return none }
  held = @version_of(id)
  is_edit = match @get(id).link {
    :master(_) => false
    :edited(_) => known.is_empty()
    // Its own site may have merged `held` into those bytes, while this copy was flagged.
    :following(_) =>
      not known.any(earlier => earlier < held or @versions.get(earlier).made_in != id)
  }

  if is_edit { held } else { none }
}

// Which of the versions that an upload named are its sources, given the earlier versions that have
// its bytes. A rollback may name the card that it replaces, but wasn't made from that.
fn Catalog.named_sources(self, id: Str, upload: Upload, known: [VersionId]) -> List<VersionId> {
  proved require @can_name(id, upload.named)
  proved require every version: Text {
    known.has(version) == @is_earlier_upload(id, version, upload.content.sha256)
  }

  claim result == upload.named.filter(it => @is_named_source(id, it, upload))
  claim every version: Text { result.has(version) == @is_named_source(id, version, upload) }
  claim broken_reference never called

  upload.named.filter(source => {
    version = @versions.get(source)
    version.made_in != id
      or version.sha256() == upload.content.sha256
      or not known.any(earlier => earlier < source)
  })
}

fn Catalog.add_version(edit self, id: Str, upload: Upload, sources: Sources) -> VersionId {
  spec family = (old self).family(id)
  spec are_sources_fit = (old self).is_valid()
    and not (old self).is_withdrawn(id, upload.content.sha256)
    and (old @files).row(id) is not none
    and every source: Text {
      if sources.edit_of == some(source)
          or sources.made_from.has(source)
          or sources.repeats.has(source) {
        (old self).is_in_line(id, source) and not (old @versions).is_blocked(family, source)
      }
    }

  claim fails == ((old @versions).count_made_in(id) >= 10_000)
  claim identical(@files, old @files) and @versions.only_adds(old @versions, upload.new_id, id)
  claim if fails {
    identical(@versions, old @versions)
  } else {
    result == upload.new_id
      and (old @versions).row(result) is none
      and @versions.row(result) is some(made)
      and made.sha256() == upload.content.sha256
      and made.edit_of == sources.edit_of
      and made.made_from == sources.made_from
      and made.repeats == sources.repeats
  }

  claim if succeeds and are_sources_fit and sources.edit_of is some(source) {
    @versions.descends(result, source)
  }

  claim if succeeds and are_sources_fit {
    every source in sources.made_from { @versions.descends(result, source) }
  }

  claim if are_sources_fit { broken_reference never called }
  claim if succeeds and are_sources_fit {
    @is_valid() and not @versions.is_blocked(family, result) and every source in sources.repeats {
      every ancestor: Text {
        if (old @versions).descends(source, ancestor) { @versions.descends(result, ancestor) }
      }
    }
  }

  spec before = self
  @versions.add(upload.new_id, id, sources, upload.content, upload.at)
  prove if are_sources_fit { @is_valid() }
  prove every source: Text {
    if are_sources_fit and before.versions.row(source) is not none {
      @versions.is_blocked(family, source) == before.versions.is_blocked(family, source)
        and every ancestor: Text {
          @versions.descends(source, ancestor) == before.versions.descends(source, ancestor)
        }
    }
  } by {
    versions.block_is_kept(before.versions, @versions, family, source)
  }

  upload.new_id
}
