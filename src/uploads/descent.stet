// Which version an upload gets, and what that's descended from.
part of catalog

// The version that the file is to have, for an upload that hasn't its parent's bytes.
//
// Blocks are checked first, so that no blocked version is brought back. Only `add_version` refuses
// a file that's full, so such a file can still go back to an earlier version.
fn Catalog.version_for(edit self, id: Str, upload: Upload) -> VersionId {
  proved require @can_name(id, upload.named)
  spec sha256 = upload.content.sha256
  claim if succeeds { @versions.row(result)?.sha256() == some(sha256) }
  claim if (old self).is_valid() { fails == (old self).refuses(id, upload) }
  claim if (old self).is_withdrawn(id, sha256) { fails }
  claim if (old self).is_valid() and (old @files).has(id) { broken_reference never called }
  claim if succeeds and (old self).is_valid() {
    @is_valid() and @is_in_line(id, result) and not @versions.is_blocked(@family(id), result)
  }

  claim if succeeds and (old self).is_valid() {
    every saved: Text {
      if (old self).is_earlier_upload(id, saved, sha256) { @versions.descends(result, saved) }
    }
  }

  claim if succeeds and (old self).is_valid() and (old self).is_edit(id, upload) {
    (old self).held(id) is some(source) and @versions.descends(result, source)
  }

  claim if succeeds and (old self).is_valid() {
    every source: Text {
      if (old self).is_named_source(id, source, upload) { @versions.descends(result, source) }
    }
  }

  claim if fails or (old self).brings_back_any(id, upload) {
    identical(@versions, old @versions)
  } else {
    result == upload.new_id
      and (old @versions).row(result) is none
      and @versions.row(result) is some(made)
      and (old self).has_right_sources(id, upload, made)
  }

  claim identical(@files, old @files) and @versions.only_adds(old @versions, upload.new_id, id)

  sources = @sources_of(id, upload)
  @refuse_if_blocked(id, upload, sources)
  if @version_brought_back(id, upload, sources) is some(version) { return version }

  prove if @is_valid() { @held(id) is some(held) and @is_in_line(id, held) } by {
    held_is_in_line(self, id)
  }

  @add_version(id, upload, sources)
}

// What the upload has to be descended from, if it's accepted. This refuses nothing.
fn Catalog.sources_of(self, id: Str, upload: Upload) -> Sources {
  proved require @can_name(id, upload.named)
  claim @files.row(id) is not none and @are_sources_of(id, upload, result)
  claim if @is_valid() and @files.has(id) { broken_reference never called }

  spec sha256 = upload.content.sha256
  known = @earlier_uploads(id, upload.content.sha256)
  prove if @is_valid() { @held(id) is some(held) and @is_in_line(id, held) } by {
    held_is_in_line(self, id)
  }

  edit_of = @edit_of(id, upload.named, known)
  prove if known.size > 0 { @is_earlier_upload(id, known[0], sha256) }
  prove @knows_bytes(id, sha256) == (known.size > 0)
  prove edit_of == (if @is_edit(id, upload) { @held(id) } else { none })
  prove @is_edit(id, upload) == (edit_of is not none)

  repeats = @versions.without_repeated(known)
  prove every version: Text {
    repeats.has(version) == @is_latest_upload(id, version, sha256)
  }

  Sources { edit_of, made_from: @named_sources(id, upload, known), repeats }
}

// Bytes that this file or an ancestor has had before are that same version again. Otherwise anyone
// who had saved a version could get round its withdrawal by uploading it. If they may be any of
// several versions, or are made from another too, it takes a new one to be descended from them all.
fn Catalog.version_brought_back(self, id: Str, upload: Upload, sources: Sources) -> VersionId? {
  proved require @are_sources_of(id, upload, sources)
  claim if result is some(version) {
    @brings_back(id, version, upload) and sources.repeats == [version]
  } else {
    not @brings_back_any(id, upload)
  }

  claim if @is_valid() { broken_reference never called }

  Sources { edit_of, made_from, repeats } = sources
  prove if repeats.size > 0 { @is_latest_upload(id, repeats[0], upload.content.sha256) }
  prove if repeats.size > 1 { @is_latest_upload(id, repeats[1], upload.content.sha256) }
  [only] = repeats else return none
  if edit_of is some(source) and not @versions.is_descended_from(only, source) { return none }
  if @versions.is_descended_from_all(only, made_from) { only } else { none }
}

// The versions with these bytes that were made in this file or an ancestor.
fn Catalog.earlier_uploads(self, id: Str, sha256: Str) -> List<VersionId> {
  claim @files.row(id) is not none
  claim every version: Text {
    result.has(version) == @is_earlier_upload(id, version, sha256)
  }

  var known = List<VersionId>()
  line = @lineage(id)
  for done, file in line {
    invariant every version: Text {
      known.has(version)
        == (@versions.row(version) is some(stored)
          and stored.sha256() == sha256
          and line[..done].has(stored.made_in))
    }

    known.append(@versions.with_bytes(file, sha256))
  }

  known
}

// What an upload to this file is an edit of, given the earlier versions that have its bytes. A
// master's replacement isn't an edit, and nor is naming sources or going back to an earlier
// version.
fn Catalog.edit_of(self, id: Str, named: [VersionId], known: [VersionId]) -> VersionId? {
  if not named.is_empty() { return none }
  held = @version_of(id)
  is_edit = match @get(id).link {
    :master(_) => false
    :edited(_) => known.is_empty()
    // Its own site may have merged `held` into those bytes, while this copy was flagged.
    :following(_) =>
      not known.any(earlier => earlier < held or @versions.get(earlier).made_in != id)
  }

  if is_edit { held } else { none }
}

// Which of the versions that an upload named are its sources, given the earlier versions that have
// its bytes. A rollback may name the card that it replaces, but wasn't made from that.
fn Catalog.named_sources(self, id: Str, upload: Upload, known: [VersionId]) -> List<VersionId> {
  proved require @can_name(id, upload.named)
  proved require every version: Text {
    known.has(version) == @is_earlier_upload(id, version, upload.content.sha256)
  }

  claim result == upload.named.filter(it => @is_named_source(id, it, upload))
  claim every version: Text { result.has(version) == @is_named_source(id, version, upload) }
  claim broken_reference never called

  upload.named.filter(source => {
    version = @versions.get(source)
    version.made_in != id
      or version.sha256() == upload.content.sha256
      or not known.any(earlier => earlier < source)
  })
}

fn Catalog.add_version(edit self, id: Str, upload: Upload, sources: Sources) -> VersionId {
  spec family = (old self).family(id)
  spec are_sources_fit = (old self).is_valid()
    and not (old self).is_withdrawn(id, upload.content.sha256)
    and (old @files).row(id) is not none
    and every source: Text {
      if sources.edit_of == some(source)
          or sources.made_from.has(source)
          or sources.repeats.has(source) {
        (old self).is_in_line(id, source) and not (old @versions).is_blocked(family, source)
      }
    }

  claim fails == ((old @versions).count_made_in(id) >= 10_000)
  claim identical(@files, old @files) and @versions.only_adds(old @versions, upload.new_id, id)
  claim if fails {
    identical(@versions, old @versions)
  } else {
    result == upload.new_id
      and (old @versions).row(result) is none
      and @versions.row(result) is some(made)
      and made.sha256() == upload.content.sha256
      and made.edit_of == sources.edit_of
      and made.made_from == sources.made_from
      and made.repeats == sources.repeats
  }

  claim if succeeds and are_sources_fit and sources.edit_of is some(source) {
    @versions.descends(result, source)
  }

  claim if succeeds and are_sources_fit {
    every source in sources.made_from { @versions.descends(result, source) }
  }

  claim if are_sources_fit { broken_reference never called }
  claim if succeeds and are_sources_fit {
    @is_valid() and not @versions.is_blocked(family, result) and every source in sources.repeats {
      every ancestor: Text {
        if (old @versions).descends(source, ancestor) { @versions.descends(result, ancestor) }
      }
    }
  }

  spec before = self
  @versions.add(upload.new_id, id, sources, upload.content, upload.at)
  prove if are_sources_fit { @is_valid() }
  prove every source: Text {
    if are_sources_fit and before.versions.row(source) is not none {
      @versions.is_blocked(family, source) == before.versions.is_blocked(family, source)
        and every ancestor: Text {
          @versions.descends(source, ancestor) == before.versions.descends(source, ancestor)
        }
    }
  } by {
    versions.block_is_kept(before.versions, @versions, family, source)
  }

  upload.new_id
}
