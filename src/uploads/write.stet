// What an upload does to a Catalog. refusals.stet says which uploads are refused, and descent.stet
// which version the others get.
part of catalog

// Bytes that have arrived, and the id that they get if they're a new version.
pub data Upload {
  content: attachments.File,
  new_id: VersionId,
  at: Moment,
  named: List<VersionId> = [],  // What its site sent as `made_from`. Not all need become sources.
}

pub fn Catalog.add_master(edit self, id: Str, path: FilePath, upload: Upload) {
  claim broken_reference never called
  claim if succeeds and (old self).is_valid() { @is_valid() and @only_changes(old self, id) }
  claim if (old self).is_valid() and (old @files).row(id) is none {
    fails == ((old self).is_taken(path) or not upload.named.is_empty())
  }

  // It has the bytes that were uploaded, and no other family's withdrawal blocks it.
  claim if succeeds {
    (old @files).row(id) is none
      and @files.row(id) == some(File { path, generation: 0, link: :master(upload.new_id) })
      and @sha256_of(id) == some(upload.content.sha256)
      and if (old self).is_valid() { not @is_blocked(id) }
  }

  claim if succeeds {
    @versions.row(upload.new_id) is some(made) and made.is_read_from(upload.content)
  }

  spec before = self
  @refuse_if_taken(path)
  if not upload.named.is_empty() { fail bad_source_error() }
  @versions.add(upload.new_id, id, Sources {}, upload.content, upload.at)
  @files.insert(id, File { path, generation: 0, link: :master(upload.new_id) })
  prove if before.is_valid() { @is_valid() and @only_changes(before, id) } by {
    ancestry_is_kept(before, self)
    others_dont_matter(before, self)
  }
}

// Replaces a master, or edits a copy. Its claims are all the rules about that, by topic, and its
// code is under the last heading.
pub fn Catalog.write(edit self, id: Str, upload: Upload) {
  spec sha256 = upload.content.sha256

  // --- Refusals ---

  // It's only refused a source that's bad or blocked, bytes that are withdrawn or blocked, an edit
  // while it's blocked, or a 10,001st version.
  claim if (old self).is_valid() {
    fails
      == (not (old self).can_name(id, upload.named)
        or (not (old self).parent_has_bytes(id, sha256) and (old self).refuses(id, upload)))
  }

  // A refused upload changes nothing.
  claim if fails { identical(self, old self) }

  // No file takes bytes that were withdrawn in its family, except to follow its parent.
  claim if (old self).is_withdrawn(id, sha256) and not (old self).parent_has_bytes(id, sha256) {
    fails
  }

  // No copy takes bytes that are blocked in its family, if they're new to it and its ancestors.
  claim if (old self).is_valid()
      and (old @files).row(id)?.parent() is not none
      and (old self).has_blocked_bytes(id, sha256)
      and not (old self).knows_bytes(id, sha256) {
    fails
  }

  // Nothing but a bad source refuses a copy its parent's bytes.
  claim if (old self).can_name(id, upload.named)
      and (old @files).row(id)?.parent() is some(parent)
      and (old self).sha256_of(parent) == some(upload.content.sha256) {
    succeeds
  }

  // --- What the file is left with ---

  // A copy follows again if it's given its parent's bytes, and is otherwise edited.
  claim if succeeds and (old @files).row(id) is some(was) and was.parent() is some(parent) {
    if (old self).sha256_of(parent) == some(upload.content.sha256) {
      @files.row(id) is some(now) and now.link == :following(parent)
    } else {
      @is_edited(id)
    }
  }

  // Unless it now follows its parent, the file has the bytes that were uploaded.
  claim if succeeds and @files.row(id)?.own_version() is not none {
    @sha256_of(id) == some(upload.content.sha256)
  }

  // An upload never leaves the file blocked, unless it follows a parent that is.
  claim if succeeds and (old self).is_valid() and @files.row(id)?.own_version() is not none {
    not @is_blocked(id)
  }

  // It makes a version just if these aren't its parent's bytes, and bring back no earlier version.
  claim if succeeds and (old self).is_valid() {
    if (old self).parent_has_bytes(id, sha256) or (old self).brings_back_any(id, upload) {
      @versions.only_mends(old @versions)
    } else {
      @held(id) == some(upload.new_id) and (old @versions).row(upload.new_id) is none
    }
  }

  // --- Descent ---

  // A new version has just the sources that it should. A master's new bytes have only those
  // that it names, so they can correct a withdrawn version.
  claim if (old @versions).row(upload.new_id) is none
      and @versions.row(upload.new_id) is some(made) {
    (old self).has_right_sources(id, upload, made)
  }

  // A withdrawal of any source that it names will find it, even if an earlier version came back.
  claim if succeeds and (old self).is_valid() and @files.row(id)?.own_version() is not none {
    every source: Text {
      if (old self).is_named_source(id, source, upload) { @descends_from_version(id, source) }
    }
  }

  // Going back to earlier bytes never makes them descend from a later card of this file, unless a
  // version with those bytes already did, or the upload counts as an edit.
  claim if succeeds
      and (old self).is_valid()
      and (old @versions).sources_are_older()
      and @files.row(id)?.own_version() is not none
      and not (old self).is_edit(id, upload) {
    every later: Text {
      if (old self).is_later_card(id, later, sha256) and @descends_from_version(id, later) {
        (old self).bytes_descend_from(id, sha256, later)
      }
    }
  }

  // Uploading a saved download never gets round a later withdrawal, whichever version with those
  // bytes it was a download of.
  claim if succeeds and (old self).is_valid() and @files.row(id)?.own_version() is not none {
    every saved: Text {
      if (old self).is_earlier_upload(id, saved, sha256) { @descends_from_version(id, saved) }
    }
  }

  // Nor does editing a copy get round a withdrawal of what it was following, unless it names its
  // sources, or the bytes are older than that, or were made in an ancestor.
  claim if succeeds
      and (old self).is_valid()
      and upload.named.is_empty()
      and not (old self).is_edited(id)
      and @is_edited(id)
      and (old self).held(id) is some(followed) {
    @descends_from_version(id, followed) or any saved: Text {
      (old self).is_earlier_upload(id, saved, sha256)
        and (saved < followed or (old @versions).row(saved)?.made_in != some(id))
    }
  }

  // --- The copy's own flag ---

  // A copy that stops following records its parent's version, and further edits keep that.
  claim if succeeds and upload.named.is_empty() and @files.row(id)?.link is some(:edited(now)) {
    if (old @files).row(id)?.link is some(:edited(earlier)) {
      now.base == earlier.base
    } else {
      now.base is not none and now.base == (old self).held(now.parent)
    }
  }

  // So an edit that names nothing never flags its copy, and doesn't clear its flag.
  claim if succeeds and (old self).is_valid() and upload.named.is_empty() and @is_edited(id) {
    @is_flagged(id) == (old self).is_flagged(id)
  }

  // One that names its sources catches up, carries on from its own edit, or falls behind.
  claim if succeeds and not upload.named.is_empty() and @files.row(id)?.link is some(:edited(now)) {
    if (old self).names_parents_version(id, upload) {
      now.base == (old self).held(now.parent)
    } else if (old @files).row(id)?.link is some(:edited(earlier))
        and ((every source in upload.named { source == earlier.version })
          or now.version == earlier.version) {
      now.base == earlier.base
    } else {
      now.base is none
    }
  }

  // A missed update is never hidden by an upload that doesn't take it in, and nor is an ancestor's.
  claim if succeeds and (old self).is_valid() and (old self).is_behind(id) and not @is_behind(id) {
    (old self).names_parents_version(id, upload) or (old self).parent_has_bytes(id, sha256)
  }

  claim if succeeds and (old self).is_valid() and (old self).origin(id) is some(parent) {
    @is_flagged(id) == (@is_behind(id) or (old self).is_flagged(parent))
  }

  // --- Other files and versions ---

  // Untouched copies follow, edited ones are flagged with their descendants, and no other changes.
  claim if succeeds and (old self).is_valid() {
    every other: Text { @is_reached_rightly(old self, id, other) }
  }

  // It never overwrites another copy that's been edited.
  claim every other: Text {
    if other != id and (old self).is_edited(other) and (old self).sha256_of(other) is some(before) {
      @is_edited(other)
        and @held(other) == (old self).held(other)
        and @sha256_of(other) == some(before)
    }
  }

  // No file gets another parent.
  claim every other: Text {
    @files.row(other)?.parent() == (old @files).row(other)?.parent()
  }

  // It changes no other file's row, doesn't move this one, and makes at most one version.
  claim @files.differs_only_at(old @files, id)
    and @files.row(id)?.path == (old @files).row(id)?.path
  claim @versions.only_adds_or_mends(old @versions, upload.new_id, id)

  // Whatever it names, no stored version is blocked or unblocked.
  claim every version: Text {
    if (old self).is_valid() and (old @versions).row(version) is some(stored) {
      @versions.is_blocked((old self).family(stored.made_in), version)
        == (old @versions).is_blocked((old self).family(stored.made_in), version)
    }
  } by {
    if (old @versions).row(version) is some(stored) {
      versions.block_is_kept(old @versions, @versions, (old self).family(stored.made_in), version)
    }
  }

  // --- Mending ---

  // If its own site made the version that it's left with, that's read from the bytes that have just
  // arrived, whatever has happened to any that were stored before.
  claim if succeeds and @held(id) is some(version) and @is_made_at_site_of(id, version) {
    @versions.row(version) is some(stored) and stored.is_read_from(upload.content)
  }

  // It mends no other version, and none of another site's.
  claim every version: Text {
    if (old @versions).row(version) is not none {
      identical(@versions.row(version), (old @versions).row(version))
        or (@held(id) == some(version) and @is_made_at_site_of(id, version))
    }
  }

  // --- Validity ---

  claim if succeeds and (old self).is_valid() { @is_valid() }
  claim if (old self).is_valid() and (old @files).has(id) { broken_reference never called }

  // --- The upload itself ---

  spec before = self
  file = @get(id)
  @check_can_name(id, upload.named)
  link: Link = if file.parent() is some(parent) {
    offered = @version_of(parent)
    if @versions.get(offered).sha256() == upload.content.sha256 {
      :following(parent)
    } else {
      version = @version_for(id, upload)
      base = base_after(file.link, offered, upload.named, version)
      :edited(Edit { parent, version, base })
    }
  } else {
    :master(@version_for(id, upload))
  }

  spec between = self
  @files.put(id, File { ..file, link })
  prove if before.is_valid() { @is_valid() } by {
    if before.origin(id) is some(parent) { held_is_in_line(before, parent) }
    ancestry_is_kept(before, between)
    ancestry_is_kept(between, self)
  }

  prove every other: Text {
    if before.is_valid() and before.files.row(other) is not none {
      @is_reached_rightly(before, id, other)
    }
  } by {
    write_spreads(before, self, id, other)
  }

  prove if before.is_valid() { @sha256_of(id) == some(sha256) } by {
    if before.origin(id) is some(parent) { write_spreads(before, self, id, parent) }
  }

  prove every later: Text {
    if before.is_valid()
        and before.versions.sources_are_older()
        and @files.row(id)?.own_version() is not none
        and not before.is_edit(id, upload)
        and before.is_later_card(id, later, sha256)
        and @descends_from_version(id, later) {
      before.bytes_descend_from(id, sha256, later)
    }
  } by {
    if @held(id) is some(version) {
      adds_no_later_card(before, @versions, id, upload, version, later)
    }
  }

  @mend(id, upload.content)
}

// A copy's `base`, once an upload has left it edited with `version`. Its parent has `offered`.
fn base_after(was: Link, offered: Str, named: [VersionId], version: Str) -> VersionId? {
  if named.has(offered) { return offered }
  if was is :edited(earlier) {
    carries_on = named.all(it => it == earlier.version) or version == earlier.version
    if carries_on { earlier.base } else { none }
  } else {
    if named.is_empty() { offered } else { none }
  }
}

// The file's version may be damaged on the disk, which a change can't see. So it takes the bytes
// that have just arrived, unless it's another site's, whose quota it has to go on counting against.
fn Catalog.mend(edit self, id: Str, content: attachments.File) {
  claim identical(@files, old @files) and @versions.only_mends(old @versions)
  claim every version: Text {
    if @held(id) == some(version) and @is_made_at_site_of(id, version) {
      @versions.row(version) is some(stored) and stored.is_read_from(content)
    } else {
      identical(@versions.row(version), (old @versions).row(version))
    }
  }

  claim every other: Text { @held(other) == (old self).held(other) }
  claim if (old self).is_valid() {
    @is_valid() and every other: Text { @is_as_before(old self, other) }
  }

  claim every version: Text {
    every ancestor: Text {
      @versions.descends(version, ancestor) == (old @versions).descends(version, ancestor)
    }
  }

  claim if (old self).is_valid() and (old self).sha256_of(id) == some(content.sha256) {
    broken_reference never called
  }

  spec before = self
  version = @version_of(id)
  home = @get(@versions.get(version).made_in)
  if site_of(home.path) == site_of(@get(id).path) { @versions.mend(version, content) }
  proof versions.descent_is_kept(before.versions, @versions)
  prove if before.is_valid() {
    @is_valid() and every other: Text { @is_as_before(before, other) }
  } by {
    ancestry_is_kept(before, self)
    others_dont_matter(before, self)
  }
}
