// The terms that claims about a Catalog are written in. None of this runs.
part of catalog

pub spec fn Catalog.generation_of(self, id: Str) -> Int { @files.row(id)?.generation else 0 }

// The tests of generations in this file only show that a recursion ends. In a valid catalog,
// they're always true.
pub spec fn Catalog.origin(self, id: Str) -> FileId? {
  parent = try @files.row(id)?.parent()
  if @generation_of(parent) < @generation_of(id) { parent } else { none }
}

// Every file counts as descended from itself.
pub spec fn Catalog.descends(self, id: Str, ancestor: Str) -> Bool {
  decreases @generation_of(id)

  claim if result and id != ancestor { @generation_of(ancestor) < @generation_of(id) }
  claim if result { @family(id) == @family(ancestor) }

  id == ancestor or (@origin(id) is some(parent) and @descends(parent, ancestor))
}

pub spec fn Catalog.family(self, id: Str) -> Family {
  decreases @generation_of(id)

  // A proof's texts have no limit, and a table's keys do.
  claim result == id or result.size <= Size.max_items()

  if @origin(id) is some(parent) { @family(parent) } else { id }
}

// Whether these versions have the same bytes, in the same family.
spec fn Catalog.is_same_card(self, id: Str, other: Str) -> Bool {
  @versions.row(id) is some(first)
    and @versions.row(other) is some(second)
    and first.sha256() == second.sha256()
    and @family(first.made_in) == @family(second.made_in)
}

// Whether these bytes were withdrawn in the file's family.
pub spec fn Catalog.is_withdrawn(self, id: Str, sha256: Str) -> Bool {
  @versions.is_withdrawn(@family(id), sha256)
}

pub spec fn Catalog.has_blocked_bytes(self, id: Str, sha256: Str) -> Bool {
  @family_has_blocked_bytes(@family(id), sha256)
}

// Whether a blocked version in the family has these bytes, or the family remembers their hash.
spec fn Catalog.family_has_blocked_bytes(self, family: Str, sha256: Str) -> Bool {
  @versions.remembered_by_family.row((family, sha256)) is not none or any version: Text {
    @versions.row(version) is some(stored)
      and stored.sha256() == sha256
      and @family(stored.made_in) == family
      and @versions.is_blocked(family, version)
  }
}

// Whether the file is `leader`, or was copied from it with no edited copy on the way.
pub spec fn Catalog.follows(self, id: Str, leader: Str) -> Bool {
  decreases @generation_of(id)

  claim if result { @descends(id, leader) }

  id == leader or (not @is_edited(id) and @origin(id) is some(parent) and @follows(parent, leader))
}

pub spec fn Catalog.held(self, id: Str) -> VersionId? {
  decreases @generation_of(id)

  // A proof's texts have no limit, and a table's keys do.
  claim if result is some(version) { version.size <= Size.max_items() }

  file = try @files.row(id)
  match file.link {
    :master(version) => version
    :edited(edited) => edited.version
    :following(parent) => if @generation_of(parent) < file.generation {
      @held(parent)
    } else {
      none
    }
  }
}

// Whether it's an edited copy that's flagged on its own account.
spec fn Catalog.is_behind(self, id: Str) -> Bool {
  @files.row(id)?.link is some(:edited(edited))
    and (edited.base is none or edited.base != @held(edited.parent))
}

pub spec fn Catalog.is_flagged(self, id: Str) -> Bool {
  decreases @generation_of(id)

  file = @files.row(id) else return false
  match file.link {
    :master(_) => false
    :following(parent) => @generation_of(parent) < file.generation and @is_flagged(parent)
    :edited(edited) => @is_behind(id)
      or (@generation_of(edited.parent) < file.generation and @is_flagged(edited.parent))
  }
}

pub spec fn Catalog.is_edited(self, id: Str) -> Bool {
  @files.row(id) is some(file) and file.link is :edited(_)
}

pub spec fn Catalog.sha256_of(self, id: Str) -> Text? { @versions.row(try @held(id))?.sha256() }

pub spec fn Catalog.is_blocked(self, id: Str) -> Bool {
  @held(id) is some(version) and @versions.is_blocked(@family(id), version)
}

pub spec fn Catalog.is_right_blocker(self, id: Str, blocker: VersionId?) -> Bool {
  @held(id) is some(version) and @versions.is_right_blocker(@family(id), version, blocker)
}

// Whether the file has this version, or one that's descended from it.
pub spec fn Catalog.descends_from_version(self, id: Str, version: Str) -> Bool {
  @held(id) is some(held) and @versions.descends(held, version)
}

// The same, for this version or any other that's the same card.
pub spec fn Catalog.descends_from_card(self, id: Str, version: Str) -> Bool {
  any same: Text {
    @descends_from_version(id, same) and @is_same_card(same, version)
  }
}

spec fn Catalog.is_taken(self, path: Str) -> Bool {
  any id: Text { @files.row(id) is some(file) and file.path == path }
}

pub spec fn Catalog.has_copies(self, id: Str) -> Bool {
  any other: Text { @files.row(other)?.parent() == some(id) }
}

// Whether it's a file's own version, an edited copy's base, or another version's source.
spec fn Catalog.is_needed(self, version: Str) -> Bool {
  (any id: Text {
    @files.row(id) is some(file)
      and (file.own_version() == some(version)
        or (file.link is :edited(edited) and edited.base == some(version)))
  })
    or any later: Text {
      @versions.row(later) is some(made) and made.has_source(version)
    }
}

// Whether the file has the same origin, edit, version, bytes, flag and block as it had.
pub spec fn Catalog.is_as_before(self, before: Catalog, id: Str) -> Bool {
  @files.row(id)?.link == before.files.row(id)?.link
    and @held(id) == before.held(id)
    and @sha256_of(id) == before.sha256_of(id)
    and @is_flagged(id) == before.is_flagged(id)
    and @is_blocked(id) == before.is_blocked(id)
}

// Whether every other file is as it was, and where it was.
spec fn Catalog.only_changes(self, before: Catalog, id: Str) -> Bool {
  @files.differs_only_at(before.files, id)
    and every other: Text { other == id or @is_as_before(before, other) }
}

// Nothing refers to a file or a version that's missing, and a version is only found in the file
// that it was made in and that file's descendants. state.stet proves that every change keeps this
// true.
pub spec fn Catalog.is_valid(self) -> Bool {
  @has_parents()
    and @versions.has_sources()
    and @files_are_in_line()
    and @versions_are_in_line()
    and @cards_are_in_families()
    and @file_hashes_are_in_families()
}

spec fn Catalog.has_parents(self) -> Bool {
  every id: Text {
    if @files.row(id) is some(file) and file.parent() is some(parent) {
      @files.row(parent) is some(above) and above.generation < file.generation
    }
  }
}

// Whether the version was made in this file or an ancestor.
pub spec fn Catalog.is_in_line(self, id: Str, version: Str) -> Bool {
  @versions.row(version) is some(stored) and @descends(id, stored.made_in)
}

spec fn Catalog.files_are_in_line(self) -> Bool {
  every id: Text {
    if @files.row(id) is some(file) {
      match file.link {
        :master(version) => @is_in_line(id, version)
        :following(_) => true
        :edited(edited) => @is_in_line(id, edited.version)
          and (edited.base is not some(base) or @is_in_line(id, base))
      }
    }
  }
}

spec fn Catalog.versions_are_in_line(self) -> Bool {
  every id: Text {
    if @versions.row(id) is some(version) {
      @files.row(version.made_in) is not none and every source: Text {
        if version.has_source(source) { @is_in_line(version.made_in, source) }
      }
    }
  }
}

spec fn Catalog.is_master(self, id: Str) -> Bool {
  @files.row(id) is some(file) and file.parent() is none
}

spec fn Catalog.cards_are_in_families(self) -> Bool {
  every card: Card {
    (if @versions.remembered_by_family.row(card) is not none { @is_master(card.0) })
      and if @versions.withdrawn.row(card) is some(withdrawn) {
        @is_master(card.0)
          and if withdrawn.version is some(version) {
            @versions.row(version) is some(stored)
              and stored.sha256() == card.1
              and @family(stored.made_in) == card.0
          }
      }
  }
}

// What a file remembers, its family does too.
spec fn Catalog.file_hashes_are_in_families(self) -> Bool {
  every key: FileHash {
    if @versions.remembered_by_file.row(key) is not none {
      @files.row(key.0) is not none
        and @versions.remembered_by_family.row((@family(key.0), key.1)) is not none
    }
  }
}
