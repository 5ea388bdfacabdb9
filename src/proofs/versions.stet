// Lemmas about versions.
part of versions

pub spec fn Versions.has_same_sources_in(self, other: Versions, id: Str) -> Bool {
  every source: Text { other.comes_from(id, source) == @comes_from(id, source) }
}

pub proof fn descent_is_kept(before: Versions, after: Versions) {
  require every id: Text { before.has_same_sources_in(after, id) }

  claim every id: Text {
    every ancestor: Text {
      after.descends(id, ancestor) == before.descends(id, ancestor)
    }
  } by {
    one_descent_is_kept(before, after, id, ancestor)
  }
}

proof fn one_descent_is_kept(before: Versions, after: Versions, id: Str, ancestor: Str) {
  require every other: Text { before.has_same_sources_in(after, other) }
    or (before.has_sources() and before.are_all_in(after) and before.row(id) is not none)
  decreases before.depth_of(id)

  claim after.descends(id, ancestor) == before.descends(id, ancestor)

  prove every source: Text {
    if before.comes_from(id, source) {
      after.descends(source, ancestor) == before.descends(source, ancestor)
    }
  } by {
    one_descent_is_kept(before, after, source, ancestor)
  }
}

pub proof fn block_is_kept(few: Versions, more: Versions, family: Str, id: Str) {
  require few.has_sources() and few.are_all_in(more) and few.row(id) is not none
  require every sha256: Text {
    more.is_withdrawn(family, sha256) == few.is_withdrawn(family, sha256)
  }

  claim more.is_blocked(family, id) == few.is_blocked(family, id)
  claim every ancestor: Text { more.descends(id, ancestor) == few.descends(id, ancestor) }

  prove every ancestor: Text { more.descends(id, ancestor) == few.descends(id, ancestor) } by {
    one_descent_is_kept(few, more, id, ancestor)
  }

  prove every ancestor: Text {
    if few.descends(id, ancestor) { few.row(ancestor) is not none }
  } by {
    ancestor_exists(few, id, ancestor)
  }
}

proof fn ancestor_exists(versions: Versions, id: Str, ancestor: Str) {
  require versions.has_sources()
    and versions.row(id) is not none
    and versions.descends(id, ancestor)
  decreases versions.depth_of(id)

  claim versions.row(ancestor) is not none

  prove every source: Text {
    if versions.comes_from(id, source) and versions.descends(source, ancestor) {
      versions.row(ancestor) is not none
    }
  } by {
    ancestor_exists(versions, source, ancestor)
  }
}

pub proof fn ancestor_is_older(versions: Versions, id: Str, ancestor: Str) {
  require versions.sources_are_older() and versions.descends(id, ancestor)
  decreases versions.depth_of(id)

  claim ancestor <= id

  prove every source: Text {
    if versions.comes_from(id, source) and versions.descends(source, ancestor) { ancestor <= id }
  } by {
    ancestor_is_older(versions, source, ancestor)
  }
}

pub proof fn descent_is_transitive(versions: Versions) {
  claim every id: Text {
    every middle: Text {
      every top: Text {
        if versions.descends(id, middle) and versions.descends(middle, top) {
          versions.descends(id, top)
        }
      }
    }
  } by {
    descends_through(versions, id, middle, top)
  }
}

pub proof fn blocks_are_inherited(
  versions: Versions,
  family: Str,
  earlier: [VersionId],
  later: [VersionId],
) {
  require every id in earlier { later.any(other => versions.descends(other, id)) }
  require every id in later { not versions.is_blocked(family, id) }

  claim every id in earlier { not versions.is_blocked(family, id) }

  descent_is_transitive(versions)
}

proof fn descends_through(versions: Versions, id: Str, middle: Str, top: Str) {
  require versions.descends(id, middle) and versions.descends(middle, top)
  decreases versions.depth_of(id)

  claim versions.descends(id, top)

  prove every source: Text {
    if versions.comes_from(id, source) and versions.descends(source, middle) {
      versions.descends(source, top)
    }
  } by {
    descends_through(versions, source, middle, top)
  }
}

proof fn descent_from_any_is_inherited(versions: Versions, id: Str, hashes: Set<Text>) {
  claim versions.descends_from_any(id, hashes)
    == ((versions.row(id) is some(version) and hashes.has(version.sha256())) or any source: Text {
      versions.comes_from(id, source) and versions.descends_from_any(source, hashes)
    })
}

proof fn has_ancestors(versions: Versions, seen: Set<VersionId>, id: Str, ancestor: Str) {
  require every other: Text {
    every source: Text {
      if seen.has(other) and versions.comes_from(other, source) { seen.has(source) }
    }
  }

  require seen.has(id) and versions.descends(id, ancestor)
  decreases versions.depth_of(id)

  claim seen.has(ancestor)

  prove every source: Text {
    if versions.comes_from(id, source) and versions.descends(source, ancestor) {
      seen.has(ancestor)
    }
  } by {
    has_ancestors(versions, seen, source, ancestor)
  }
}

proof fn latest_covers(versions: Versions, ids: [VersionId], latest: [VersionId], id: Str) {
  require versions.has_sources() and ids.has(id)
  require every other in ids {
    latest.has(other) or ids.any(later => versions.repeats(later, other))
  }

  decreases ids.sum(other => versions.depth_of(other)) - versions.depth_of(id)

  claim latest.any(later => versions.descends(later, id))

  prove every next in ids {
    if versions.repeats(next, id) { latest.any(later => versions.descends(later, id)) }
  } by {
    latest_covers(versions, ids, latest, next)
    prove versions.comes_from(next, id)
      and versions.descends(id, id)
      and versions.descends(next, id)
    descent_is_transitive(versions)
  }
}
