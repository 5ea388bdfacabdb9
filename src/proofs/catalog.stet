// Lemmas for the claims in catalog.stet.
part of catalog

pub proof fn new_catalog_is_valid() { claim Catalog {}.is_valid() }

// Whether each of this catalog's files is in the other too, and came from the same file.
spec fn Catalog.has_same_origins_in(self, other: Catalog) -> Bool {
  every id: Text {
    if @files.row(id) is some(file) {
      other.files.row(id) is some(same)
        and same.parent() == file.parent()
        and same.generation == file.generation
    }
  }
}

// The same, and each also still follows, or has the same version of its own.
spec fn Catalog.has_same_links_in(self, other: Catalog) -> Bool {
  every id: Text {
    if @files.row(id) is some(file) {
      other.files.row(id) is some(same)
        and same.link == file.link
        and same.generation == file.generation
    }
  }
}

proof fn ancestry_is_kept(small: Catalog, large: Catalog) {
  require small.has_parents() and small.has_same_origins_in(large)

  claim every id: Text {
    every ancestor: Text {
      if small.files.row(id) is not none {
        large.descends(id, ancestor) == small.descends(id, ancestor)
      }
    }
  } by {
    one_ancestry_is_kept(small, large, id, ancestor)
  }

  claim every id: Text {
    if small.files.row(id) is not none { large.family(id) == small.family(id) }
  } by {
    one_ancestry_is_kept(small, large, id, id)
  }
}

proof fn one_ancestry_is_kept(small: Catalog, large: Catalog, id: Str, ancestor: Str) {
  require small.has_parents() and small.has_same_origins_in(large)
  require small.files.row(id) is not none
  decreases small.generation_of(id)

  claim large.descends(id, ancestor) == small.descends(id, ancestor)
  claim large.family(id) == small.family(id)

  if small.origin(id) is some(parent) { one_ancestry_is_kept(small, large, parent, ancestor) }
}

pub proof fn family_has_a_master(catalog: Catalog, id: Str) {
  require catalog.is_valid() and catalog.files.row(id) is not none
  decreases catalog.generation_of(id)

  claim catalog.is_master(catalog.family(id)) and catalog.descends(id, catalog.family(id))

  if catalog.origin(id) is some(parent) { family_has_a_master(catalog, parent) }
}

proof fn held_is_in_line(catalog: Catalog, id: Str) {
  require catalog.is_valid() and catalog.files.row(id) is not none
  decreases catalog.generation_of(id)

  claim catalog.held(id) is some(version) and catalog.is_in_line(id, version)

  if catalog.origin(id) is some(parent) { held_is_in_line(catalog, parent) }
}

pub proof fn new_bytes_need_a_version(catalog: Catalog, id: Str, upload: Upload) {
  spec sha256 = upload.content.sha256

  require catalog.is_valid() and not catalog.knows_bytes(id, sha256)
  require not catalog.is_withdrawn(id, sha256) and not catalog.has_blocked_bytes(id, sha256)

  claim not catalog.parent_has_bytes(id, sha256) and not catalog.brings_back_any(id, upload)
  claim catalog.takes_new_bytes(id, upload.named)
    == (catalog.can_name(id, upload.named) and not catalog.refuses(id, upload))

  if catalog.origin(id) is some(parent) { held_is_in_line(catalog, parent) }
}

proof fn leaf_has_no_descendants(catalog: Catalog, leaf: Str, id: Str) {
  require every other: Text { catalog.files.row(other)?.parent() != some(leaf) }
  decreases catalog.generation_of(id)

  claim catalog.descends(id, leaf) == (id == leaf)

  if catalog.origin(id) is some(parent) { leaf_has_no_descendants(catalog, leaf, parent) }
}

proof fn links_decide(small: Catalog, large: Catalog, id: Str) {
  require small.has_parents() and small.has_same_links_in(large)
  require small.files.row(id) is not none
  decreases small.generation_of(id)

  claim large.held(id) == small.held(id) and large.is_flagged(id) == small.is_flagged(id)

  if small.origin(id) is some(parent) { links_decide(small, large, parent) }
}

// Further files and versions make no difference to those of a valid catalog.
proof fn others_dont_matter(small: Catalog, large: Catalog) {
  require small.is_valid() and small.has_same_links_in(large)
  require small.versions.are_all_in(large.versions)
  require every card: Card {
    if small.files.row(card.0) is not none {
      large.versions.is_withdrawn(card.0, card.1) == small.versions.is_withdrawn(card.0, card.1)
    }
  }

  claim every id: Text {
    if small.files.row(id) is not none { large.is_as_before(small, id) }
  } by {
    links_decide(small, large, id)
    one_ancestry_is_kept(small, large, id, id)
    family_has_a_master(small, id)
    held_is_in_line(small, id)
    if small.held(id) is some(version) {
      versions.block_is_kept(small.versions, large.versions, small.family(id), version)
    }
  }
}

// A family that remembers a deleted file's blocked versions has the blocked bytes that it had.
proof fn blocked_bytes_are_kept(
  before: Catalog,
  after: Catalog,
  deleted: Str,
  family: Str,
  sha256: Str,
) {
  require after.is_valid() and after.has_same_origins_in(before)
  require after.versions.only_loses(before.versions, deleted)
  require every other: Text {
    after.versions.is_withdrawn(family, other) == before.versions.is_withdrawn(family, other)
  }

  require (after.versions.remembered_by_family.row((family, sha256)) is not none)
    == (before.versions.remembered_by_family.row((family, sha256)) is not none
      or (before.family(deleted) == family
        and before.versions.has_blocked(family, deleted, sha256)))

  claim after.family_has_blocked_bytes(family, sha256)
    == before.family_has_blocked_bytes(family, sha256)

  prove every version: Text {
    if after.versions.row(version) is some(stored) {
      after.versions.is_blocked(family, version) == before.versions.is_blocked(family, version)
        and after.family(stored.made_in) == before.family(stored.made_in)
    }
  } by {
    ancestry_is_kept(after, before)
    versions.block_is_kept(after.versions, before.versions, family, version)
  }
}

// What a deleted version made a file refuse, the hashes that it leaves behind still do.
proof fn refusal_is_kept(before: Catalog, after: Catalog, deleted: Str, id: Str, sha256: Str) {
  require before.is_valid() and after.is_valid() and identical(after.files, before.files)
  require after.versions.only_loses_one(before.versions, deleted)
  require every card: Card { after.versions.keeps_card(before.versions, card) }
  require before.versions.row(deleted) is some(stored)
    and after.versions.remembers_deleted(
      before.versions,
      before.family(stored.made_in),
      deleted,
      stored,
    )

  require before.files.row(id) is not none and before.refuses_bytes(id, sha256)

  claim after.refuses_bytes(id, sha256)

  ancestry_is_kept(before, after)
  prove every version: Text {
    if after.versions.row(version) is not none {
      after.versions.is_blocked(before.family(id), version)
        == before.versions.is_blocked(before.family(id), version)
    }
  } by {
    versions.block_is_kept(after.versions, before.versions, before.family(id), version)
  }
}

spec fn Catalog.is_write_to(self, before: Catalog, id: Str) -> Bool {
  before.is_valid()
    and before.files.row(id) is not none
    and @files.differs_only_at(before.files, id)
    and before.has_same_origins_in(self)
    and before.versions.are_all_in(@versions)
    and identical(@versions.withdrawn, before.versions.withdrawn)
}

proof fn write_spreads(before: Catalog, after: Catalog, id: Str, other: Str) {
  require after.is_write_to(before, id) and before.files.row(other) is not none
  decreases before.generation_of(other)

  claim after.is_reached_rightly(before, id, other)
  claim if before.follows(other, id) { before.held(other) == before.held(id) }

  held_is_in_line(before, other)
  one_ancestry_is_kept(before, after, other, other)
  if before.held(other) is some(version) {
    versions.block_is_kept(before.versions, after.versions, before.family(other), version)
  }

  if before.origin(other) is some(parent) { write_spreads(before, after, id, parent) }
}

// `version` is the one that the upload brought back or made, and `after` has it.
proof fn adds_no_later_card(
  before: Catalog,
  after: Versions,
  id: Str,
  upload: Upload,
  version: Str,
  later: Str,
) {
  spec sha256 = upload.content.sha256

  require before.is_valid() and before.versions.sources_are_older()
  require before.versions.are_all_in(after)
    and identical(after.withdrawn, before.versions.withdrawn)
  require before.can_name(id, upload.named) and not before.is_edit(id, upload)
  require before.is_earlier_upload(id, version, sha256)
    or (before.versions.row(version) is none
      and after.row(version) is some(made)
      and before.has_right_sources(id, upload, made))
  require before.is_later_card(id, later, sha256) and after.descends(version, later)

  claim before.bytes_descend_from(id, sha256, later)

  if before.is_earlier_upload(id, version, sha256) {
    versions.block_is_kept(before.versions, after, "", version)
  } else {
    prove every source: Text {
      if after.comes_from(version, source) and after.descends(source, later) {
        before.is_earlier_upload(id, source, sha256) and before.versions.descends(source, later)
      }
    } by {
      prove before.is_in_line(id, source) and not before.is_later_card(id, source, sha256)
      later_cards_lead_to_later_cards(before, id, source, later, sha256)
    }
  }
}

proof fn later_cards_lead_to_later_cards(
  catalog: Catalog,
  id: Str,
  version: Str,
  later: Str,
  sha256: Str,
) {
  require catalog.is_valid() and catalog.versions.sources_are_older()
  require catalog.is_in_line(id, version) and catalog.versions.descends(version, later)
  require catalog.is_later_card(id, later, sha256)

  claim catalog.is_later_card(id, version, sha256) or catalog.is_earlier_upload(id, version, sha256)

  versions.ancestor_is_older(catalog.versions, version, later)
  if catalog.versions.row(version) is some(stored) {
    sources_are_in_line(catalog, stored.made_in, version, later)
  }
}

// A file is descended from a card just if it's in that card's family, and descended from its bytes.
pub proof fn card_is_bytes_in_family(catalog: Catalog, id: Str, version: Str, stored: Version) {
  require catalog.is_valid() and identical(catalog.versions.row(version), some(stored))

  claim catalog.descends_from_card(id, version)
    == (catalog.family(id) == catalog.family(stored.made_in)
      and catalog.held(id) is some(held)
      and catalog.versions.descends_from_bytes(held, stored.sha256()))

  prove every same: Text {
    if catalog.descends_from_version(id, same) { catalog.is_in_line(id, same) }
  } by {
    stays_in_line(catalog, id, same)
  }
}

// What's descended from a version never leaves the descendants of the file that it was made in.
pub proof fn stays_in_line(catalog: Catalog, id: Str, version: Str) {
  require catalog.is_valid() and catalog.descends_from_version(id, version)

  claim catalog.is_in_line(id, version)

  held_is_in_line(catalog, id)
  if catalog.held(id) is some(held) { sources_are_in_line(catalog, id, held, version) }
}

proof fn sources_are_in_line(catalog: Catalog, id: Str, version: Str, ancestor: Str) {
  require catalog.is_valid() and catalog.is_in_line(id, version)
  require catalog.versions.descends(version, ancestor)
  decreases catalog.versions.depth_of(version)

  claim catalog.is_in_line(id, ancestor)

  prove every source: Text {
    if catalog.versions.comes_from(version, source)
        and catalog.versions.descends(source, ancestor) {
      catalog.is_in_line(id, ancestor)
    }
  } by {
    if catalog.versions.row(version) is some(made)
        and catalog.versions.row(source) is some(earlier) {
      descent_is_transitive(catalog, id, made.made_in, earlier.made_in)
      sources_are_in_line(catalog, id, source, ancestor)
    }
  }
}

proof fn descent_is_transitive(catalog: Catalog, id: Str, middle: Str, top: Str) {
  require catalog.descends(id, middle) and catalog.descends(middle, top)
  decreases catalog.generation_of(id)

  claim catalog.descends(id, top)

  if id != middle and catalog.origin(id) is some(parent) {
    descent_is_transitive(catalog, parent, middle, top)
  }
}
