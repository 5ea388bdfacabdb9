// Lemmas for the claims in catalog.stet.
part of catalog

pub proof fn new_catalog_is_valid() { claim Catalog {}.is_valid() }

proof fn ancestry_is_kept(small: Catalog, large: Catalog) {
  require small.has_parents() and small.has_same_origins_in(large)

  claim every id: Text {
    every ancestor: Text {
      if small.files.row(id) is not none {
        large.descends(id, ancestor) == small.descends(id, ancestor)
      }
    }
  } by {
    one_ancestry_is_kept(small, large, id, ancestor)
  }
}

proof fn one_ancestry_is_kept(small: Catalog, large: Catalog, id: Str, ancestor: Str) {
  require small.has_parents() and small.has_same_origins_in(large)
  require small.files.row(id) is not none
  decreases small.generation_of(id)

  claim large.descends(id, ancestor) == small.descends(id, ancestor)

  if small.origin(id) is some(parent) { one_ancestry_is_kept(small, large, parent, ancestor) }
}

proof fn held_is_in_line(catalog: Catalog, id: Str) {
  require catalog.is_valid() and catalog.files.row(id) is not none
  decreases catalog.generation_of(id)

  claim catalog.held(id) is some(version) and catalog.is_in_line(id, version)

  if catalog.origin(id) is some(parent) { held_is_in_line(catalog, parent) }
}

proof fn leaf_has_no_descendants(catalog: Catalog, leaf: Str, id: Str) {
  require every other: Text { catalog.files.row(other)?.parent() != some(leaf) }
  decreases catalog.generation_of(id)

  claim catalog.descends(id, leaf) == (id == leaf)

  if catalog.origin(id) is some(parent) { leaf_has_no_descendants(catalog, leaf, parent) }
}
