// Lemmas about versions.
part of versions

proof fn withdrawal_spreads(before: Versions, after: Versions, withdrawn: Str, id: Str) {
  require every other: Text { after.source_of(other) == before.source_of(other) }
  require every other: Text {
    after.is_withdrawn(other) == (before.is_withdrawn(other) or other == withdrawn)
  }

  decreases before.depth_of(id)

  claim after.is_blocked(id) == (before.is_blocked(id) or before.descends(id, withdrawn))

  if before.source_of(id) is some(source) { withdrawal_spreads(before, after, withdrawn, source) }
}

pub proof fn block_is_kept(few: Versions, more: Versions, id: Str) {
  require few.has_sources() and few.are_all_in(more) and few.row(id) is not none
  decreases few.depth_of(id)

  claim more.is_blocked(id) == few.is_blocked(id)

  if few.source_of(id) is some(source) { block_is_kept(few, more, source) }
}
