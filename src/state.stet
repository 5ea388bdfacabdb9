// The stored data, and the rules that every change to it has to follow.
import server/attachments
import server/saved_state { Tx }
import server/store
import ./catalog { Catalog, File }
import ./old_withdrawals
import ./paths { Site, site_of }
import ./versions { Version }

pub type State {
  pub sites: store.Table<Text, Site> = store.Table(),  // where each account works, by its id
  pub catalog: Catalog = Catalog(),
}

pub State is store.Tables

pub const database = saved_state.Database<State>.new()

const max_files_per_site = 100_000

pub const store_options: saved_state.Options = saved_state.Options {
  files: attachments.Options { max_bytes_per_owner: 20 << 30, max_files_per_owner: 100_000 },
}

// The role of head office's accounts. Those of other sites have role 0.
pub const head_office_role = 1

pub fn State.is_own_path(self, account_id: Str, path: Str) -> Bool {
  // The rules and the routes both call this, so only this claim would notice a mistake in it.
  claim if result {
    @sites.row(account_id) is some(site) and (path == site or path.starts_with("{site}/"))
  }

  @sites.get(account_id) is some(site) and site == site_of(path)
}

pub State is saved_state.Stored {
  keeps_members = true
  keeps_files = true

  fn rules(before: State, after: State, edit tx: Tx) {
    // A new table won't compile until it's listed here.
    State { sites, catalog } = after

    by_head_office = sites.all_changes(before.sites, (_, _, _) => tx.role >= head_office_role)
    tx.guard_rule("only head office says where an account works", by_head_office)

    only_own_files = catalog.files.all_changes(before.catalog.files, (_, was, now) => {
      (was is not some(old_file) or before.is_own_path(tx.user_id, old_file.path))
        and (now is not some(new_file) or before.is_own_path(tx.user_id, new_file.path))
    })

    kept_own_files = tx.keeps_rule("only its own site changes a file", only_own_files)
    proved require kept_own_files

    check_copies(before.catalog, catalog, edit tx)
    check_versions(before, after, edit tx)
    check_deleted_versions(before, catalog, edit tx)
    check_withdrawals(before.catalog, catalog, edit tx)

    // A request may break this rule, so it has a message, which is sent with a 409.
    within_quota = catalog.files.all_new_values(
      before.catalog.files,
      file => "{site_of(file.path)}",
      site => {
        catalog.files.count_by(it => it.site, site) <= max_files_per_site
      },
    )

    tx.guard_rule(
      "a site has at most 100,000 files",
      within_quota,
      message: "Your site has too many files.",
    )

    // The tests that break a rule on purpose skip this. No route may (package.stet).
    if not tx.skips_proof {
      proved require if before.catalog.is_valid() { catalog.is_valid() }
    }
  }
}

inline fn check_copies(before: Catalog, after: Catalog, edit tx: Tx) {
  have_origins = after.files.all_changes(before.files, (id, was, now) => match (was, now) {
    (none, some(added)) => added.parent() is not some(parent) or after.files.has(parent)
    (some(earlier), some(later)) => later.parent() == earlier.parent()
    (_, none) => after.files.count_by(it => it.parent, id) == 0
  })

  kept_origins = tx.keeps_rule("a copy never loses its origin", have_origins)
  proved require kept_origins

  // A rule can't see which file a request names. But a change that updates one file can't also
  // overwrite or delete an edited copy, even if both are the same site's.
  edits_survive = after.files.all_changes(before.files, (id, was, now) => {
    not loses_edit(was, now) or after.files.all_changes(before.files, (other, earlier, later) => {
      other == id or not is_update(earlier, later)
    })
  })

  kept_edits = tx.keeps_rule("an update never overwrites an edited copy", edits_survive)
  proved require kept_edits
}

fn loses_edit(was: File?, now: File?) -> Bool {
  was?.link is some(:edited(_)) and now?.link != was?.link
}

fn is_update(was: File?, now: File?) -> Bool {
  was is some(earlier) and now is some(later) and later.link != earlier.link
}

inline fn check_versions(before: State, after: State, edit tx: Tx) {
  old_versions = before.catalog.versions
  versions = after.catalog.versions

  made_in_own_files = versions.all_changes(old_versions, (_, was, now) => match (was, now) {
    (none, some(added)) => after.catalog.files.get(added.made_in) is some(file)
      and before.is_own_path(tx.user_id, file.path)
    else => true
  })

  kept_own_versions = tx.keeps_rule("only its own site adds a version to a file", made_in_own_files)
  proved require kept_own_versions

  never_edited = versions.all_changes(old_versions, (_, was, now) => match (was, now) {
    (some(earlier), some(later)) => later.is_same_as(earlier)
    (none, some(added)) => added.old_withdrawal is none
    else => true
  })

  kept_history = tx.keeps_rule("a version never changes", never_edited)
  proved require kept_history

  mended_at_own_site = versions.all_changes(old_versions, (_, was, now) => match (was, now) {
    (some(earlier), some(later)) => later == earlier
      or (after.catalog.files.get(later.made_in) is some(file)
        and before.is_own_path(tx.user_id, file.path))
    else => true
  })

  kept_own_bytes = tx.keeps_rule("only its own site mends a version", mended_at_own_site)
  proved require kept_own_bytes
}

inline fn check_deleted_versions(before: State, after: Catalog, edit tx: Tx) {
  old_versions = before.catalog.versions

  from_own_files = after.versions.all_changes(old_versions, (_, was, now) => match (was, now) {
    (some(deleted), none) => before.catalog.files.get(deleted.made_in) is some(file)
      and before.is_own_path(tx.user_id, file.path)
    else => true
  })

  kept_others_versions = tx.keeps_rule("only its own site deletes a version", from_own_files)
  proved require kept_others_versions

  were_unused = after.versions.all_changes(old_versions, (id, was, now) => {
    not is_deleted_alone(after, was, now) or not before.catalog.is_in_use(id)
  })

  kept_versions = tx.keeps_rule("a version in use is only deleted with its file", were_unused)
  proved require kept_versions

  leave_files_alone = after.versions.all_changes(old_versions, (_, was, now) => {
    not is_deleted_alone(after, was, now)
      or after.files.all_changes(before.catalog.files, (_, _, _) => false)
  })

  kept_files = tx.keeps_rule("deleting a version changes no file", leave_files_alone)
  proved require kept_files
}

fn is_deleted_alone(after: Catalog, was: Version?, now: Version?) -> Bool {
  was is some(deleted) and now is none and after.files.has(deleted.made_in)
}

inline fn check_withdrawals(before: Catalog, after: Catalog, edit tx: Tx) {
  old_cards = before.versions.withdrawn
  cards = after.versions.withdrawn

  withdraws_nothing = cards.all_changes(old_cards, (card, was, now) => match (was, now) {
    (none, some(added)) => old_withdrawals.is_carried_over(before, card, added)
    else => true
  })

  tx.guard_rule(
    "only head office withdraws a version",
    withdraws_nothing or tx.role >= head_office_role,
  )

  are_final = cards.all_changes(old_cards, ((family, _), was, now) => {
    was is not some(earlier)
      or now?.withdrawal == some(earlier.withdrawal)
      or not after.files.has(family)
  })

  kept_withdrawals = tx.keeps_rule("a withdrawal lasts for as long as its family", are_final)
  proved require kept_withdrawals

  families_remember = after.versions.remembered_by_family.all_changes(
    before.versions.remembered_by_family,
    ((family, _), _, now) => now is not none or not after.files.has(family),
  )

  kept_family_hashes = tx.keeps_rule("a family never forgets blocked bytes", families_remember)
  proved require kept_family_hashes

  files_remember = after.versions.remembered_by_file.all_changes(
    before.versions.remembered_by_file,
    ((file, _), _, now) => now is not none or not after.files.has(file),
  )

  kept_file_hashes = tx.keeps_rule("a file never forgets its blocked bytes", files_remember)
  proved require kept_file_hashes
}
