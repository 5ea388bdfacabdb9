# Reviews

## 2027-01-08, at 2e1b4df

One bug, which needs damage on the disk. Nothing broke the rules for following, flags, withdrawals
or deleting a version.

### Bug: an upload gets 200, but its bytes aren't kept, if their earlier version is damaged
1. Head office uploads `Rye, salt` to `head-office/rye`, and north copies it.
2. Stop the server, cut the file in DATA/blobs that starts with `Rye, salt` to 4 bytes, and start it
   again. Both downloads get 503 `unavailable`, which is fair.
3. Head office uploads its own good `Rye, salt` to `head-office/rye` again.

**Right answer:** both files serve `Rye, salt` again, or else the upload is refused. A 200 tells
head office that its card is stored, and uploading it again is the first thing that anyone would try.

**What it did:** it answered 200, with the card's size and SHA-256. Both downloads still got 503, and
the master's did after a restart too, and after uploading other bytes and then `Rye, salt`. A master
whose stored file was removed, or had one byte changed, also got 200 and then 503. Deleting the
version and then uploading mended it, but a version that's in use can't be deleted.

### For the owner to decide
These work as README.md or NOTES.md says, or need far more data than a bakery has. Each was seen,
and could hurt someone. The worst are first.

1. **A recall misses a region's edit that head office adopted.** The master is `nuts` (V1), north
   edits it to `nuts+raisins`, and head office uploads those bytes. Naming north's version gets 409
   `bad_source`, so it names nothing. Withdrawing V1 blocks north, but the master and its followers
   serve the very same bytes. North can then upload them again, and is unblocked.
2. **A recall misses whatever didn't name its source.** Each of these is served once `nuts` is
   withdrawn:
   - The master's next version, `nuts, salt`.
   - An edit of a download of `nuts` that's uploaded after the master has moved on. That's so even if
     a sibling is blocked with the same bytes, or if the upload had `?madefrom=V1`, since a misspelled
     parameter is ignored without a word.
   - A blocked card with a newline added, that names a safe version. It isn't flagged either.
   - The withdrawn bytes at a new path.
3. **A copy that goes back to an outdated card isn't flagged.** North's `old+r` is flagged when the
   master goes from `old` to `new`. North merges or follows, and later uploads `old+r` or `old` again.
   It has that very version back, without the update, and has no flag.
4. **Deleting a version can put it beyond a recall.** Head office replaces `nuts` and deletes that
   version. North uploads its saved `nuts`, and withdrawing the version gets 404. Likewise, if north
   deletes its edit of `nuts` before the withdrawal, it can upload that edit afterwards.
5. **Any site can keep head office from deleting a mistake.** After `Payroll` is replaced, a shop
   copies the master and uploads anything with `made_from` naming it. Head office then gets 409
   `in_use`, which doesn't say who is using it, and `Payroll` is still served. A withdrawal would stop
   the downloads, but wouldn't free the bytes or the quota.
6. **A withdrawal of the wrong version can't be undone.** The family refuses that card until its
   master is deleted, and the master can't be while any site keeps a copy.
7. **A download can get 500 `over_cpu` at the limits.** Two sites made 20 generations of 9,900
   versions, each naming the ten before, and head office withdrew an unrelated version of the master.
   The last file isn't blocked, but its download takes about all of its 250 ms, and failed in 2 of 11
   tries. With half of those versions, it takes 0.12 s and never failed.

### What was tried
All of it ran on the built server, and nothing panicked.
- 911 random histories of 90 steps at three sites, with kills and restarts, against a separate model:
  uploads with and without sources, copies, moves, withdrawals, both deletions, previews and pages.
- 400 races of a version's deletion with its withdrawal, its download, an update and an upload that
  names it, and 100 of six uploads with one If-Match. One download that lost its race got 503 and not
  404, and the log said that a file was missing.
- Strangers, odd paths, account names, queries and headers, idempotency keys, uploads that were cut
  short, and deleting a history's versions while paging through it. A deleted version leaves the disk.
- 100 MiB in each direction at 300 KiB/s, and a download whose version is deleted midway.
- Data from the builds at a6caea3 and fef4d0d, opened by this one, with its unused versions deleted.
- 20,000 copies in the 100th generation, and deleting a master with 440,000 remembered hashes (1.6 s).

Not tried: a full disk, and the real quotas in slow/.
