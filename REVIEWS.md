# Reviews

## 2027-01-08, at 2e1b4df

One bug, which needs damage on the disk. Nothing broke the rules for following, flags, withdrawals
or deleting a version.

### Bug: an upload gets 200, but its bytes aren't kept, if their earlier version is damaged
1. Head office uploads `Rye, salt` to `head-office/rye`, and north copies it.
2. Stop the server, cut the file in DATA/blobs that starts with `Rye, salt` to 4 bytes, and start it
   again. Both downloads get 503 `unavailable`, which is fair.
3. Head office uploads its own good `Rye, salt` to `head-office/rye` again.

**Right answer:** both files serve `Rye, salt` again, or else the upload is refused. A 200 tells
head office that its card is stored, and uploading it again is the first thing that anyone would try.

**What it did:** it answered 200, with the card's size and SHA-256. Both downloads still got 503, and
the master's did after a restart too, and after uploading other bytes and then `Rye, salt`. A master
whose stored file was removed, or had one byte changed, also got 200 and then 503. Deleting the
version and then uploading mended it, but a version that's in use can't be deleted.

### For the owner to decide
These work as README.md or NOTES.md says, or need far more data than a bakery has. Each was seen,
and could hurt someone. The worst are first.

1. **A recall misses a region's edit that head office adopted.** The master is `nuts` (V1), north
   edits it to `nuts+raisins`, and head office uploads those bytes. Naming north's version gets 409
   `bad_source`, so it names nothing. Withdrawing V1 blocks north, but the master and its followers
   serve the very same bytes. North can then upload them again, and is unblocked.
2. **A recall misses whatever didn't name its source.** Each of these is served once `nuts` is
   withdrawn:
   - The master's next version, `nuts, salt`.
   - An edit of a download of `nuts` that's uploaded after the master has moved on. That's so even if
     a sibling is blocked with the same bytes, or if the upload had `?madefrom=V1`, since a misspelled
     parameter is ignored without a word.
   - A blocked card with a newline added, that names a safe version. It isn't flagged either.
   - The withdrawn bytes at a new path.
3. **A copy that goes back to an outdated card isn't flagged.** North's `old+r` is flagged when the
   master goes from `old` to `new`. North merges or follows, and later uploads `old+r` or `old` again.
   It has that very version back, without the update, and has no flag.
4. **Deleting a version can put it beyond a recall.** Head office replaces `nuts` and deletes that
   version. North uploads its saved `nuts`, and withdrawing the version gets 404. Likewise, if north
   deletes its edit of `nuts` before the withdrawal, it can upload that edit afterwards.
5. **Any site can keep head office from deleting a mistake.** After `Payroll` is replaced, a shop
   copies the master and uploads anything with `made_from` naming it. Head office then gets 409
   `in_use`, which doesn't say who is using it, and `Payroll` is still served. A withdrawal would stop
   the downloads, but wouldn't free the bytes or the quota.
6. **A withdrawal of the wrong version can't be undone.** The family refuses that card until its
   master is deleted, and the master can't be while any site keeps a copy.
7. **A download can get 500 `over_cpu` at the limits.** Two sites made 20 generations of 9,900
   versions, each naming the ten before, and head office withdrew an unrelated version of the master.
   The last file isn't blocked, but its download takes about all of its 250 ms, and failed in 2 of 11
   tries. With half of those versions, it takes 0.12 s and never failed.

### What was tried
All of it ran on the built server, and nothing panicked.
- 911 random histories of 90 steps at three sites, with kills and restarts, against a separate model:
  uploads with and without sources, copies, moves, withdrawals, both deletions, previews and pages.
- 400 races of a version's deletion with its withdrawal, its download, an update and an upload that
  names it, and 100 of six uploads with one If-Match. One download that lost its race got 503 and not
  404, and the log said that a file was missing.
- Strangers, odd paths, account names, queries and headers, idempotency keys, uploads that were cut
  short, and deleting a history's versions while paging through it. A deleted version leaves the disk.
- 100 MiB in each direction at 300 KiB/s, and a download whose version is deleted midway.
- Data from the builds at a6caea3 and fef4d0d, opened by this one, with its unused versions deleted.
- 20,000 copies in the 100th generation, and deleting a master with 440,000 remembered hashes (1.6 s).

Not tried: a full disk, and the real quotas in slow/.

## 2027-01-08, at a5e25d6

No new bug. The code is as it was in the review above, so its bug and its questions still stand. This
one looked elsewhere: at the disk, memory, crashes, accounts, names and HTTP.

### For the owner to decide
Each was seen, and could hurt someone, but an owner could have wanted it. The worst are first.

1. **Saving a card that a colleague has renamed makes a master, which a recall misses.** North moves
   `north/bun` to `north/cards/bun`, and then an edit is uploaded to `north/bun`. It gets 201, and is
   still served once the master's version is withdrawn. That's so even if the upload began before the
   move. With If-Match it gets 412, and with `made_from` 409, but both are optional.
2. **A rollback that names the bad version loses the good card.** The master goes from `Rye` (V1) to
   `Rye, nuts` (V2), and back to `Rye` with `made_from=V2`, as a client would send that always names
   what it replaces. Withdrawing V2 blocks the master and its followers, as the preview says. Head
   office then gets 403 for `Rye`, even naming V1, though V1 is still served. Deleting the blocked
   version doesn't help, so it has to change a byte.
3. **A preview with a bad `from` can say that nothing would be reached.** `?from=null`, `None` or
   `undefined`, as a script might send for its first page, gets 200 with `{"blocked":[]}` or
   `{"follow":[],"flagged":[]}` and no `next`, for a master that has copies. `GET /files` gives its
   first page for those, so the same loop works there.
4. **A head-office account can't be fully shut out.** Any of them can add an account at head office
   or at north, use that to change or delete north's files, and keep using it once its own is removed.
   No route lists the accounts. Nor can anyone remove the first account if it's stolen: a second one
   from a new `ADMIN_NAME` gets 403 `outranked`.
5. **A crash on a disk that stays full can stop recalls.** With 2,000 copies, and no free space even
   after the server frees some, a kill and a restart left the store read-only. Logging in, withdrawing
   and deleting a 30 MiB version all got 507, while the card was still served and `/healthz` said 200.
   It recovered by itself once there was room. That's how the store starts, but NOTES.md says that
   deleting a version works on a full disk. It didn't happen when the server's own data filled it.
6. **Adopting a region's edit cuts that region off from updates.** The master takes north's exact
   bytes, and north is flagged and stays `edited`. It misses the next update too, unless it first
   uploads the card that it already has.

### What was tried
All of it ran on the built server, and nothing panicked.
- slow/quota.stet and slow/wide.stet pass, and README.md's examples give what they show.
- A full disk, faked by failing the server's system calls, and filled by uploads, by copies or from
  outside. Logins, withdrawals and both deletions worked, through restarts and kills, except as in 5.
- 117 kills and 46 stops during 134,880 requests from 12 callers, each retried under its idempotency
  key. No change was lost or made twice, and no stored file was left over.
- Each of the journal's files removed, cut, changed or swapped for an older one. The server refused
  to start, or warned, or still had the files and blocks that were checked. Also a linked blobs
  folder, and two servers on one DATA.
- A store that fills a memory limit of 256 MB, with 68,000 copies at long paths. Withdrawals, uploads
  and deletions worked. Previews of that master got 503, even with a small `limit`.
- 27,440 odd paths: each one that a copy may have can be downloaded, paged through and deleted. Also
  35 odd account names, and logging out, a new password or an account's removal during an upload.
- Resumed and conditional downloads across an update and a withdrawal, partial, gzipped and form
  uploads, a 100 MiB download piped into its own upload, and 24 such transfers at once.
- 100,020 copies racing for a site's 100,000 places, a withdrawal during 40 previews of them, and an
  upload straight after deleting 50,000 versions (2.5 s).

Not tried: a clock that's set back, a real full disk or power cut, and restoring a backup.
