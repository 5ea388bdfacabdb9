# Notes

## Open questions
SPEC.md leaves these open. Each has the answer that the service gives today.

- **Is a new version descended from the one before it?** A master's replacement isn't, or
  withdrawing a bad card would block its correction too. So if two of a master's versions are
  unsafe, withdraw both. An edit of a copy is descended from what that copy held, since nobody can
  tell whether the edit took the unsafe part out.
- **What if a master is replaced with the very bytes of an edited copy?** The copy stays edited,
  or the next update would overwrite it. It follows again once its own site uploads those bytes.
- **Does editing a flagged copy again clear its flag?** No. The site uploads its parent's bytes,
  and then its edit. That records which version the edit was made from, so that withdrawing that
  version finds it.
- **Is an edit of a flagged copy made from the update that it missed?** Not until its site clears the
  flag. So a withdrawal misses an update that was merged by hand, and any edit that a shop made of
  that meanwhile. Counting every such edit would block copies that never took the update.
- **Does a withdrawal block a relative that has the same bytes, but wasn't made from that version?**
  No. If head office adopts a region's edit, and the region stays edited, each keeps its own version,
  and head office has to withdraw both. The alternative is to block those bytes in the whole family.
- **Should an edit of a copy need If-Match?** It doesn't. Without it, an edit of an old download
  counts as made from the newest version, even one that came during the upload. It isn't flagged,
  and withdrawing the old version misses it. Requiring it would refuse a plain PUT.
- **Can a withdrawal be undone?** No, and the withdrawn bytes can't be brought back by uploading
  them to the same file or its copies, unless the parent has a version of its own with those bytes.
  A master can take any bytes that differ at all.
- **What happens to the copies of a deleted file?** A file that has copies can't be deleted, so no
  copy loses its origin. To retire a master, move it or withdraw it.
- **Does deleting a file delete its withdrawn versions?** Yes, with their reasons, since no other
  file can have them. The service then doesn't know those bytes if someone uploads them again.
  So a shop can delete its blocked edit, copy the parent afresh and upload the same edit. The
  alternative is to refuse that deletion, or to remember the hash.
- **Can old versions be cleared out?** No, and a file that has copies can't be deleted. So a master
  with 10,000 versions, or head office at its quota, can be withdrawn or rolled back but not
  corrected. The alternative is a route that deletes the versions that nothing uses.

## Rules that must always hold
1. An update never overwrites a copy that we edited.
2. A copy that we haven't edited, or have edited back to its parent's exact bytes, always has what
   its parent has.
3. Withdrawing a version blocks every file descended from it, and no unrelated file. Nobody can
   download or copy a blocked file.
4. If our edited copy has missed an update, it's flagged, and so is everything copied from it.
5. A copy always knows where it came from, whatever is moved or renamed.
6. A preview shows what the change would do, and changes nothing.
7. Only our own site can change our files, and only head office can withdraw a version.
8. A version never changes, apart from its withdrawal, and is only deleted with the file that it was
   made in. Adding, moving or deleting a file leaves every other file's bytes, flag and block alone.
9. Nothing that's stored refers to a missing file or version.

## Other rules
- Uploading bytes that were made before in the same file or an ancestor brings back that version. So
  saving a master unchanged flags nothing, and rolling it back clears the flags that it caused.
- If those bytes may be any of several versions, as when head office adopted a region's edit, the
  upload makes a new one that `repeats` them, and is descended from them all. It counts toward the
  file's and the site's limits.
- So does an edit of a following copy, if its site first uploaded those bytes after the version that
  it follows was made, and they aren't yet descended from it. They may have been merged with that
  version, so they count as an edit of it, and are refused if it's blocked.
- A blocked copy can't be edited further. It can go back to its parent's bytes, or to an earlier
  version that isn't blocked and doesn't count as an edit. A blocked master can be replaced.
- A copy can always go back to its parent's bytes, even if they're blocked. It's then blocked too.
- Not even head office can download a blocked version. A download that has begun runs to its end.
- An edit counts as made from what the copy has when the upload arrives. The service can't see text
  that's pasted from another file or version, and an upload to a new path is an unrelated master.
- Withdrawing a version again keeps the first reason. Withdrawing a repeat withdraws the first
  version with those bytes in the same file, and so blocks both.
- Head office can't change another site's files, and no file moves from one site to another.
- Anyone who's signed in may see a preview.
- A preview of an update is about new bytes from the file's own site. Like that upload, it's refused
  if the file is a blocked copy or has 10,000 versions. It doesn't look at the site's quota.
- A preview's pages go from the oldest file to the newest, and each is sorted by path.
- A path has up to 1,024 bytes, and is compared exactly, including its case. No part of it may be
  empty, start with a dot, or have ";.", a backslash or a control character.
- Folders are only the starts of paths, so there's nothing to create, move or delete.
- A site's files stay when its accounts are removed. Only the first account can remove another of
  head office's.
