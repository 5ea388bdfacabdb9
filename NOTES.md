# Notes

## Open questions
None.

## Rules that must always hold
A *family* is a master and every file that was copied from it, at any remove.

1. An update never overwrites a copy that we edited.
2. A copy that we haven't edited, or have edited back to its parent's exact bytes, always has what
   its parent has.
3. Withdrawing a version blocks every version in its family that has its bytes, and all that's
   descended from any of them. It blocks nothing else, and nothing in another family. Nobody can
   download or copy a blocked file, or download a blocked version.
4. If our edited copy has missed an update, it's flagged, and so is everything copied from it.
5. A copy always knows where it came from, whatever is moved or renamed.
6. A preview shows what the change would do, and changes nothing.
7. Only our own site can change our files, and only head office can withdraw a version.
8. A version never changes, though its own site may mend it. It's only deleted with the file that it
   was made in, or alone if it isn't in use. Adding, moving or deleting a file leaves every other
   file's bytes, flag and block alone.
9. Nothing that's stored refers to a missing file or version.
10. A withdrawal lasts until its family's master is deleted. Until then, every file in the family
    refuses its bytes, except a copy whose parent has them.
11. Every copy refuses bytes that are blocked anywhere in its family, if they're new to it and its
    ancestors. That too outlasts the file that held them. The master may take them.
12. Withdrawing a version blocks every version that has it in `made_from`, and all that's descended
    from those. Only rule 19 keeps a version that an upload named out of that list.
13. An upload never clears its own copy's flag, unless it names the version that the parent then
    has, or has the parent's bytes.
14. Naming sources never changes or unblocks a stored version, or lets withdrawn bytes back in.
15. Only a version's own site can delete it.
16. Deleting a version never changes which bytes any file has, or whether it follows its parent.
17. A refused deletion changes nothing.
18. Deleting a version never lets a file take bytes that it refused as withdrawn or blocked.
19. Going back to earlier bytes never makes them descend from a later, different card of the same
    file just because the upload names it.
20. Once our upload is accepted, a version of ours that it leaves the file with can be downloaded
    whole, unless it's blocked.
21. An upload that has a parameter which the service doesn't know changes nothing.

## Other rules
- An upload that names versions doesn't count as an edit, even if none of them is a source. Each has
  to have been made in its file or an ancestor, and none may be blocked.
- A version that an earlier build made by a rollback keeps the later card as its source.
- A master's replacement isn't descended from the version before it unless it names that. So if two
  of a master's versions are unsafe, and neither is made from the other, withdraw both. An edit of a
  copy that names nothing is descended from what that copy held.
- If a master is replaced with the very bytes of an edited copy, the copy stays edited. It follows
  again once its own site uploads those bytes.
- Editing a flagged copy again doesn't clear its flag, and isn't descended from the update that it
  missed. For both, the site names its parent's version, or uploads its parent's bytes and then its
  edit.
- A copy that names sources, but not the version that its parent has when the upload ends, is
  flagged until it names its parent's version or follows again, even if the parent is rolled back.
  But if it was already edited, and names only the version that it had or still has that version,
  its flag works as if it had named nothing.
- To catch up, a copy has to name its parent's very version. Another with the same bytes won't do.
- If-Match is optional. Without it or `made_from`, an edit of an old download counts as made from
  the newest version, even one that came during the upload.
- Once If-Match has one well-formed SHA-256, those that aren't just don't match. But a list that's
  over 2 KB, or has a `*` or a quote that isn't closed, matches nothing, and gets 412.
- A withdrawn or blocked version can be deleted like any other, and so can a file's first.
- A deleted version can't be withdrawn, and a preview of that gets 404. Deleting one ignores
  If-Match, and works on a full disk. But a server that starts after a crash, on a disk with no room
  at all, may refuse every change until there's some.
- Uploading bytes that were made before in the same file or an ancestor brings back that version. So
  saving a master unchanged flags nothing, and rolling it back clears the flags that it caused.
- If those bytes may be any of several versions, as when head office adopted a region's edit, the
  upload makes a new one that `repeats` them, and is descended from them all. It counts toward the
  file's and the site's limits.
- So does an upload of earlier bytes that names a source which they aren't yet descended from. Like
  any new version, it flags the edited copies below.
- So does an edit of a following copy that names nothing, if its site first uploaded those bytes
  after the version that it follows was made, and they aren't yet descended from it. They may have
  been merged with that version, so they count as an edit of it, and are refused if it's blocked.
- A blocked copy can't be edited further, but can be redone from named sources that aren't blocked.
  It can also go back to its parent's bytes, or to an earlier version that isn't blocked and doesn't
  count as an edit. A blocked master can be replaced.
- No file takes the bytes of a blocked version that was made in it or an ancestor, whatever it
  names, unless its parent has them. That goes for a master too, and once the version is deleted.
- A copy can always go back to its parent's bytes, even if they're blocked. It's then blocked too.
  It may name blocked sources as it does, but one that it can't name still gets 409 `bad_source`.
- An unknown parameter gets its 400 first, and then a badly formed `made_from`, both before the
  checks of site and If-Match. An ID that isn't 32 lower-case hex digits is a bad form, and not a
  bad source.
- Every upload that could mend a version stores it afresh, damaged or not. Its downloads then have a
  new ETag, so one that's resumed starts again.
- Not even head office can download a blocked version. A download that has begun runs to its end.
- An edit that names nothing counts as made from what the copy has when the upload arrives. The
  service can't see text that's pasted from another file or version, and an upload to a new path is
  an unrelated master.
- Withdrawing the same bytes again in a family keeps the first reason, whichever version is named.
- `blocked_by` names the version that head office withdrew, or for a repeat, the first with those
  bytes in the same file. Once that's deleted, it names the version with those bytes that the
  blocked one is, or is made from.
- A withdrawal that an earlier build stored reaches its whole family as soon as this one starts.
- Head office can't change another site's files, and no file moves from one site to another.
- Anyone who's signed in may see a preview.
- A preview of an update is about bytes that are new to the family. Like that upload, it's refused
  if a source is bad or blocked, if the file is a blocked copy and it names none, or if the file has
  10,000 versions. It doesn't look at the site's quota.
- A preview of a path with no file gets 404, even if it names sources.
- A preview lists the same files whatever sources it names. It doesn't say that those would flag the
  copy itself, so that copy's followers are in `follow`.
- A list with `only` has a short page, even an empty one, only at its end or once that page has
  passed over 5,000 files that it doesn't list.
- A preview's pages go from the oldest file to the newest, and each is sorted by path.
- A path has up to 1,024 bytes, and is compared exactly, including its case. No part of it may be
  empty, start with a dot, or have ";.", a backslash or a control character.
- Folders are only the starts of paths, so there's nothing to create, move or delete.
- A site's files stay when its accounts are removed. Only the first account can remove another of
  head office's.
