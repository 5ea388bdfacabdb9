# Notes

## Open questions
None.

## Rules that must always hold
README.md explains the terms.

1. An update never overwrites a copy that we edited.
2. A copy that we haven't edited, or have edited back to its parent's exact bytes, always has what
   its parent has.
3. A copy always knows where it came from, whatever is moved or renamed.
4. If our edited copy has missed an update, it's flagged, and so is everything copied from it. An
   upload never clears its own copy's flag, unless it names the version that the parent then has, or
   has the parent's bytes.
5. Withdrawing a version blocks every version in its family that has its bytes, and all that's
   descended from any of them, as through `made_from`. It blocks nothing else, and nothing in another
   family. Nobody can download or copy a blocked file, or download a blocked version.
6. An upload is descended from every version that it names, with one exception. Going back to earlier
   bytes never makes them descend from a later, different card of the same file just because the
   upload names it.
7. A withdrawal lasts until its family's master is deleted. Until then, every file in the family
   refuses its bytes, except a copy whose parent has them. Every copy also refuses bytes that are
   blocked anywhere in its family, if they're new to it and its ancestors, though the master may take
   them. Both refusals outlast the file that held the bytes. Naming sources never unblocks a stored
   version or lets withdrawn bytes back in, and deleting a version never lets a file take bytes that
   it refused as withdrawn or blocked.
8. Only our own site can change our files or delete their versions, and only head office can withdraw
   a version.
9. A version never changes, though its own site may mend it. It's only deleted with the file that it
   was made in, or alone if it isn't in use.
10. Once our upload is accepted, a version of ours that it leaves the file with can be downloaded
    whole, unless it's blocked.
11. Adding, moving or deleting a file leaves every other file's bytes, flag and block alone. Deleting
    a version never changes which bytes any file has, or whether it follows its parent.
12. Nothing that's stored refers to a missing file or version.
13. A preview shows what the change would do, and changes nothing. Nor does a refused deletion change
    anything, or an upload that has a parameter which the service doesn't know.

## Other rules

### Uploads
- An edit that names nothing is made from what the copy has when the upload ends. So without
  If-Match, an edit of an old download counts as made from the newest version.
- An upload that names versions doesn't count as an edit, even if none of them is a source.
- To catch up, a copy has to name its parent's very version. Another with the same bytes won't do.
- In three cases, earlier bytes don't bring back their version, but make a new one that `repeats` it.
  Like any new version, that counts toward the limits, and flags the edited copies below.
  - The bytes may be any of several versions, as when head office adopted a region's edit. The new
    one is descended from them all.
  - The upload names a source that they aren't yet descended from.
  - A following copy uploads them and names nothing, its site first uploaded them after the version
    that it follows was made, and they aren't yet descended from that. They may have been merged
    with it, so they count as an edit of it, and are refused if it's blocked.
- Every upload that could mend a version stores it afresh, damaged or not. Its downloads then have a
  new ETag, so one that's resumed starts again.

### Withdrawals and deletions
- A blocked copy can go back to an earlier version that isn't blocked and doesn't count as an edit.
- A download that has begun runs to its end, even if its version is withdrawn meanwhile.
- Withdrawing the same bytes again in a family keeps the first reason, whichever version is named.
- `blocked_by` names the version that head office withdrew, or for a repeat, the first with those
  bytes in the same file. Once that's deleted, it names the version with those bytes that the
  blocked one is, or is descended from.
- A withdrawal that an earlier build stored reaches its whole family as soon as this one starts.
- A deleted version can't be withdrawn, and a preview of that gets 404.
- Deleting a version ignores If-Match, and works on a full disk.

### Previews
- A preview of an update is about bytes that are new to the family. It doesn't look at the site's
  quota, and a path with no file gets 404, even if it names sources.
- A preview lists the same files whatever sources it names. It doesn't say that those would flag the
  copy itself, so that copy's followers are in `follow`.
- A preview's pages go from the oldest file to the newest, and each is sorted by path.

### Requests
- An unknown parameter gets its 400 first, and then a badly formed `made_from`, both before the
  checks of site and If-Match. An ID that isn't 32 lower-case hex digits is a bad form, and not a
  bad source.
- Once If-Match has one well-formed SHA-256, those that aren't just don't match. But a list that's
  over 2 KB, or has a `*` or a quote that isn't closed, matches nothing, and gets 412.
- A path has up to 1,024 bytes, and is compared exactly, including its case. No part of it may be
  empty, start with a dot, or have ";.", a backslash or a control character.
- Folders are only the starts of paths, so there's nothing to create, move or delete. No file moves
  from one site to another.
- A site's files stay when its accounts are removed. Only the first account can remove another of
  head office's.
