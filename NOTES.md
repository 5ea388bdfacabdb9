# Notes

## Open questions
SPEC.md leaves these open. Each has the answer that the service gives today.

- **Is a new version descended from the one before it?** A master's replacement isn't, or
  withdrawing a bad card would block its correction too. So if two of a master's versions are
  unsafe, withdraw both. An edit of a copy is descended from what that copy held, since nobody can
  tell whether the edit took the unsafe part out.
- **What if a master is replaced with the very bytes of an edited copy?** The copy stays edited,
  or the next update would overwrite it. It follows again once its own site uploads those bytes.
- **Does editing a flagged copy again clear its flag?** No. The site uploads its parent's bytes,
  and then its edit. That records which version the edit was made from, so that withdrawing that
  version finds it.
- **Can a withdrawal be undone?** No, and the withdrawn bytes can't be uploaded again to the same
  file or its copies. Bytes that differ at all can.
- **What happens to the copies of a deleted file?** A file that has copies can't be deleted, so no
  copy loses its origin. To retire a master, move it or withdraw it.

## Rules that must always hold
1. An update never overwrites a copy that we edited.
2. A copy that we haven't edited, or have edited back to its parent's exact bytes, always has what
   its parent has.
3. Withdrawing a version blocks every file descended from it, and no unrelated file. Nobody can
   download or copy a blocked file.
4. If our edited copy has missed an update, it's flagged, and so is everything copied from it.
5. A copy always knows where it came from, whatever is moved or renamed.
6. A preview shows what the change would do, and changes nothing.
7. Only our own site can change our files, and only head office can withdraw a version.
