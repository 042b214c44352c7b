# Notes

## Open questions
- **When something has to be dropped, does dropping less or copying less come first?** SPEC.md asks
  for the least copying, and for dropping as a last resort. Dropping four blocks may need no copying
  where dropping one needs some. A dropped block is gone for good, so the heap never drops one that
  its stretch could do without, and only then looks for the least copying.

## Rules that must always hold
1. A pinned block stays where it is. It's never moved, dropped or freed.
2. My block keeps every byte until I free it or it's dropped, however often it moves.
3. Nothing is dropped if sliding within one stretch would make room, and then only blocks that I
   marked discardable, and none that could have been kept.
4. A handle never shows another block's contents. A dropped block's handle says that it's empty.
5. The heap slides the stretch that needs the least copying, and copies nothing if a hole fits.
6. I'm told of every block that moved or was dropped, and of no others.
7. A request is refused only if there's no way to meet it, and a refusal changes nothing.
