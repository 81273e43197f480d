# Notes

## Open questions about the spec
- **How tight is "pulled tight"?** The shortest braid with the same tangle can need crossings that
  never happened. (Six crossings in which two of the dogs never meet can equal four in which they
  meet twice.) The spec asks for "the tangle that really happened, with its dates", so the rose holds
  only real crossings, and is sometimes longer than that shortest braid.
- **Who is on top when both dogs changed by the same amount?** The spec doesn't say. It's the dog
  whose column was chosen first, so that an even swap and its return undo each other.

## Rules that must always hold
1. Every crossing is a real overtaking, and every overtaking is a crossing. A tie isn't one.
2. At each crossing, the dog whose value changed more is on top.
3. The rose has exactly the tangle of the full braid.
4. Every crossing in the rose really happened, on the date beside it, and none is left that merely
   undoes another.
5. All three leashes are drawn on the one scale that the window shows.
6. My numbers are never misread. A cell that isn't a number is refused, with its line.
7. The same file and seed always give the same window, and making it never harms my file.
