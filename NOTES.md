# Notes

## Open questions about the spec
- **Does time pass by itself?** The brief doesn't say. A terminal can't tell when a key is released,
  so here each key is one beat of the night, and nothing moves between keys.
- **Can Apollo take cattle out of the cave?** Here he can't. The tracks buy the time to get them in.

## What must always hold
1. **Apollo doesn't cheat.** Until he sees a cow, he picks his way only from the prints and from
   where he has searched. Where the herd, Hermes and the cave are makes no difference.
2. **The trick works.** He never takes a pass whose prints point back at him while he has an
   unsearched one that's blank or whose prints lead away.
3. **Prints tell which way the cow faced.** Rock takes none, and a cell keeps only its newest.
4. **The count is honest.** No cow is lost or counted twice, and a hidden cow stays hidden.
5. **Nobody walks through a cliff,** and no two cows stand in one place.
6. **Every night ends,** by dawn at the latest, with a map of the way that Apollo really walked.
7. **Every night can be won,** and turning the herd at the right places does better than never
   turning it, or than walking it backward all the way.
