# Notes

## Open questions about the spec
None.

## What must always hold
1. **Apollo doesn't cheat.** Until he sees a cow, he picks his way only from the prints and from
   where he has searched. Where the herd, Hermes and the cave are makes no difference.
2. **The trick works.** While he's tracking, he never takes a pass whose prints point back if he has an
   unsearched one that's blank or whose prints lead away.
3. **Prints tell which way the cow faced.** Rock takes none, and a cell keeps only its newest.
4. **The count is honest.** No cow is lost or counted twice, and a hidden cow stays hidden.
5. **Nobody walks through a cliff,** and no two cows stand in one place.
6. **Every night ends,** by dawn at the latest, with a map of the way that Apollo really walked.
7. **Every night from 1 to 99 can be won.** A player who just follows the herd toward the cave does better by
   turning it at the right forks than by keeping either gait all night. From night 6 on, that player
   hides it all in at least half of the tries, and doesn't with one gait.
8. **A night's number always gives the same land, herd and head start.** No two nights have the same
   canyons, even mirrored, and any hint is true of its land.
9. **The screen never says that Apollo is reading the tracks** while he's running to where he saw a cow.
10. **It's playable without color.** With or without it, the cells that show as lit are just those whose
    prints he reads at a fork.
11. **A watched drive obeys the player's own rules,** before and after it's taken over. Left alone, it's a real
    win, and is the same every time. Taking it over changes nothing on the board, and takes no time.
12. **A best count never falls, and is only ever a count that the player earned.** A night earns nothing once a
    watched drive has played a beat of it. The screen says that a night earns no best only when that's true.
13. **Saving loses nothing without a word.** Two games that are open at once keep each other's counts, a kill
    loses no earlier count, and a file that's damaged is left alone. If the player leaves by `q` or Ctrl-C, each
    best that they earned is saved, or they're told that it wasn't.

## Other rules that a player would notice
These are the ones that neither SPEC.md nor README.md gives.

### The herd
- Cows run when Hermes is within five steps, or three on grass, or when a running cow touches them.
- A cow goes away from the cave only if Hermes is within two steps, or if it stumbles or is stepping
  around him. One that's chased that way goes at half speed.
- A backing cow steps every other beat, and one step in four goes sideways.
- A call carries twelve steps, and moves only the cows that aren't two steps ahead of Hermes. They
  take the shortest way around him, and wait if another cow is in it.

### Apollo
- When two passes score the same, he takes the first clockwise from north.
- A clearing counts as searched once he steps into it, unless a cow draws him back out while it still
  has a new way.
- With no new way left he retraces his steps, and once he has been everywhere he starts again.
- He stops for ten beats at a dead end, and for three after catching a cow, and sees nothing then.
- When he loses sight of the herd, he runs to where he last saw a cow, and then goes back to the prints.
  Until he gets there, the screen says that he "runs after a glimpse", in the color of a chase, unless
  he has just seen the herd, has caught a cow or is hunting in a dead end.

### The nights
- Dawn comes after 200 beats, and a cow that's still out doesn't count as hidden.
- Nights 6 to 99 each have sand, grass and rock, and a road of at least 40 steps. They open within a second.
  - Nights 6 to 29 have 5 cows and at least 2 forks on the road, and no lit cell is rock.
  - Nights 30 to 59 have 6 cows and at least 3 forks, and the road leaves one by a pass that's all rock.
  - Nights 60 to 99 have 8 cows and at least 4 forks, such a pass, and a loop in the canyons.

### The screen
- A lit cell that no figure covers shows its print, or else its ground, beside the lit mark. The last map
  has no such marks.
- Apollo covers Hermes if they share a cell.
- A fork has a sign only while he has more than one new way to choose from there, and not if he'll run
  across it to where he last saw a cow.
- On the last map, a wrong turn is each time that he left the shortest road to the cave. If he left it
  twice at one spot, only the later number shows.
- In a terminal smaller than 80 by 24, the game asks for more room, and ignores all of its keys but `q`.

### Choosing a night
- Any night can be chosen, won or not. `n` takes two digits and ignores more, so `07` is night 7. An empty or
  zero number is refused and cleared.
- The rules page lists nights 1 to 5, and a later night only while it's the one that enter leads to.
- Going on from night 99 leads to the rules, where enter begins night 1, whichever nights are won.

### Watching and taking over
- While watching, the advice line names the action that was just played. The last action isn't named,
  since it brings up the last map. Reading the rules keeps the drive's place, and choosing a night ends it.
- After a drive is taken over part way, the advice line says that it earns no best, even if a cow is behind, until
  the player's next action. Turning the herd and walking into a cliff are actions, and reading the rules isn't.
  That night's last map has its own count, beside the best as it stood, and "Taken over: no best" in place of any
  "Saving failed!".

### Saving
- A night that's restarted or quit before its end earns nothing. One that ends with none hidden has a best of 0.
- The game saves as it starts, and whenever the player ends a night, even one that was taken over or has no new
  best. Each save also picks up other games' counts. If it fails, the player's own last map says "Saving failed!",
  and a watched night's never does.
- None of a damaged file's counts are used. A file that lists a night twice isn't damaged: the higher count is
  used, and a save writes each night once, in order.
- A save that has nothing new writes and removes a trial file with one more night's count, beside the real one,
  and fails if it can't. So the rules page warns of a full disk in good time. The trial doesn't replace the real
  file, so a disk that refuses only that step is found out at the first new best.
- A save waits two seconds for another game's to finish, and otherwise counts as failed.
- A best is *unsaved* from when this run sets or raises it, even to 0, until a save keeps it or finds as much in
  the file. It lasts until the program ends, and each later save tries it again. Leaving only saves if there is one.
- If `q` has waited a quarter of a second for another game, it says so. Ctrl-C then ends the game by SIGINT, and
  another signal leaves it two more seconds. A further Ctrl-C doesn't cut short the last try after Ctrl-C or a signal.
