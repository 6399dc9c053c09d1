# Notes

## Open questions about the spec
None.

## What must always hold
1. **Apollo doesn't cheat.** Until he sees a cow, he picks his way only from the prints and from
   where he has searched. Where the herd, Hermes and the cave are makes no difference.
2. **The trick works.** While he's tracking, he never takes a pass whose prints point back if he has an
   unsearched one that's blank or whose prints lead away.
3. **Prints tell which way the cow faced.** Rock takes none, and a cell keeps only its newest.
4. **The count is honest.** No cow is lost or counted twice, and a hidden cow stays hidden.
5. **Nobody walks through a cliff,** and no two cows stand in one place.
6. **Every night ends,** by dawn at the latest, with a map of the way that Apollo really walked.
7. **Every night from 1 to 99 can be won.** A player who just follows the herd toward the cave does better by
   turning it at the right forks than by keeping either gait all night. From night 6 on, that player
   hides it all in at least half of the tries, and doesn't with one gait.
8. **The screen never says that Apollo is reading the tracks** while he's running to where he saw a cow.
9. **It's playable without color.** With or without it, the cells that show as lit are just those whose
   prints he reads at a fork.
10. **The watched drive is a real win** under the player's own rules, and is the same every time.
11. **A best count never falls, and is only ever a count that the player earned.** Watching earns nothing,
    and so nor does a night that was taken over after the drive had played a beat of it.
12. **Saving loses nothing.** Two games that are open at once keep each other's counts, a kill loses no
    earlier count, and a file that's damaged is left alone.
13. **A night's number always gives the same land, herd and head start.** No two nights have the same
    canyons, even mirrored, and any hint is true of its land.
14. **Taking over a drive changes nothing on the board, and takes no time.** After it, the herd and Apollo obey
    the same rules as in any other night.
15. **No best is lost without a word.** If the player leaves by `q` or Ctrl-C, each best that they earned is saved,
    or they're told that it wasn't.
16. **The screen says that a night earns no best only when that's true.**

## Other rules that a player would notice
- Time passes only on a key.
- Turning the herd takes no time, and nor does walking into a cliff. Walking into a cow takes a beat.
- A cow leaves its print as it steps out of a cell. Hermes and Apollo leave none.
- Cows run when Hermes is within five steps, or three on grass, or when a running cow touches them.
- A cow goes away from the cave only if Hermes is within two steps, or if it stumbles or is stepping
  around him. One that's chased that way goes at half speed.
- Chasing a trotting cow back through a pass, to leave a false trail, is a fair trick. It can win a
  night on which the herd is never turned.
- A backing cow steps every other beat, and one step in four goes sideways.
- A call carries twelve steps, and moves only the cows that aren't two steps ahead of Hermes. They
  take the shortest way around him, and wait if another cow is in it.
- Apollo scores a pass by its six lit cells: one for each print that leads away, less one for each
  that points back. A tie goes to the first pass clockwise from north.
- A lit cell that no figure covers shows its print, or else its ground, beside the lit mark. The last map
  has no such marks.
- A fork has a sign only while he has more than one new way to choose from there, and not if he'll run
  across it to where he last saw a cow.
- A clearing counts as searched once he steps into it, unless a cow draws him back out while it still
  has a new way.
- With no new way left he retraces his steps, and once he has been everywhere he starts again.
- He sees a cow within six steps, if the rectangle between them has no cliff. He ignores Hermes,
  and covers him on the board if they share a cell.
- When he loses sight of the herd, he runs to where he last saw a cow, and then goes back to the prints.
  Until he gets there, the screen says that he "runs after a glimpse", in the color of a chase, unless
  he has just seen the herd, has caught a cow or is hunting in a dead end.
- Cattle in the cave are safe from him.
- He stops for ten beats at a dead end, and for three after catching a cow, and sees nothing then.
- Dawn comes after 200 beats, and a cow that's still out doesn't count as hidden.
- On the last map, a wrong turn is each time that he left the shortest road to the cave. If he left it
  twice at one spot, only the later number shows.
- Nights 6 to 99 each have sand, grass and rock, and a road of at least 40 steps. They open within a second.
  - Nights 6 to 29 have 5 cows and at least 2 forks on the road, and no lit cell is rock.
  - Nights 30 to 59 have 6 cows and at least 3 forks, and the road leaves one by a pass that's all rock.
  - Nights 60 to 99 have 8 cows and at least 4 forks, such a pass, and a loop in the canyons.
- Any night can be chosen from the rules page, won or not. `n` takes two digits and ignores more, so `07`
  is night 7. An empty or zero number is refused and cleared, and `q` still quits from the question.
- The rules page lists nights 1 to 5, and a later night only while it's the one that enter leads to.
- Going on from night 99 leads to the rules, where enter begins night 1.
- While watching, the advice line names the action that was just played. The last action isn't named,
  since it brings up the last map. Reading the rules keeps the drive's place, and choosing a night ends it.
- After a drive is taken over part way, the advice line says that it earns no best, even if a cow is behind, until
  the player's next action. Turning the herd and walking into a cliff are actions, and reading the rules isn't.
- That night's last map has its own count, beside the best as it stood, and "Taken over: no best" in place of any
  "Saving failed!". For saving, it's a night that the player ended.
- A night that's restarted or quit before its end earns nothing. One that ends with none hidden has a best of 0.
- A game learns of another game's counts when it starts, and whenever the player ends a night.
- None of a damaged file's counts are used. Unsaved counts last until the program ends, and
  are tried again whenever the player ends a night, and on every way out.
- A best is *unsaved* from when this run sets or raises it, even to 0, until a save keeps it or finds as much in the file.
- The last map of the player's own night says "Saving failed!" if its save failed, even with no new best. A watched
  night's never does.
- The game tries a save as it starts. Any save that has nothing new also writes and removes a trial file with one
  more night's count, beside the real one, and fails if it can't. So the rules page warns of a full disk in good time.
  The trial doesn't replace the real file, so a disk that refuses only that step is found out at the first new best.
- A save waits two seconds for another game's to finish, and otherwise counts as failed. The one on `q`
  waits as long as it takes, and says so after a quarter of a second. Ctrl-C gives that up, and the game then ends by
  SIGINT. Another signal leaves it two more seconds.
- Leaving only saves if a best is unsaved. A further Ctrl-C doesn't cut short the last try after Ctrl-C or a signal.
- In a terminal smaller than 80 by 24, the game waits and asks for more room. `q` or `Q` still quits.
