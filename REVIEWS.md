# Reviews

## 2027-01-09, at d96a5d9
**No bug found.** Four things are for the owner to decide. All were seen in the built program.

### What was tried
- **Keys,** on a real terminal: taking over at once, part way, with the herd backing and in the wilds; `t` on
  the rules page; a terminal that shrinks mid-drive; `NO_COLOR`; odd keys; `0` and `100` as a night's number.
- **Play:** 20,000 nights over all 99 maps, mixing good herding with random held keys. None panicked or
  hung. No sign differed from the way that Apollo, while tracking, then went over the same prints.
- **Balance:** 150 new seeds for each night, one and two steps behind the herd. The scripted player won at least
  129 of them on every wild night, and with one gait it always lost two cows or more.
- **The last map's road** matches a separate search on all 99 nights, and no loop has a second road as short.
- **Saving:** six games saving 60 nights at once; Ctrl-C, a hangup and a kill just after a win; a file that's
  empty, cut short or removed while in use; links at and above the file; an odd or empty `HOME`.
  No saved count was lost. A full disk, a file without write permission and a stuck save weren't tried.

### For the owner to decide
WATCH and WIN are the keys in the ticket "Take over a watched drive": WATCH is `1`, `z` until the night ends, and
`h`. WIN is `dddddddzsdzddssdadwccdsasaassaasssdddddddddddddwwwwwdwwddwddddddzsddsdsssddsw`.

1. **A win can be lost with no warning on the way.** Start the game, and then cut best.json short. Play WATCH, `t`,
   WIN, enter and `q`. The top line says "best 5", night 2 begins, and the game exits with 0 and prints nothing.
   The count is gone. README.md says that the warning is on the rules page, but a player who goes on by enter
   doesn't see that page again before night 99. Should the last map, or quitting, say so too?
2. **Ctrl-C drops counts that `q` would save.** Start with a damaged best.json, and play WATCH, `t` and WIN. Remove
   the file, as README.md advises. `q` then saves the 5, and Ctrl-C saves nothing. NOTES.md promises the retry
   only on `q`. Should every way out try it?
3. **A win after taking over doesn't count, and the screen doesn't say so.** Play WATCH, one space and `t`, and
   then the rest of the drive's 88 actions by hand. The last map says "You hid 5 of 5 cattle." under "best 0", and
   the rules page says "Won 0 of 99". The ticket calls this "a night of my own like any other". It's the open
   question in NOTES.md. If it's not to count, should the player be told at `t`, or on the last map?
4. **A best.json that's a link to another folder isn't used,** as when it's kept with the player's dotfiles. The
   game shows "Won 0 of 99" and "Best counts aren't being saved.", and leaves a message on the terminal that says
   to edit package.stet. The file is unharmed, and linking the whole folder works. README.md doesn't mention it.
