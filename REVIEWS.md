# Reviews

## 2027-01-09, at d96a5d9
**No bug found.** Four things are for the owner to decide. All were seen in the built program.

### What was tried
- **Keys,** on a real terminal: taking over at once, part way, with the herd backing and in the wilds; `t` on
  the rules page; a terminal that shrinks mid-drive; `NO_COLOR`; odd keys; `0` and `100` as a night's number.
- **Play:** 20,000 nights over all 99 maps, mixing good herding with random held keys. None panicked or
  hung. No sign differed from the way that Apollo, while tracking, then went over the same prints.
- **Balance:** 150 new seeds for each night, one and two steps behind the herd. The scripted player won at least
  129 of them on every wild night, and with one gait it always lost two cows or more.
- **The last map's road** matches a separate search on all 99 nights, and no loop has a second road as short.
- **Saving:** six games saving 60 nights at once; Ctrl-C, a hangup and a kill just after a win; a file that's
  empty, cut short or removed while in use; links at and above the file; an odd or empty `HOME`.
  No saved count was lost. A full disk, a file without write permission and a stuck save weren't tried.

### For the owner to decide
WATCH and WIN are the keys in the ticket "Take over a watched drive": WATCH is `1`, `z` until the night ends, and
`h`. WIN is `dddddddzsdzddssdadwccdsasaassaasssdddddddddddddwwwwwdwwddwddddddzsddsdsssddsw`.

1. **A win can be lost with no warning on the way.** Start the game, and then cut best.json short. Play WATCH, `t`,
   WIN, enter and `q`. The top line says "best 5", night 2 begins, and the game exits with 0 and prints nothing.
   The count is gone. README.md says that the warning is on the rules page, but a player who goes on by enter
   doesn't see that page again before night 99. Should the last map, or quitting, say so too?
2. **Ctrl-C drops counts that `q` would save.** Start with a damaged best.json, and play WATCH, `t` and WIN. Remove
   the file, as README.md advises. `q` then saves the 5, and Ctrl-C saves nothing. NOTES.md promises the retry
   only on `q`. Should every way out try it?
3. **A win after taking over doesn't count, and the screen doesn't say so.** Play WATCH, one space and `t`, and
   then the rest of the drive's 88 actions by hand. The last map says "You hid 5 of 5 cattle." under "best 0", and
   the rules page says "Won 0 of 99". The ticket calls this "a night of my own like any other". It's the open
   question in NOTES.md. If it's not to count, should the player be told at `t`, or on the last map?
4. **A best.json that's a link to another folder isn't used,** as when it's kept with the player's dotfiles. The
   game shows "Won 0 of 99" and "Best counts aren't being saved.", and leaves a message on the terminal that says
   to edit package.stet. The file is unharmed, and linking the whole folder works. README.md doesn't mention it.

## 2027-01-09, at a6c6dc7
**One bug,** and one more thing for the owner to decide. Both were seen in the built program. WIN is as above.

### Bug: a game that starts on a full disk doesn't warn, and its wins are lost
- **Input.** With an empty home folder, start the game and press `q`, so that it has written best.json. Start it
  again where it can't write a byte: `sh -c 'ulimit -f 0; exec tmp/main'`. Read the rules page. Then press enter,
  type WIN, and press enter and `q`. It goes the same way when strace fails each write to a file with `ENOSPC`.
  A disk that's really full wasn't tried.
- **The right answer.** The opening rules page says "Best counts aren't being saved." README.md says that if the file
  "can't be written", the game "says so on the rules page". NOTES.md says that it "tries a save as it starts, so
  that the rules page can warn of a file that can't be written". src/memory.tests counts a full disk as such a file.
- **What it did.** The rules page has no warning. The last map says "best 5", and the game exits with 0 and prints
  nothing. The next run says "Won 0 of 99", again with no warning, and loses its win the same way. The warning does
  show if there's no best.json yet, or on `?` after the win. In item 1 above, saving breaks during the session.
  Here it's broken from the start, so reading the opening page doesn't help.

### What was tried
- **Saving, where the last review stopped:** a file, a folder and a home folder without permission; a failed write,
  sync or rename; three-second syncs with keys typed ahead; and a second game that's stuck halfway through a save,
  with `q`, Ctrl-C and signals. No count that had been saved was lost.
- **Odd saved files:** a byte-order mark, pretty printing, a repeated night or key, the contents twice, quoted or
  huge numbers, UTF-16, deep nesting, 500,000 entries, and a folder in its place. Each was read rightly, or left alone
  with the warning.
- **All 99 nights in one run of the built game,** each lost and then watched. Every drive began from the player's
  opening, hid the whole herd and earned nothing. `h` took a third of a second at most.
- **Two games on one home folder,** with 9,000 part-random keys over every page. After each of 62 endings, the file
  matched a separate model of what had been earned.
- **Terminals:** sizes from 0 by 0 to 1000 by 300, the colors sent for 16 and 256, pastes, mouse reports, split and
  invalid key codes, stopping and continuing, pipes for input and output, and arguments. With 16 colors the grounds'
  marks can't be seen, but their backgrounds still differ.

### For the owner to decide
5. **`q` can seem to hang while another game is stuck in a save.** Hold one game in its save, as with
   `strace -f -o /dev/null -e inject=renameat:delay_enter=90s tmp/main`, `5`, and `z` until the night ends. Start a
   second, and press `q`. The screen closes, and nothing shows for ten seconds. Then comes a library's message about a
   lock and WASI, and the wait goes on. This happens even if nothing was played. After a win, Ctrl-C during the wait
   loses the count, and doesn't say so. NOTES.md says that this save "waits as long as it takes". Should the game say
   at once what it's waiting for, and not wait if it has nothing new to save?
