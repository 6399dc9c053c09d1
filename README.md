# Hermes and the Backward Herd

This is a game for the terminal. You are the infant Hermes, and you have 99 nights in which to chase
Apollo's cattle into a cave. Apollo sets out after you at three times your speed, and at each fork he
follows the hoofprints. A print points the way that the cow faced, so a herd that walks backward
sends him down the wrong canyon. But backing cows are slow and they stumble, and rock takes no print,
so choose your forks. Each night ends with a count of the hidden cattle and a map of his journey.

## Building it
The game is written in Stet. These commands build it and start it:

    stet build
    tmp/main

It needs a UTF-8 terminal of at least 80 by 24.

## A first night
The game opens on its rules page. Press `1` to begin night 1. You are the `}H` on the left, each `Ω` is a
cow, and the cave is the `∩∩` at the bottom right. Press `d` seven times to chase the herd east toward the
first fork, and then press space to turn it around. The lines below the board now say:

    The herd walks BACKWARD.  Apollo sets out in 27.        ☾················ dawn
    Walk the herd backward out of the first fork, and watch the ☼ sign there.

You can play on from there. To see a win instead, press `r` to restart the night, and type these keys:

    dddddddzsdzddssdadwccdsasaassaasssdddddddddddddwwwwwdwwddwddddddzsddsdsssddsw

The last map then says:

    You hid 5 of 5 cattle. "Cattle? I was born only yesterday."

That drive never turns the herd. It chases a cow the wrong way through a pass to leave a false trail,
which is a fair trick too.

## How to play
| Key | What it does |
|-|-|
| Arrows, or `w` `a` `s` `d` | Walk. Cows run from you, and turn toward the cave unless you're in the way. |
| Space | Turn the herd between a forward trot and a backward walk. |
| `z` | Wait a beat. |
| `c` | Call the cows that you've overtaken, so that they go past you. |
| `r` | Restart the night. |
| `?` | Read the rules, or choose a night. |
| `q` | Quit, from any page. |
| `1` to `5`, or `n` | On the rules page, begin one of the first five nights, or type any night's number. |
| Enter | Leave the rules page to play, or go on from a night's last map to the next night. |
| `h` | On a night's last map, watch that night being won. Space plays each action, and `r` lets you try. |
| `t` | While watching, take over the herd just where the drive has got to. |

A letter does the same in either case. Time passes in beats, and only when you press a key. A step, a wait
or a call takes one beat, and so does walking into a cow. Turning the herd and walking into a cliff take none.

A cow leaves a print as it steps out of a cell, and you and Apollo leave none. At a fork, he reads only the
prints in the lit cells. Each is marked with a `:`, so the game can be played without color. The gold `☼`
sign there shows which way he'll go if the prints stay as they are, and he sees no cow. He ignores you, but
he runs after a cow that he sees, and takes it back. Cattle in the cave are safe from him.

Five nights tell the story, and the rest are in the Wilds of Arcadia. There the herd grows at night 30,
when the road starts to leave forks over bare rock, and again at night 60, when the canyons start to loop.

## Best counts
A night's best count is saved as the night ends, in `~/.local/share/backward-herd/best.json`:

    {"best":[{"night":1,"hidden":5},{"night":42,"hidden":3}]}

A night is won when its best is the whole herd, and the game opens at the lowest one that isn't.
Watching earns nothing, so a drive that you take over counts only if you do so before its first beat.
If it won't count, the screen says so as you take over, and again on the last map.

Several games can be open at once. If the file is damaged or can't be written, the game leaves it alone, plays
on, and says so on the rules page and on the last map of each night that you play. Mend the file, or remove
it to start afresh.

A best.json that's a symbolic link to another folder isn't used, and the game says that best counts aren't
being saved. To keep them somewhere else, link the whole `backward-herd` folder, which works.

Pressing `q` or Ctrl-C, closing the terminal and a plain `kill` all try once more to save a best that's
unsaved. If that fails too, the game prints a line to say so. If another game is in the middle of a save, `q`
waits for it until you press Ctrl-C, and the others wait two seconds at most.

## What's proved
`stet prove` proves these rules of the game for any map, whatever the player does. It doesn't show that the
game can't stop with a panic.

### Apollo
- While he sees no cow, where he walks and how long he stops depend only on the ground, the prints,
  his own search so far and where he last saw a cow. Where the herd, Hermes and the cave are makes no
  difference, except that he stops once the last cow is in.
- When he looks, he sees the nearest loose cow that's within six steps and has no cliff in the
  rectangle between them, and nothing else. He then steps nearer to it, or takes it back if it's beside him.
- While he runs to where he saw a cow, the line about him is never "Apollo is reading the tracks."
- When he chooses at a fork, he takes an unsearched pass whose six cells score highest: one for each print
  that leads on, less one for each that points back. He keeps on to the next clearing unless he sees a cow.
- The trick works. He never chooses a pass where prints point back and none lead on, while he has an
  unsearched one with no print pointing back.
- His recorded journey has every step that he took, with no jumps, and he never steps into a cliff.

### The herd and the night
- In a beat, a cow takes at most one step, facing ahead at a trot and behind when it's backing. If it
  leaves sand or grass, its print there points the way it faced, in place of the old one. Nothing else
  in a night changes a print, and rock never has one.
- No cow appears, vanishes or is counted twice. A cow is hidden just when it's in the cave, and it
  stays so. Apollo takes back only a cow that's beside him.
- Hermes and the loose cows never come to stand in a cliff or to share a cell.
- No night runs past dawn. Until it's over, each action takes one beat, except that turning the herd
  and walking into a cliff take none.

### Best counts and watching
- While the game runs, a best count never falls, whatever the file holds. Play can raise one only to the
  number of cows hidden, as the player ends that night. Watching raises none, and nor does a night that
  was taken over after its first beat.
- Play marks the counts as unsaved just when it sets or raises a best, and only a save that reports them
  kept clears that mark.
- Each step of a watched drive is one of the player's actions, and does just what it would do for the player.
- A watched drive can be taken over at any point, and that changes nothing in the night, not even its
  clock. While the player has the herd, each action does just what it does in any other night, and the
  drive plays none.

## What's only tested
`stet test --thorough --scripts` tries all of these, but none of them is proved.

### Apollo and the herd
- He looks before each step, and keeps his pace in a chase.
- He stops to choose at each fork, finds its passes, remembers which he has searched, breaks a tie and
  retraces his steps.
- Each sign shows the way that he then goes, and he has been everywhere before he starts his search
  again. Both are tried on the first five maps and a sample of the wilds, over random prints and after
  random chases.
- Cows move, and behave as they should. A call gets a lone cow past Hermes wherever he stands, unless he
  has it boxed in.
- Random and well-played nights run to their end without a panic, and Hermes moves one cell at a time.

### The 99 nights
- Every map has the shape that Apollo's walking relies on, which src/trail.stet describes. The game also
  checks at each step that he can reach his goal. As it reads a map, it checks that Hermes and the cows
  start out clear of the cliffs and of each other.
- Each wild night has the herd, road, forks, grounds, rock and loop that it should, and a true hint. No
  two nights have the same canyons, even mirrored, and a checksum holds the wilds as they are.
- The balance is tried on a few seeds of each night. A simple scripted player, one or two steps behind the last
  cow, can hide the whole herd by turning it at the right forks, and loses at least two cows if it keeps
  to one gait. A player that looks ahead for the quickest drive can't hide a whole herd with one gait
  either, though in the wilds it only tries a trot. No herd is fast enough to beat Apollo to the cave if
  he keeps to the road. This doesn't mean that only turning can win, as the keys for night 1 above show.

### The screen and the keys
- Each key does what it should, and each page shows what it should.
- The board and the last map match the night, cell by cell, and the last map counts Apollo's wrong turns. On
  every map, the lit color and the lit mark are in just the cells whose prints can sway him at a fork.
- On each of the 99 nights, the drive that you watch is a win, starts from the player's own opening, and is the
  same every time. The advice line's names for its actions are checked on four nights.
- Once you have taken over, nothing hands the herd back to the drive. The screen says that a night earns no
  best just when that's so, wherever three nights' drives are taken over.

### Saving
- The file keeps every count, a save raises a best only to a count that it found in the file, and a save that
  reports the counts kept is right. These are tried on a simulated disk, with games that save at once, kills,
  power cuts, a full disk and damaged files.
- The warning at the start is compared with whether a new best can really be saved.
- Every way out makes its last try and prints the right message, both after failed saves and beside a game
  that's stuck in a save.
- The built game leaves a linked best.json alone, and uses a linked folder.
