// Keys that the tests in src and the script beside this file type into the game.

// Hides the whole herd on night 1. It never turns the herd, so no stumble can spoil it.
pub const win = "dddddddzsdzddssdadwccdsasaassaasssdddddddddddddwwwwwdwwddwddddddzsddsdsssddsw"

// Waits until Apollo has ended the night, which takes 67 beats at most. The last map ignores the
// rest.
pub const lose = "z".repeat(70)
