// The colors of a moonlit night. Everything also has a glyph of its own, for terminals with none.
import extra/tui { Color }

pub const sky: Color = :rgb(12, 14, 30)
pub const cliff: Color = :rgb(30, 34, 60)
pub const sand: Color = :rgb(122, 102, 66)
pub const grass: Color = :rgb(44, 88, 54)
pub const grass_blade: Color = :rgb(78, 132, 80)
pub const rock: Color = :rgb(88, 92, 106)
pub const rock_crack: Color = :rgb(120, 124, 138)
pub const cave: Color = :rgb(200, 150, 255)
pub const hermes: Color = :rgb(90, 225, 255)
pub const apollo: Color = :rgb(255, 205, 50)
pub const trotting: Color = :rgb(245, 240, 228)
pub const backing: Color = :rgb(255, 160, 215)
pub const honest_print: Color = :rgb(255, 236, 190)
pub const lying_print: Color = :rgb(255, 170, 230)
pub const ink: Color = :rgb(0, 0, 0)
pub const text: Color = :rgb(222, 222, 232)
pub const faint: Color = :rgb(140, 144, 170)
