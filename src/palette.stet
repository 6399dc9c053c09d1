// The colors of a moonlit night. Everything also has a glyph of its own, for terminals with none.
import extra/tui { Color }
import ./land { Ground }

pub const sky: Color = :rgb(12, 14, 30)
pub const ink: Color = :rgb(0, 0, 0)
pub const text: Color = :rgb(222, 222, 232)
pub const faint: Color = :rgb(140, 144, 170)
pub const alarm: Color = :rgb(255, 105, 90)
pub const cave: Color = :rgb(200, 150, 255)
pub const hermes: Color = :rgb(90, 225, 255)
pub const apollo: Color = :rgb(255, 205, 50)
pub const trotting: Color = :rgb(245, 240, 228)
pub const backing: Color = :rgb(255, 160, 215)

// Dimmer than a print. A terminal with 16 colors rounds the lit ground, the unlit and their texture
// to one color, so this has to round to another.
pub const lit_mark: Color = :rgb(185, 180, 170)

// The passes beside a fork are lit, since their prints are the ones that matter. These shades
// still read as sand and grass when a terminal rounds them to its 256 colors.
pub table ground(kind: Ground, is_lit: Bool) -> Color {
  :cliff | _     => sky
  :sand  | false => :rgb(114, 86, 40)
  :sand  | true  => :rgb(148, 118, 64)
  :grass | false => :rgb(20, 80, 30)
  :grass | true  => :rgb(34, 118, 44)
  :rock  | false => :rgb(70, 74, 88)
  :rock  | true  => :rgb(96, 100, 116)
}

pub table texture(kind: Ground) -> Color {
  :cliff => :rgb(44, 50, 86)
  :sand  => :rgb(165, 135, 85)
  :grass => :rgb(80, 150, 84)
  :rock  => :rgb(120, 124, 138)
}

// The ground under the map of Apollo's journey.
pub table faded(kind: Ground) -> Color {
  :cliff => sky
  :sand  => :rgb(62, 52, 36)
  :grass => :rgb(26, 50, 34)
  :rock  => :rgb(48, 50, 60)
}
