// Reads a night's map from the text that it's drawn in:
//
//     #  cliff     .  sand     ,  grass     =  bare rock
//     H  Hermes, on grass      c  a cow, on grass      O  the cave's mouth, on rock
import ./grid { Cell }
import ./land { Ground, Land }

pub data Chart { land: Land, hermes: Cell, cows: List<Cell>, cave: List<Cell> }
  where land.is_open(hermes) and every i in 0..cows.size {
    land.is_open(cows[i])
      and cows[i] != hermes
      and not cave.has(cows[i])
      and every j in 0..i { cows[i] != cows[j] }
  }

table ground_of(mark: u8) -> Ground? {
  '#'               => :cliff
  '.'               => :sand
  ',' or 'H' or 'c' => :grass
  '=' or 'O'        => :rock
  else              => none
}

// The maps are built into the program, so a bad one is a bug.
pub fn parse(drawing: [u8]) -> Chart {
  var floor = Map<Cell, Ground>(), hermes: Cell? = none
  var cows = List<Cell>(), cave = List<Cell>()
  for y, line in drawing.split('\n').list() {
    for x, mark in line {
      cell = Cell { x, y }
      ground = ground_of(mark) else panic("the map has an unknown mark at {cell}")
      if ground != :cliff { floor[cell] = ground }
      match mark {
        'H' => hermes = cell
        'c' => cows.push(cell)
        'O' => cave.push(cell)
        else => {}
      }
    }
  }

  Chart { land: Land.new(floor), hermes: hermes else panic("the map has no Hermes"), cows, cave }
}

test "each mark has its ground, and beyond the edge is cliff" {
  chart = parse("#Hc\n.=O")
  expect chart.hermes == Cell { x: 1, y: 0 }
  expect chart.cows == [Cell { x: 2, y: 0 }] and chart.cave == [Cell { x: 2, y: 1 }]
  grounds = List.filled_by(8, i => chart.land.ground_at(Cell { x: i % 4, y: i / 4 }))
  expect grounds == [:cliff, :grass, :grass, :cliff, :sand, :rock, :rock, :cliff]
}
