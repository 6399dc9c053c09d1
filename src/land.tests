import ./chart

test "sand and grass keep the newest print, and rock takes none" {
  var land = chart.parse("H.=").land
  (first, second) = (each(Heading.all), each(Heading.all))
  for x in 0..3 {
    land.stamp(Cell { x, y: 0 }, first)
    land.stamp(Cell { x, y: 0 }, second)
  }

  expect List.filled_by(3, x => land.print_at(Cell { x, y: 0 })) == [second, second, none]
}

test "a distance goes around the cliffs, to the nearest start" {
  land = chart.parse("H#.\n...").land
  (left, right) = (Cell { x: 0, y: 0 }, Cell { x: 2, y: 0 })
  expect land.distances_from([left]).at(right) == 4
  expect land.distances_from([left, right]).at(Cell { x: 2, y: 1 }) == 1
}
