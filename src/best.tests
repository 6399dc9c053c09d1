test "a night is won just when its best is the whole herd that its map has" {
  number = each(1..100)
  herd = Stage.of(number).begin(0).herd.cows.size
  var best = Best.new()
  best.raise(number, herd - 1)
  expect best.won_count() == 0
  best.raise(number, herd)
  best.raise(number, 0)
  expect best.won_count() == 1 and best.is_won(number)
}

test "the next night is the lowest that isn't won, or night 1 once all are" {
  var best = Best.new()
  best.raise(3, 7)
  best.raise(1, 4)
  for number in 1..=99 {
    if number == 3 { continue }
    expect best.next_night() == number
    best.raise(number, Stage.of(number).herd_size())
  }

  expect best.next_night() == 1 and best.won_count() == 99
}
