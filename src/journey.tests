import ./drover
import ./first_night { fooled_once }
import ./story { Chapter }

test "behind a herd that trots, he never leaves the road" {
  steps = judge(drover.play_out(Chapter.pieria.begin(1), :nowhere))
  expect steps.size > 60 and not steps.any(step => step.is_astray or step.is_wrong_turn)
}

test "one fork that fools him is one wrong turn, and costs him the whole side canyon" {
  night = fooled_once()
  steps = judge(night)
  expect steps.map(step => step.at) == night.apollo.journey
  expect steps.filter(step => step.is_wrong_turn).map(step => step.at) == [Cell { x: 12, y: 5 }]
  expect steps.count(step => step.is_astray) == 6 * 10 - 5
}

test "every map has a road, even before he has taken a step" {
  expect judge(each(Chapter.all).begin(1)).map(step => step.is_astray) == [false]
}
