// The five nights of the story.
import /test/keys { win }
import ./campaign { Stage }
import ./drover { Plan }
import ./headless { screen_after }

test "the herd begins by facing the way out of the pasture" {
  facings = Chapter.all.map(chapter => chapter.begin(0).herd.cows[0].facing)
  expect facings == [:east, :east, :east, :north, :west]
}

fn good_plan(chapter: Chapter) -> Plan { Stage.chapter(chapter).good_plan() }

// How many cows are hidden on each of several nights.
fn scores(chapter: Chapter, plan: Plan, gap: Int) -> List<Int> {
  List.filled_by(
    6,
    seed => Int(drover.play_out(chapter.begin(u64(seed)), plan, gap).herd.count(:hidden)),
  )
}

test "a player who follows the herd can win by turning it at the right forks, but not with one gait" {
  (chapter, gap) = (each(Chapter.all), each(1, 2))
  herd = chapter.begin(0).herd.cows.size
  (cunning, trotting, backing) = (
    scores(chapter, good_plan(chapter), gap),
    scores(chapter, :nowhere, gap),
    scores(chapter, :everywhere, gap),
  )
  expect cunning.count(hidden => hidden == herd) >= 3
  expect (trotting + backing).all(hidden => hidden < herd - 1)
  expect cunning.sum() > max(trotting.sum(), backing.sum())
}

test "a false trail left at a trot can win a night on which the herd is never turned" {
  expect screen_after(win).contains("You hid 5 of 5 cattle.")
}

test "the first night goes as README.md shows it" {
  opening = "?1{"d".repeat(7)} "
  expect screen_after(opening).lines()[21..23] == [
    " The herd walks BACKWARD.  Apollo sets out in 27.        ☾················ dawn",
    " Walk the herd backward out of the first fork, and watch the ☼ sign there.",
  ]
  expect screen_after("{opening}r{win}").lines()[21]
    == ` You hid 5 of 5 cattle. "Cattle? I was born only yesterday."`
}
