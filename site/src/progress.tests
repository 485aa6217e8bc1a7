import ./helpers { in_bucket_yard }
import ./homemade { Homemade }

test "after the last chapter comes one that was skipped, and then a wild rampage" {
  var progress = Progress {}
  for number in 1..=12 {
    if number != 5 { progress.best["{number}"] = chapters[number - 1].par }
  }

  expect progress.after(:chapter(0), 9) == :chapter(1)
  expect progress.after(:chapter(11), 9) == :chapter(4)
  homemade = Choice.homemade(Homemade.of(in_bucket_yard("UD".repeat(14) + "RL")), "")
  expect progress.after(homemade, 9) == :chapter(4)
  progress.best["5"] = 2
  expect progress.after(homemade, 9) == :wild(3, 9)
  expect progress.after(:chapter(11), 9) == :wild(3, 9)
  expect progress.after(:wild(2, 1), 9) == :wild(2, 9)
}

test "a chapter counts as repaired just when its score is from its par to its allowance" {
  (index, score) = (each(0..12), each(-1..7))
  rampage = chapters[index].rampage()
  var progress = Progress {}
  for i, chapter in chapters { progress.best["{i + 1}"] = chapter.par }
  progress.best["{index + 1}"] = score
  is_possible = rampage.par() <= score <= rampage.allowance
  expect progress.first_unrepaired() == if is_possible { none } else { some(Choice.chapter(index)) }
}
