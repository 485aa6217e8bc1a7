import ./helpers { busy_yard, yard_from }

test "an invented rampage ends in a mess, and needs just the strikes that were asked for" {
  par = each(1, 2, 3)
  rampage = invent(busy_yard(), par, 7, 200) else panic("nothing was invented")
  ending = rampage.recording.replay([])[step_count].yard
  expect ending.smashed_count() > 0 and not ending.is_piglet_home()
  expect rampage.par() == par and rampage.allowance == par + 1
}

test "a seed always gives the same rampage, and another seed gives another" {
  expect invent(busy_yard(), 2, 1, 100) == invent(busy_yard(), 2, 1, 100)
  expect invent(busy_yard(), 2, 1, 100) != invent(busy_yard(), 2, 2, 100)
}

test "a yard without eggs has no rampages" { expect invent(yard_from(["S"]), 1, 1, 20) is none }
