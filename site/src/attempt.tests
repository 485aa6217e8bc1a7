import ./helpers { recording_from }

// The piglet goes three squares right, bumps into the fence, and comes two squares back.
fn small_attempt() -> Attempt {
  recording = recording_from(["S . . e"], "RRRULL")
  Attempt(Rampage.checked(recording, 2) else panic("this has a repair"))
}

test "striking the right step wins, and restoring it loses again" {
  var attempt = small_attempt()
  expect not attempt.is_won() and attempt.ending().yard.smashed_count() == 1
  attempt.strike(2)
  expect attempt.is_won() and attempt.ending().yard.smashed_count() == 0
  attempt.restore(2)
  expect attempt == small_attempt()
}

test "a step can't be struck twice, out of range, or beyond the allowance" {
  var attempt = small_attempt()
  attempt.strike(5)
  expect attempt.strike(5) fails StrikeError.already_struck
  expect attempt.strike(0) fails StrikeError.no_such_step
  expect attempt.strike(31) fails StrikeError.no_such_step
  attempt.strike(30)
  expect attempt.strike(1) fails StrikeError.no_strikes_left
  expect attempt.struck == [5, 30] and attempt.strikes_left() == 0
}

test "the story departs at the first strike that changes something" {
  var attempt = small_attempt()
  expect attempt.departure() is none
  attempt.strike(4)
  expect attempt.departure() is none
  attempt.strike(6)
  expect attempt.departure() == 6
}

test "a story rejoins the old one when the fence makes up the difference" {
  recording = recording_from(["S . . e"], "RLLRRRLL")
  var attempt = Attempt(Rampage.checked(recording, 2) else panic("this has a repair"))
  expect attempt.reunion() is none
  attempt.strike(2)
  expect attempt.departure() == 2 and attempt.reunion() == 3
  attempt.strike(8)
  expect attempt.departure() == 2 and attempt.reunion() is none
}

// Without step 1, the piglet is on its old square from moment 2 on.
test "a story differs while only a bale or a nest does" {
  recording = recording_from(["S {each("H", "e")} .", "e"], "RLDU")
  var attempt = Attempt(Rampage.checked(recording, 3) else panic("this has a repair"))
  attempt.strike(1)
  expect attempt.frames[2].yard.piglet == attempt.old_frames[2].yard.piglet
  expect not attempt.differs_at(0) and every moment in 1..=30 { attempt.differs_at(moment) }
  expect attempt.departure() == 1 and attempt.reunion() is none
}

test "striking a bump makes a story depart if a goose has lost a turn by it" {
  recording = recording_from(["S >", "e"], "UDU")
  var attempt = Attempt(Rampage.checked(recording, 2) else panic("this has a repair"))
  attempt.strike(1)
  expect attempt.frames[1].yard.piglet == attempt.old_frames[1].yard.piglet
  expect attempt.differs_at(1) and attempt.departure() == 1
}

type SmallStep = Int where 1 <= it <= 7

test "the same strikes always give the same story, however they were reached" (
  toggles: List<SmallStep>,
) {
  var attempt = small_attempt(), seen = Map<List<Int>, List<Frame>>()
  seen[[]] = attempt.frames
  for step in toggles {
    if attempt.struck.has(step) {
      attempt.restore(step)
    } else if attempt.strikes_left() > 0 {
      attempt.strike(step)
    }

    expect seen.get_or_insert(attempt.struck.sorted(), attempt.frames) == attempt.frames
  }
}
