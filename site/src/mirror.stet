// The homemade rampage that shows another in a mirror.
import ./choice { Choice, Chosen }
import ./design { Design }
import ./draft { Title, longest_title }
import ./homemade { Flaw, Homemade, first_flaw }
import ./yard { Thing, Yard }

// The mirror is judged afresh, like any other design, since it may play differently.
pub fn mirror_of(chosen: Chosen) -> Choice fails Flaw {
  spec image = Design.copy_of(chosen.rampage.recording).mirrored()
  claim succeeds == (first_flaw(image) is none)
  claim if fails flaw { first_flaw(image) == flaw }
  claim if succeeds { result is :homemade(made, _) and made.design == image }

  made = Homemade.of(Design.copy_of(chosen.rampage.recording).mirrored())
  :homemade(made, mirror_title(chosen.choice.title()))
}

fn mirror_title(shown: Str) -> Title { "Mirror of {shown}".first_chars(longest_title) }

// Geese move in reading order, so two that start in one row take their turns the other way round in
// the mirror. That can only matter if they meet, which they can't if both keep to their columns.
pub fn may_play_differently(start: Yard) -> Bool {
  start.things.any(
    goose => goose.kind is :goose(:left | :right) and has_goose_in_line(start.things, goose)
  )
}

fn has_goose_in_line(things: [Thing], goose: Thing) -> Bool {
  things.any(other => other.kind is :goose(_) and other != goose and other.at.y == goose.at.y)
}
