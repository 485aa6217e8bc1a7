// Reads every picture in the timeline back, and compares it with the story that the rules tell.
import test_tabs { BrowserTab, css }
import ./chapters { chapters }
import ./narration { describe_moment }
import ./page_helpers { has_gate, has_thing, moments_with, open_game, square_of }
import ./yard { Thing, Yard }

with test_tabs

fn is_drawn(tab: BrowserTab, picture: Str, thing: Thing) -> Bool {
  sprite = match thing.kind {
    :gate(post) => return has_gate(tab, picture, post, thing.at)
    :bale => "bale"
    :bucket => "bucket"
    :goose(_) => "goose"
    :post => "post"
    :tree => "tree"
    :trough => "trough"
  }

  has_thing(tab, picture, sprite, thing.at.x, thing.at.y)
}

fn expect_picture(tab: BrowserTab, picture: Str, yard: Yard, old_yard: Yard) {
  expect square_of(tab, "{picture} > .piglet") == "{yard.piglet.x},{yard.piglet.y}"
  expect has_thing(tab, picture, "scale", yard.scale.x, yard.scale.y)
  for thing in yard.things { expect is_drawn(tab, picture, thing) }
  for nest in yard.nests {
    sprite = if nest.is_whole { "nest" } else { "smashed-nest" }
    expect has_thing(tab, picture, sprite, nest.at.x, nest.at.y)
  }

  ghost = "{picture} .ghost-piglet .piglet"
  if old_yard.piglet == yard.piglet {
    expect tab.count(css(ghost)) == 0
  } else {
    expect square_of(tab, ghost) == "{old_yard.piglet.x},{old_yard.piglet.y}"
  }
}

fn steps_where(condition: fn(Int) -> Bool) -> List<Int> {
  List.filled_by(30, i => Int(i) + 1).filter(step => condition(step))
}

test "every picture and mark follows the new story, in every chapter" {
  set_time_limit(2m)
  index = each(0..chapters.size)
  recording = chapters[index].rampage().recording
  struck: List<Int> = [index + 14, index + 2]
  (frames, old_frames) = (recording.replay(struck), recording.replay([]))

  tab = open_game("/?rampage={index + 1}")
  for step in struck { tab.click("Strike step {step}") }
  for moment, frame in frames {
    expect_picture(tab, "#moment-{moment} .miniature", frame.yard, old_frames[moment].yard)
    expect tab.attribute(css("#moment-{moment} .thumbnail"), "aria-description")
      == describe_moment(frames, recording.steps, moment)
  }

  for moment in [0, 15, 30] {
    tab.type("Moment", "{moment}")
    expect_picture(tab, ".stage", frames[moment].yard, old_frames[moment].yard)
  }

  changed = steps_where(step => frames[step].yard != old_frames[step].yard)
  expect moments_with(tab, ".changed") == changed
  expect moments_with(tab, " .departure") == changed[..1]
  expect moments_with(tab, " .bump") == steps_where(step => frames[step].deed is some(:blocked(_)))
  expect moments_with(tab, " .smash")
    == steps_where(step => frames[step].yard.nests != frames[step - 1].yard.nests)
}
