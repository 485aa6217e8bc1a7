// The rampage that's being played, and the player's attempt at it.
import ./attempt { Attempt }
import ./chapters { chapters }

pub var current = Attempt(chapters[0].rampage())

pub live steps = @current.rampage.recording.steps
