const bare_rows = "\n. . . . . . .".repeat(4)

expect read_yard("S e H b = + T" + bare_rows) is not none
expect read_yard(". . . . . . ." + bare_rows) is none
expect read_yard("S S . . . . ." + bare_rows) is none
expect read_yard("S = . + . . ." + bare_rows) is none
expect read_yard("S ? . . . . ." + bare_rows) is none
expect read_yard("S . . . . ." + bare_rows) is none

expect read_steps("UR DL") == some([:up, :right, :down, :left])
expect read_steps("UX") is none
