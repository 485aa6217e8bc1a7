test "what's left of a cut link is every character that's whole" (characters: List<Char>) {
  var whole = "?title="
  for character in characters {
    spelled = "{character}".percent_encode()
    for kept in 0..spelled.size {
      expect without_cut_character(whole + spelled[..kept]) == whole
    }

    whole.add(spelled)
  }

  expect without_cut_character(whole) == whole
}

test "any address loses only some of its end" (address: Text) {
  expect address.starts_with(without_cut_character(address))
}

test "what was typed by hand, and isn't the start of a character, is left alone" {
  address = each("", "100%!", "100%&x=1", "5%é", "%80", "%D0%FF", "%D0x", "%F0%9F%90%B7%B7")
  expect without_cut_character(address) == address
}

expect without_cut_character("Ham%f0%9f%9") == "Ham"
