// Homemade rampages, as a friend meets them.
import test_tabs { css }
import ./draft { shown_title }
import ./page_helpers { bucket_link, good_link, has_thing, moments_with, open_game, scores, title }

with test_tabs

const complaint = "That link isn't a rampage that can be played."

test "a link opens its rampage, which plays like any other" {
  tab = open_game(good_link())
  expect title(tab) == "Homemade Rampage" and tab.address() == good_link()
  expect not tab.is_visible(complaint) and tab.stored_keys(:local) == []
  expect scores(tab)[0] == "0 of 2 nests whole" and scores(tab)[2] == "3 left"
  expect moments_with(tab, " .smash") == [29]
  tab.click("Hint")
  expect tab.is_visible("Look closely at steps 26 to 30.")
  for step in [29, 30] { tab.click("Strike step {step}") }
  tab.reload()
  tab.press("end")
  expect tab.is_visible("Repaired in 2 strikes!") and tab.count(css(".banner .gold")) == 1
  tab.click("Next rampage")
  expect title(tab) == "1. The Weigh-In"
}

test "a link that can't be played says so, and opens what the bare address would" {
  link = each(
    bucket_link("UUUDD" + "UD".repeat(10) + "RRRRR"),
    bucket_link("UD".repeat(15)),
    good_link().replace("ee", "oo"),
    good_link().replace("yard", "yurd"),
    good_link() + "U",
    good_link() + "&title=" + "x".repeat(41),
    Text(good_link()[..good_link().size - 1]),
    Text("/?yard"),
    Text("/?yard=2&steps=500"),
    Text("/?yard=%E2%8&steps=%"),
  )

  tab = open_game(link)
  expect tab.is_visible(complaint) and title(tab) == "1. The Weigh-In"
  expect tab.address() == "/?rampage=1" and tab.stored_keys(:local) == []
  for label in ["Rampages", css("#chapter-9")] { tab.click(label) }
  expect not tab.is_visible(complaint)
  tab.click("Strike step 4")
  tab.visit(link)
  expect tab.is_visible(complaint) and title(tab) == "9. Enter the Goose"
}

test "an old address gets no complaint, whatever it names" {
  tab = open_game(each("/", "/?rampage=99", "/?rampage=1&yard=x", "/?rampage=1&title=Ham"))
  expect not tab.is_visible(complaint) and title(tab) == "1. The Weigh-In"
}

test "a title is only a label, and a link that's cut in its title still opens" {
  tab = open_game(good_link() + "&title=Ham%20%26%20eggs")
  tab.click("Strike step 29")
  expect title(tab) == "Ham & eggs"
  for (ending, shown) in [("&tit", "Homemade Rampage"), ("&title=%20%C2%A0", "Homemade Rampage")] {
    tab.visit(good_link() + ending)
    expect title(tab) == shown and moments_with(tab, ".struck") == [29]
  }

  tab.visit(good_link() + "&title=Ham%E2%8")
  expect title(tab) == "Ham" and moments_with(tab, ".struck") == [29]
}

test "a homemade rampage is in hand, with its title, from a strike until it's repaired" {
  tab = open_game(good_link() + "&title=Ham")
  tab.visit("/")
  expect title(tab) == "1. The Weigh-In"
  tab.back()
  tab.click("Strike step 29")
  tab.visit("/")
  expect title(tab) == "Ham" and tab.address() == good_link() + "&title=Ham"
  tab.click("Strike step 30")
  tab.visit("/")
  expect title(tab) == "1. The Weigh-In"
}

test "a post is drawn even if it has no gate" {
  tab = open_game(good_link().replace("yard=o", "yard=P"))
  expect has_thing(tab, ".stage", "post", 0, 0) and has_thing(tab, "#moment-30", "post", 0, 0)
}

test "a link that's cut in a character opens with the whole ones before it" {
  question = "Who%20let%20the%20piglet%20out%20of%20the%20pen%20again"
  (ending, shown) = each(
    (question + "%3", "Who let the piglet out of the pen again"),
    (question + "%", "Who let the piglet out of the pen again"),
    (Text("Market%2"), "Market"),
    (Text("Ham%F0%9F%9"), "Ham"),
    (Text("%D0"), "Homemade Rampage"),
    (Text("Ham%20100%25"), "Ham 100%"),
    (Text("Ham%20%252"), "Ham %2"),
    ("x".repeat(40) + "%D0%B", Text("x".repeat(40))),
  )

  tab = open_game(good_link() + "&title=" + ending)
  expect title(tab) == shown and tab.is_visible("Strikes, par 2") and not tab.is_visible(complaint)
}

test "a mirror's address opens with any part of its last character gone" {
  tab = open_game(good_link() + "&title=" + "Большая беда с ведром на нашей ферме".percent_encode())
  tab.click("Mirror it")
  link = tab.address()
  for lost in 1..=6 {
    tab.visit(link[..link.size - lost])
    expect title(tab) == "Mirror of Большая беда с ведром на наше" and not tab.is_visible(complaint)
    expect has_thing(tab, "#moment-0", "bucket", 2, 2)
  }
}

// There's a character of each size, and some that look like damage. The second title has forty.
test "wherever a link is cut in its title, it opens with just the characters that are whole" {
  set_time_limit(2m)
  (start, rest) = each((Text(""), "%2é€🐷"), ("x".repeat(31), "+&€\u{FFFD}%D0é🐷"))
  tab = open_game()
  var whole = start
  for character in rest.chars {
    (link, spelled) =
      (good_link() + "&title=" + whole.percent_encode(), "{character}".percent_encode())
    for kept in 0..spelled.size {
      tab.visit(link + spelled[..kept])
      expect title(tab) == shown_title(whole) and not tab.is_visible(complaint)
    }

    whole.push_char(character)
  }

  tab.visit(good_link() + "&title=" + whole.percent_encode())
  expect title(tab) == whole
}

test "an address with spare parts, or with its parts in another order, is put right" {
  for address in ["/?workshop&rampage=2-500", "/?rampage=2-0500"] {
    tab = open_game(address)
    expect title(tab) == "Wild Rampage No. 500" and tab.address() == "/?rampage=2-500"
  }

  expect title(open_game(good_link() + "&workshop")) == "Workshop"
  (yard, some(steps)) = good_link()[2..].cut('&') else panic("the link has no steps")
  tab = open_game("/?title=Ham&{steps}&{yard}")
  expect title(tab) == "Ham" and tab.address() == good_link() + "&title=Ham"
}

test "the complaint about a link outlasts a strike, but not a move to another address" {
  tab = open_game("/?yard=x")
  tab.click("Strike step 2")
  expect tab.is_visible(complaint)
  tab.click("Copy to the workshop")
  expect not tab.is_visible(complaint)
  tab.back()
  expect title(tab) == "1. The Weigh-In" and not tab.is_visible(complaint)
}
