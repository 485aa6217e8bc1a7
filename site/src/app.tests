import test_tabs { css, open_tab }

with test_tabs

test "the picture shows the yard at the chosen moment" {
  tab = open_tab("/")
  expect tab.attribute(css(".piglet"), "transform") == "translate(250.0 350.0) rotate(0.0)"
  tab.type("Moment", "2")
  expect tab.attribute(css(".piglet"), "transform") == "translate(50.0 350.0) rotate(0.0)"
}
