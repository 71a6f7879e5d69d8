import test_tabs { css, open_tab }

with test_tabs

test "the bulletin reports a landing, and then puts the idle ship first" {
  tab = open_tab("/")
  for button in ["Cut 180 tons $225", "Sail $70", "Next month"] { tab.click(button) }
  expect tab.texts(css(".news span")) == ["Favorite reached Havana with 55.6 tons of her 60 tons."]
  expect tab.texts(css(".advice span")) == ["More sawdust would slow the melting in Boston."]
  tab.click("Next month")
  expect tab.texts(css(".news span"))
    == ["Favorite is home, and awaits orders.", "Havana has got a taste for ice."]
}
