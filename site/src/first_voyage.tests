// The first voyage in README.md, step by step. If a figure changes here, change it there too.
import test_tabs { open_tab }
import ./helpers { all_news, berths, cash, demand, faces, figures, outlook, store, summer_loss }

with test_tabs

test "the README's first voyage runs as shown" {
  tab = open_tab("/")
  tab.click("Cut 180 tons $225")
  expect figures(tab) == ["January 1806", "$575", "180 tons"]
  expect (faces(tab), summer_loss(tab)) == ("175", "46%")

  for slider in ["Length", "Width"] { tab.type(slider, "6") }
  expect (faces(tab), summer_loss(tab)) == ("156", "41%")

  for _ in 0..3 { tab.click("Add sawdust $27") }
  expect (store(tab)[2], summer_loss(tab), cash(tab)) == ("Buried", "10%", "$494")

  expect berths(tab) == ["In Boston. Of 60 tons, about 55.6 tons would reach Havana."]
  tab.click("Sail $70")
  expect cash(tab) == "$424"

  tab.click("Next month")
  expect all_news(tab).has("Favorite reached Havana with 55.6 tons of her 60 tons.")

  tab.click("Havana")
  expect outlook(tab) == "This month, 8.8 tons will sell for $26."

  tab.click("Next month")
  expect figures(tab)[..2] == ["March 1806", "$450"] and demand(tab) == "4.4 tons"
  expect all_news(tab)
    == ["Favorite is home, and awaits orders.", "Havana has got a taste for ice."]
}
