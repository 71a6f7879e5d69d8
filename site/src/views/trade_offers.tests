import test_tabs { BrowserTab, css }
import ../helpers { cash, color_at, figures, in_berth, open_game, white }
import ../rules/game { Game }
import ../rules/merchant { played }
import ../rules/setups { with_cash }

with test_tabs

const brig = "Trade for a brig $1,000"
const clipper = "Trade for a clipper $3,300"
const clipper_for_brig = "Trade for a clipper $2,900"

fn july_1811() -> BrowserTab { open_game(played(66)) }

fn offers(tab: BrowserTab, ship: Str) -> List<Text> { tab.texts(in_berth(ship, ".offers button")) }

fn trade(tab: BrowserTab, ship: Str, offer: Str) {
  tab.click(in_berth(ship, "button", text: offer))
}

fn field(ship: Str, label: Str) -> Text { in_berth(ship, "[aria-label=\"{label}\"]") }

fn plan(tab: BrowserTab, ship: Str) -> (Text, Text, Text, Bool) {
  (
    tab.value(field(ship, "Destination")),
    tab.value(field(ship, "Cargo")),
    tab.value(field(ship, "Packing")),
    tab.is_checked(in_berth(ship, "[role=switch]")),
  )
}

test "a new game's sloop has two offers, and each says that it can't be afforded" {
  tab = open_game(Game(1))
  expect offers(tab, "Favorite") == [clipper, brig]
  for offer in [brig, clipper] {
    expect tab.is_disabled(offer) and tab.attribute(offer, "data-tip") == "You can't afford that."
  }

  expect tab.texts(css(".offers small")) == ["You can't afford that.", "You can't afford that."]
}

test "only the offer that's refused gives a reason" {
  tab = open_game(with_cash(Game(1), 1025))
  expect not tab.is_disabled(brig) and tab.is_disabled(clipper)
  expect tab.texts(css(".offers button:disabled + small")) == ["You can't afford that."]
  expect tab.count(css(".offers small")) == 1
}

test "a ship is offered each larger kind, while she's in Boston" {
  tab = july_1811()
  expect offers(tab, "Favorite") == [clipper, brig] and offers(tab, "Trident") == [clipper, brig]
  expect offers(tab, "Snowdrop") == [clipper_for_brig] and offers(tab, "Halcyon") == []
  tab.click("Next month")
  expect offers(tab, "Halcyon") == [clipper_for_brig] and offers(tab, "Tuscany") == []
  expect tab.texts(in_berth("Tuscany", ".whereabouts"))[0].starts_with("In Boston")
}

test "a clipper takes the sloop's berth, name and plan, and Undo brings the sloop back" {
  set_time_limit(120s)
  tab = july_1811()
  trade(tab, "Favorite", clipper)
  expect cash(tab) == "$10,440" and offers(tab, "Favorite") == []
  expect tab.texts(css(".berth h3"))
    == ["Favorite", "Trident", "Snowdrop", "Halcyon", "Tuscany", "Ice King"]
  expect plan(tab, "Favorite") == ("havana", "350", "buried", true)
  expect tab.texts(in_berth("Favorite", "button")) == ["Sail $158"]
  tab.click("Undo")
  expect cash(tab) == "$13,740" and offers(tab, "Favorite") == [clipper, brig]
  expect plan(tab, "Favorite") == ("havana", "60", "buried", true)
}

test "a sloop can be traded for a brig and then a clipper, and each trade is undone by itself" {
  tab = july_1811()
  trade(tab, "Favorite", brig)
  expect cash(tab) == "$12,740" and tab.value(field("Favorite", "Cargo")) == "140"
  trade(tab, "Favorite", clipper_for_brig)
  expect cash(tab) == "$9,840" and tab.value(field("Favorite", "Cargo")) == "350"
  tab.press("ctrl+z")
  expect cash(tab) == "$12,740" and tab.value(field("Favorite", "Cargo")) == "140"
}

test "a plan for part of a hold keeps its tons, and the new ship sails on Repeat that month" {
  tab = july_1811()
  tab.type(field("Trident", "Cargo"), "30")
  trade(tab, "Trident", brig)
  expect plan(tab, "Trident") == ("charleston", "30", "buried", true)
  expect tab.texts(in_berth("Trident", "button")) == ["Sail $95", clipper_for_brig]
  tab.click("Next month")
  expect figures(tab)[..2] == ["August 1811", "$17,483"]
  expect tab.is_visible("Trident reached Charleston with 24.1 tons of her 30 tons.")
}

test "a trade is saved, and Years of trade keeps the old ship's cargoes" {
  set_time_limit(120s)
  cargoes = played(66).company.ships[0].landings
  expect cargoes.size == 21 and cargoes.all(cargo => cargo.town == :havana)
  tab = july_1811()
  trade(tab, "Favorite", brig)
  tab.reload()
  expect cash(tab) == "$12,740" and offers(tab, "Favorite") == [clipper_for_brig]

  // Each bar is white just below the middle of Havana's lane.
  for cargo in cargoes {
    expect color_at(tab, "#chronicle", (108.0 + 9.0 * F64(cargo.month), 214.0)) == white
  }
}

test "on a phone the offers fit, stand well clear of Sail, and can be pressed" {
  set_time_limit(120s)
  tab = july_1811()
  tab.resize(390, 800)
  sail = tab.bounding_box(in_berth("Favorite", "button", text: "Sail $68"))
  boxes = tab.bounding_boxes(in_berth("Favorite", ".offers button"))
  expect boxes.size == 2 and not boxes[0].overlaps(boxes[1])
  expect boxes.all(box => box.y > sail.y + sail.height + 44.0)
  expect (boxes + [sail]).all(box => box.x >= 0.0 and box.x + box.width <= 390.0)
  expect not tab.overflows_horizontally(css("html"))
    and not tab.overflows_horizontally(css(".fleet"))
  for (button, left) in [(brig, "$12,740"), (clipper, "$10,440"), ("Sail $68", "$13,672")] {
    tab.click(in_berth("Favorite", "button", text: button))
    expect cash(tab) == left
    tab.click("Undo")
  }
}

test "a double click on the brig doesn't go on to buy the clipper" {
  set_time_limit(120s)
  tab = july_1811()
  tab.resize(each(390, 1400), 1000)
  tab.double_click(in_berth("Favorite", "button", text: brig))
  expect cash(tab) == "$12,740"
}
