// A save may have been edited by hand. Whatever is done to it, it's refused or it can be played.
import json
import ../words { ship_name }
import ./accounts { yearly }
import ./advice { advice_for }
import ./game { Game }
import ./merchant { played }
import ./news { News }
import ./orders { Order }
import ./setups { after, with_cash }
import ./town { Town }

// Reads all that the page reads, gives some orders, and passes a month.
fn play_on(take game: Game) {
  _ = (advice_for(game), yearly(game))
  for item in game.news {
    if item is :landed(ship, _) | :awaits_orders(ship) | :unpaid(ship) { _ = ship_name(ship) }
  }

  for ship in game.company.ships {
    if ship.leg == :docked { _ = game.trial_voyage(ship) }
  }

  for town in Town.all {
    for entry in game.books { _ = entry.demands[Int(town)] }
    for order in [Order.cut(1), :build(town), :trade_ship(Int(town), :clipper), :sail(Int(town))] {
      if game.refusal(order) is none { game.carry_out(order) }
    }
  }

  game.pass_month()
}

// Gives the field that value wherever it's saved, in place of a number, a word or a flat list.
fn with_field(text: Str, field: Str, value: Str) -> Text {
  parts = text.split_text("\"{field}\":").list()
  var damaged = Text(parts[0])
  for part in parts[1..] {
    end = if part.starts_with("[") {
      part.find(']').map(at => at + 1)
    } else {
      part.find_in(ends_value)
    }

    damaged.add("\"{field}\":{value}{part[(end else panic("a value ends"))..]}")
  }

  damaged
}

const ends_value = ascii_set(",}")

const numbers: List<Text> = [
  "length", "width", "height", "demand", "bought", "tons", "loaded", "month",
  "months_from_home", "cash", "takings", "crews_out", "cut", "sold", "melted", "remaining",
]

const others: List<(Text, Text)> = [
  ("building", `"quay"`),
  ("building", `"vault"`),
  ("rig", `"clipper"`),
  ("leg", `"docked"`),
  ("to", `"boston"`),
  ("town", `"rio"`),
  ("piles", "[]"),
  ("demands", "[]"),
  ("winters", "[]"),
  ("landings", "[]"),
  ("news", json.encode<List<News>>([:unpaid(9)])),
  ("news", json.encode<List<News>>([:awaits_orders(-1)])),
]

test "a save with any one field damaged is refused, or else can be played" {
  (field, value) = each(
    numbers.flat_map(name => [(name, Text("-1")), (name, Text("0")), (name, Text("9"))]) + others
  )
  text = json.encode(with_cash(played(2), 9000))
  expect text.contains("\"{field}\":")
  if json.try_decode<Game>(with_field(text, field, value)) is some(game) { play_on(game) }
}

test "a save that's edited harmlessly is still loaded" {
  news: List<News> = [:unpaid(0)]
  text = with_field(with_field(json.encode(played(2)), "cash", "9"), "news", json.encode(news))
  game = json.decode<Game>(text)
  expect game.company.cash == 9 and game.news == news
}

test "a save whose ship has another kind's hold is refused, since a trade couldn't take its ice" {
  game = after(with_cash(Game(1), 9000), [:cut(20), :trade_ship(0, :clipper), :sail(0)])
  docked = with_field(json.encode(game), "leg", `"docked"`)
  expect json.try_decode<Game>(docked) is not none
  expect json.try_decode<Game>(with_field(docked, "rig", `"sloop"`)) is none
}
