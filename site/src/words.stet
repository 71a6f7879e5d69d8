// How names and amounts are written.
import ./rules/stack { block_pounds }

const ship_names: List<Text> = ["Favorite", "Trident", "Snowdrop", "Halcyon", "Tuscany", "Ice King"]

pub fn ship_name(index: Int) -> Text { ship_names[index] }

pub fn dollars(amount: Int) -> Text { "${amount.with_commas()}" }

// Amounts under 100 tons keep their tenths, and a scrap is given in pounds so it doesn't read as 0.
pub fn tons(pounds: Int) -> Text {
  if 0 < pounds < 100 { return "{pounds} lb" }
  tenths = (pounds * 10 + block_pounds / 2) / block_pounds
  if tenths < 1000 and tenths % 10 != 0 { return "{tenths / 10}.{tenths % 10} tons" }
  whole = (pounds + block_pounds / 2) / block_pounds
  if whole == 1 { "1 ton" } else { "{whole.with_commas()} tons" }
}

// As in "Boston, Havana and Rio".
pub fn listed(names: [Text]) -> Text {
  if names.size < 2 { return names.join("") }
  "{names[..names.size - 1].join(", ")} and {names[names.size - 1]}"
}

pub fn percent(part: Int, whole: Int) -> Text {
  if whole == 0 { "0%" } else { "{(part * 100 + whole / 2) / whole}%" }
}

expect [0, 40, 2000, 3100, 200_999, 2_468_000].map(tons)
  == ["0 tons", "40 lb", "1 ton", "1.6 tons", "100 tons", "1,234 tons"]

expect (percent(2, 3), percent(0, 0)) == ("67%", "0%")
