// The books, added up year by year.
import fields
import ./calendar { Winter, first_year, years }
import ./game { Entry, Game }

// The ice is in pounds, and what remains is at the year's end, or now if it hasn't ended.
pub data Year {
  year: Int,
  winter: Winter,
  cut: Int,
  sold: Int,
  melted: Int,
  remaining: Int,
  takings: Int,
}

pub Year is fields.Fields

pub fn yearly(game: Game) -> List<Year> {
  var opening = Entry { cut: 0, sold: 0, melted: 0, remaining: 0, takings: 0, demands: [] }
  var rows = List<Year>()
  for i in 0..min(game.month() / 12 + 1, years) {
    closing = game.books.get(i * 12 + 11) else game.entry()
    rows.push(Year {
      year: first_year + i,
      winter: game.winters[i],
      cut: closing.cut - opening.cut,
      sold: closing.sold - opening.sold,
      melted: closing.melted - opening.melted,
      remaining: closing.remaining,
      takings: closing.takings - opening.takings,
    })

    opening = closing
  }

  rows
}
