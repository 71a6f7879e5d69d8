// What the player is called when the game ends.
import ./game { Game }

pub const kings_fortune = 100_000

pub fn title(game: Game) -> Text {
  cash = game.company.cash
  if game.is_ruined() { return "Ruined" }
  if cash >= kings_fortune { return "The Ice King" }
  if cash >= 40_000 { return "A merchant prince" }
  if cash >= 5000 { "An honest ice dealer" } else { "A seller of puddles" }
}
