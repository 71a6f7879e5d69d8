import ./game { Game }
import ./ship { Plan }

test "there's a warning about Calcutta when the ice that's there won't last until summer" {
  // This cargo lands in February, and has all gone by April.
  var game = Game(1)
  game.carry_out(:cut(15))
  for _ in 0..3 { game.carry_out(:add_sawdust(:boston)) }
  game.carry_out(:set_plan(0, Plan { to: :calcutta, tons: 60, sawdust: :buried }))
  for _ in 0..8 { game.pass_month() }
  game.carry_out(:sail(0))
  for _ in 8..14 { game.pass_month() }

  march = copy game
  for _ in 14..20 { game.pass_month() }
  expect game.news.has(:habit_broken(:calcutta))
  expect not march.company.port(:calcutta).stack.is_empty()
  expect march.news.has(:habit_at_risk(:calcutta))
}
