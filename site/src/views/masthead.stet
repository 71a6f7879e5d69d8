import icons { Icon }
import widgets/dialog
import ../rules/calendar { month_and_year }
import ../session
import ../words { dollars, tons }

action ask_to_start_over() {
  skip if running

  session.set_running(false)
  detail = "This company and its books will be lost."
  if await dialog.confirm(
    "Start a new game?",
    detail: detail,
    accept: "Start over",
    is_destructive: true,
  ) {
    session.start_over()
  }
}

pub view Masthead(on.help) {
  <header class="masthead">
    <h1>"Selling the Winter"</h1>
    <dl class="figures">
      <div><dt>"Month"</dt><dd id="date">{month_and_year(session.date.month)}</dd></div>
      <div><dt>"Cash"</dt><dd id="cash">{dollars(session.company.cash)}</dd></div>
      <div><dt>"Ice"</dt><dd id="ice">{tons(session.company.remaining())}</dd></div>
    </dl>
    <div class="clock">
      <button
        class="ghost icon"
        aria-label="How to play"
        data-tip="How to play"
        on.click={on.help()}
      >
        <Icon name={icons.book_open}/>
      </button>
      <button
        class="ghost icon"
        aria-label="New game"
        data-tip="New game"
        on.click={ask_to_start_over()}
      >
        <Icon name={icons.file_plus}/>
      </button>
      <button
        class="ghost icon"
        aria-label="Undo"
        data-tip="Undo an order from this month"
        disabled={not session.can_undo}
        on.click={session.take_back()}
      >
        <Icon name={icons.undo_2}/>
      </button>
      <TimeButtons/>
    </div>
  </header>
}

view TimeButtons() {
  <button
    class="run"
    data-tip="Let the months pass until something needs you"
    disabled={session.game.is_over()}
    on.click={session.set_running(not session.is_running)}
  >
    <Icon name={if session.is_running { icons.pause } else { icons.play }}/>
    if session.is_running { "Pause" } else { "Run" }
  </button>
  <button class="primary" disabled={session.game.is_over()} on.click={session.pass_month()}>
    "Next month"
  </button>
}
