import widgets/tooltips
import ./rules/calendar { month_and_year }
import ./session
import ./views/chart_canvas { ChartCanvas }
import ./views/fleet { Fleet }
import ./views/port_panel { PortPanel }
import ./words { dollars, tons }

view Page() {
  <div class="game dark">
    <Masthead/>
    <main>
      <div class="at-sea">
        <section class="panel chart" aria-label="The chart"><ChartCanvas/></section>
        <Fleet/>
      </div>
      <PortPanel/>
    </main>
    <tooltips.Tooltips/>
  </div>
}

view Masthead() {
  <header class="masthead">
    <h1>"Selling the Winter"</h1>
    <dl class="figures">
      <div><dt>"Month"</dt><dd id="date">{month_and_year(session.date.month)}</dd></div>
      <div><dt>"Cash"</dt><dd id="cash">{dollars(session.company.cash)}</dd></div>
      <div><dt>"Ice"</dt><dd id="ice">{tons(session.company.remaining())}</dd></div>
    </dl>
    <div class="clock">
      <button class="primary" disabled={session.game.is_over()} on.click={session.pass_month()}>
        "Next month"
      </button>
    </div>
  </header>
}
