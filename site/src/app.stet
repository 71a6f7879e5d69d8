import widgets/dialog
import widgets/tooltips
import ./session
import ./views/bulletin { Bulletin }
import ./views/chart_canvas { ChartCanvas }
import ./views/ending { Ending }
import ./views/fleet { Fleet }
import ./views/ledger { Ledger }
import ./views/masthead { Masthead }
import ./views/port_panel { PortPanel }

view Page() {
  <div class="game dark">
    <Masthead/>
    if session.game.is_over() { <Ending/> } else { <Bulletin/> }
    <main>
      <div class="at-sea">
        <section class="panel chart" aria-label="The chart"><ChartCanvas/></section>
        <Fleet/>
      </div>
      <PortPanel/>
      <Ledger/>
    </main>
    <dialog.ConfirmDialog/>
    <tooltips.Tooltips/>
  </div>
}
