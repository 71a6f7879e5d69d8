import widgets/dialog
import widgets/tooltips
import ./views/bulletin { Bulletin }
import ./views/chart_canvas { ChartCanvas }
import ./views/fleet { Fleet }
import ./views/ledger { Ledger }
import ./views/masthead { Masthead }
import ./views/port_panel { PortPanel }

view Page() {
  <div class="game dark">
    <Masthead/>
    <Bulletin/>
    <main>
      <div class="at-sea">
        <section class="panel chart" aria-label="The chart"><ChartCanvas/></section>
        <Fleet/>
      </div>
      <PortPanel/>
      <Ledger/>
    </main>
    <dialog.ConfirmDialog/>
    <tooltips.Tooltips/>
  </div>
}
