import widgets/dialog
import widgets/shortcuts
import widgets/tooltips
import ./session
import ./views/bulletin { Bulletin }
import ./views/chart_canvas { ChartCanvas }
import ./views/ending { Ending }
import ./views/fleet { Fleet }
import ./views/help { Help }
import ./views/ledger { Ledger }
import ./views/masthead { Masthead }
import ./views/port_panel { PortPanel }
import ./views/town_table { TownTable }

var shows_help = false
var listener = shortcuts.Listener()

fn press(key: KeyEvent) {
  // Nothing here takes typed text. A ship's lists count as text fields, and would take N and R to
  // mean New Orleans and Rio.
  shortcut = @listener.press(KeyEvent { ..key, in_text_field: false }, help.commands) else return

  // A month can't be undone, so a key that's held down acts only once.
  if key.repeat { return }
  match shortcut {
    :next_month => session.pass_month()
    :run => session.set_running(not session.is_running)
    :undo => session.take_back()
    :help => show_help()
  }
}

fn show_help() {
  session.set_running(false)
  @shows_help = true
}

view Page() {
  <div class="game dark" on.keydown={press(event)}>
    <Masthead on.help={show_help()}/>
    if session.game.is_over() { <Ending/> } else { <Bulletin/> }
    <main>
      <div class="at-sea">
        <section class="panel sideways" aria-label="The chart"><ChartCanvas/></section>
        <Fleet/>
        <TownTable/>
      </div>
      <PortPanel/>
      <Ledger/>
    </main>
    if @shows_help { <Help on.close={@shows_help = false}/> }
    <dialog.ConfirmDialog/>
    <tooltips.Tooltips/>
  </div>
}
