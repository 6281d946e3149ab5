// The Dredger's Recoil: build an island from a boat that's pushed around by its own spray.
import ./controls { control_for }
import ./game
import ./views/bridge { Dashboard, Mate }
import ./views/sea { Sea }

fn press(event: KeyEvent) {
  if event.ctrl or event.meta or event.alt { return }
  control = control_for(event.code) else return
  event.prevent_default()
  game.hold(:keyboard(event.code), control)
}

view Page() {
  <main class="game dark" on.keydown={press(event)} on.keyup={game.release(:keyboard(event.code))}>
    <Dashboard/>
    <div class="stage"><Sea/><Mate/></div>
  </main>
}
