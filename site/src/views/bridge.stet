// What surrounds the sea while a job is under way.
import browser
import icons { Icon }
import /site/src/game
import /site/src/sound
import ./gauges { Gauges }

pub view Dashboard() {
  <header class="dashboard">
    <Gauges/>
    <div class="switches">
      <button
        class="machine"
        title="Start or stop digging (E)"
        aria-pressed={game.controls.is_pumping}
        on.click={game.toggle_pump()}
      >
        <Icon name={icons.power}/>
        "Pump"
      </button>
      <button
        class="machine"
        title="Open or shut the doors in the bottom (Q)"
        aria-pressed={game.controls.is_dumping}
        on.click={game.toggle_doors()}
        on.mount={element.on_touchstart(touch => dump_by_second_finger(touch))}
      >
        <Icon name={icons.arrow_down_from_line}/>
        "Dump"
      </button>
      <button
        class="icon"
        aria-label="Sound"
        title="Sound (M)"
        aria-pressed={not sound.is_muted}
        on.click={sound.toggle()}
      >
        <Icon name={if sound.is_muted { icons.volume_x } else { icons.volume_2 }}/>
      </button>
      <button class="icon" title="Pause and help (P)" aria-label="Pause" on.click={game.pause()}>
        <Icon name={icons.pause}/>
      </button>
    </div>
  </header>
}

// Chromium makes no click of a tap while another finger is steering or spraying. In a browser that
// does, the click has to be prevented, or it would shut the doors again.
fn dump_by_second_finger(touch: browser.TouchEvent) {
  if touch.touches.size == 1 { return }
  touch.prevent_default()
  game.toggle_doors()
}

pub view Mate() {
  <p class="advice {game.advice.tone.name}" role="status">{game.advice.words}</p>
}
