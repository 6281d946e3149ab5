// What surrounds the sea while a job is under way.
import icons { Icon }
import /site/src/game
import /site/src/sound
import ./gauges { Gauges }

pub view Dashboard() {
  <header class="dashboard">
    <Gauges/>
    <div class="switches">
      <button
        class="machine"
        title="Start or stop digging (E)"
        aria-pressed={game.controls.is_pumping}
        on.click={game.toggle_pump()}
      >
        <Icon name={icons.power}/>
        "Pump"
      </button>
      <button
        class="machine"
        title="Open or shut the doors in the bottom (Q)"
        aria-pressed={game.controls.is_dumping}
        on.click={game.toggle_doors()}
      >
        <Icon name={icons.arrow_down_from_line}/>
        "Dump"
      </button>
      <button
        class="icon"
        aria-label="Sound"
        title="Sound (M)"
        aria-pressed={not sound.is_muted}
        on.click={sound.toggle()}
      >
        <Icon name={if sound.is_muted { icons.volume_x } else { icons.volume_2 }}/>
      </button>
      <button class="icon" title="Pause and help (P)" aria-label="Pause" on.click={game.pause()}>
        <Icon name={icons.pause}/>
      </button>
    </div>
  </header>
}

pub view Mate() {
  <p class="advice {game.advice.tone.name}" role="status">{game.advice.words}</p>
}
