// What surrounds the sea while a job is under way.
import icons { Icon }
import /site/src/game
import ./gauges { Gauges }

pub view Dashboard() {
  <header class="dashboard">
    <Gauges/>
    <div class="switches">
      <button class="pump" aria-pressed={game.controls.is_pumping} on.click={game.toggle_pump()}>
        <Icon name={icons.power}/>
        "Pump"
      </button>
      <button class="icon" aria-label="Pause" on.click={game.pause()}>
        <Icon name={icons.pause}/>
      </button>
    </div>
  </header>
}

pub view Mate() {
  <p class="advice {game.advice.tone.name}" role="status">{game.advice.words}</p>
}
