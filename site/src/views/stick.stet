// A thumb stick for touch screens. The boat motors toward wherever it's pushed.
import browser
import /site/src/game
import ./pointer

pub view Stick() {
  live tilt = game.controls.stick()

  <div
    class="stick"
    aria-hidden="true"
    on.mount={pointer.listen(element, :stick)}
    on.contextmenu={event.prevent_default()}
  >
    <div class="knob" style.left="{50.0 + 30.0 * @tilt.x}%" style.top="{50.0 + 30.0 * @tilt.y}%">
      "Motor"
    </div>
  </div>
}
