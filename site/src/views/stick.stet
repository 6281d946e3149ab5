// A thumb stick for touch screens. The boat motors toward wherever it's pushed.
import vectors { vec2 }
import /site/src/game

pub view Stick() {
  live tilt = game.controls.stick()

  fn follow(event: PointerEvent) {
    place = vec2(event.x / event.width, event.y / event.height)
    game.tilt_stick(event.id, place * 2.0 - vec2(1.0, 1.0))
  }

  <div
    class="stick"
    aria-hidden="true"
    on.pointerdown={
      game.touch_stick(event.id)
      follow(event)
    }
    on.pointermove={follow(event)}
    on.pointerup={game.release(:pointer(event.id))}
    on.pointercancel={game.release(:pointer(event.id))}
    on.contextmenu={event.prevent_default()}
  >
    <div class="knob" style.left="{50.0 + 30.0 * @tilt.x}%" style.top="{50.0 + 30.0 * @tilt.y}%">
      "Motor"
    </div>
  </div>
}
