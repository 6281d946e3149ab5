// A thumb stick for touch screens. The boat motors toward wherever it's pushed.
import vectors { vec2 }
import /site/src/game

pub view Stick() {
  var thumb: Int? = none
  live tilt = game.controls.stick

  fn follow(event: PointerEvent) {
    if @thumb != event.id { return }
    game.tilt_stick(vec2(event.x / event.width, event.y / event.height) * 2.0 - vec2(1.0, 1.0))
  }

  fn let_go(event: PointerEvent) {
    if @thumb != event.id { return }
    @thumb = none
    game.tilt_stick(vec2(0.0, 0.0))
  }

  <div
    class="stick"
    aria-hidden="true"
    on.pointerdown={
      @thumb = event.id
      follow(event)
    }
    on.pointermove={follow(event)}
    on.pointerup={let_go(event)}
    on.pointercancel={let_go(event)}
    on.contextmenu={event.prevent_default()}
  >
    <div class="knob" style.left="{50.0 + 30.0 * @tilt.x}%" style.top="{50.0 + 30.0 * @tilt.y}%">
      "Motor"
    </div>
  </div>
}
