// The canvas, which runs the frame loop and hears the pointer.
import browser
import /site/src/figures { whereabouts }
import /site/src/game
import /site/src/paint/camera { Camera }
import /site/src/paint/pen { edge_of }
import /site/src/paint/scene
import ./pointer

pub view Sea() {
  <canvas
    class="sea"
    role="img"
    aria-label="The sea. {whereabouts(game.voyage.dredger.boat.pose)}"
    on.mount={
      pointer.listen(element, :sea)
      await animate(element)
    }
    on.contextmenu={event.prevent_default()}
  ></canvas>
}

fn animate(canvas: HTMLCanvasElement) {
  pen = canvas.get_context("2d") else return
  var marked = game.voyage.job, outline = edge_of(game.voyage.job.plan().outline)
  var last_frame = await Window.next_frame()
  loop {
    now = await Window.next_frame()
    size = scene.size_of(canvas)
    game.pass_time((now - last_frame) / 1000.0, Camera(size, game.voyage.position()))
    last_frame = now
    if game.voyage.job != marked {
      marked = game.voyage.job
      outline = edge_of(marked.plan().outline)
    }

    scene.frame(pen, Camera(size, game.voyage.position()))
    scene.paint_scene(pen, game.voyage, game.effects, outline, now / 1000.0)
  }
}
