import browser
import ./paint/camera { Camera }
import ./paint/pen { edge_of }
import ./paint/scene
import ./rules/voyage { Voyage }

var voyage = Voyage(:tern_cay)

fn animate(canvas: HTMLCanvasElement) {
  pen = canvas.get_context("2d") else return
  outline = edge_of(@voyage.job.plan().outline)
  loop {
    now = await Window.next_frame()
    scene.frame(pen, Camera(scene.size_of(canvas), @voyage.position()))
    scene.paint_scene(pen, @voyage, outline, now / 1000.0)
  }
}

view Page() {
  <main class="game">
    <canvas class="sea" role="img" aria-label="The sea" on.mount={await animate(element)}></canvas>
  </main>
}
