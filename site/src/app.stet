import browser
import ./game
import ./instruments { Instruments }
import ./paint/scene { paint_scene }

view Page() {
  <main class="dark" on.pointerdown={if event.button == 0 { game.press() }}>
    <canvas
      id="sea"
      role="img"
      aria-label="The nautilus, swimming through {game.session.chart.waters.title}"
      on.mount={await paint_sea(element)}
    ></canvas>
    <Instruments/>
    <p class="advice" role="status">{game.advice.words()}</p>
  </main>
}

fn paint_sea(canvas: HTMLCanvasElement) {
  pen = canvas.get_context("2d") else return
  loop {
    paint_scene(pen, game.session, game.forecast, game.scenery, game.pose())
    _ = await Window.next_frame()
  }
}
