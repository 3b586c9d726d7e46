import browser
import page
import ./game { Atlas, RandomAtlas }
import ./hud { Hud }
import ./hurry
import ./instruments { Instruments }
import ./keys
import ./menu { Menu }
import ./paint/scene { paint_scene }
import ./pause { PauseDialog }
import ./pointer
import ./results { ResultsDialog }
import ./rules/session { Session, longest_run }
import ./settings
import ./sound { Speaker, WebAudio }

with Speaker = WebAudio {}
with Atlas = RandomAtlas {}

// However long a frame stalls, no one run of the dive carries the valve past a chamber.
claim before Session.run(_, seconds) { not (seconds > longest_run) }

// Every press goes through the one function that refuses it while the dive stands still.
claim never uses Session.press except [game.press]

// Only the player's own keys and pointer make one.
claim never uses game.press except [keys.space_down, pointer.valve_down, pointer.dial_click]

// A dive is wound back only by the function that also stands it still.
claim never uses Session.wind_back except [game.wind_back]

// Only F and the Hurry button begin a hold.
claim never uses game.hurry except [keys.hurry_key_down, hurry.pointer_down]

// With the sound off, no tone is started.
claim before sound.play(_, _) { settings.has_sound }
claim never uses Speaker except [sound.play]
claim never uses sound.synthesize except [WebAudio.start]

view Page() {
  // A context menu takes the keyboard, so F could come up unheard.
  <main
    class="dark"
    on.keydown={keys.key_down(event)}
    on.keyup={keys.key_up(event)}
    on.pointerdown={pointer.finger_landed(event)}
    on.pointerup={await pointer.finger_lifted(event)}
    on.contextmenu={game.let_go(:key)}
  >
    <canvas
      id="sea"
      role="img"
      aria-label="The nautilus, swimming through {game.session.chart.title()}"
      on.pointerdown={pointer.valve_down(event)}
      on.mount={await paint_sea(element)}
    ></canvas>
    if game.phase == :menu {
      <Menu/>
    } else {
      <Hud/>
      <Instruments/>
    }
    if game.phase == :paused { <PauseDialog/> }
    if game.phase == :finished { <ResultsDialog/> }
  </main>
}

fn paint_sea(canvas: HTMLCanvasElement) {
  pen = canvas.get_context("2d") else return
  loop {
    // The menu has no lane, so the pilot behind it has the whole sea.
    lane = page.rect("#lane") else page.rect("#sea") else return
    paint_scene(
      pen,
      lane,
      game.session,
      game.forecast,
      game.scenery,
      game.pose(),
      game.phase == :menu,
    )
    _ = await Window.next_frame()
  }
}
