// The instruments: a large view of the shell, which is also the valve's button, and its gauges.
import browser
import ./game
import ./paint/nautilus { Pose, paint_nautilus }
import ./paint/strokes { fit }
import ./pointer
import ./rules/vector { Vector }

live shell = game.session.dive.shell
live lift = (@shell.load().lift() * 100.0).round().to_int_clamped()
live tilt = @shell.load().tilt().to_degrees().round().to_int_clamped()
live verb = if @shell.fills[@shell.valve] == :full { "Drain" } else { "Flood" }

pub view Instruments() {
  <section class="instruments" aria-label="Instruments" on.pointerdown={pointer.valve_down(event)}>
    <button
      class="plain dial"
      aria-label="Press the valve"
      autofocus
      on.click={pointer.dial_click(event)}
    >
      <canvas aria-hidden="true" on.mount={await paint_dial(element)}></canvas>
    </button>
    <p class="order">"{@verb} {@shell.number_of(@shell.valve)}"</p>
    <dl class="gauges">
      <div><dt>"Lift"</dt><dd>{signed(@lift, "%", @lift > 0)}</dd></div>
      <div><dt>"Bow"</dt><dd>{signed(@tilt, "°", @tilt < 0)}</dd></div>
    </dl>
  </section>
}

fn signed(amount: Int, unit: Str, is_up: Bool) -> Text {
  arrow = if amount == 0 { "" } else if is_up { "↑ " } else { "↓ " }
  "{arrow}{amount.abs()}{unit}"
}

fn paint_dial(canvas: HTMLCanvasElement) {
  pen = canvas.get_context("2d") else return
  loop {
    size = fit(pen)

    // The dial looks at the chambers, which lie a little above the shell's middle.
    radius = size.x * 0.51
    center = size / 2.0 + Vector { x: 0.02, y: 0.14 }.turned(game.session.dive.body.tilt) * radius
    pose = Pose { ..game.pose(), is_on_dial: true }
    paint_nautilus(pen, game.session.dive, center, radius, pose)
    _ = await Window.next_frame()
  }
}
