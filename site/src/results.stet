// How a dive went, and what to do next.
import browser
import icons { Icon }
import widgets/dialog
import ./game
import ./keys
import ./paint/overview { paint_overview }
import ./rules/logbook { Score, Star }
import ./winding { BackButton }

live score = game.session.score()
live is_pilot = game.session.helm == :pilot
live waters = game.session.chart.waters

pub view ResultsDialog() {
  <dialog.AlertDialog
    class="results"
    aria-label="Results"
    on.close={game.show_menu()}
    on.keydown={keys.dialog_key_down(event)}
  >
    <hgroup>
      <h2>
        {if @is_pilot { "The pilot's dive" } else { verdict(@score) }}
      </h2>
      <p>
        "{@score.pearls} of {@score.out_of} pearls in {game.session.chart.title()}, "
        "and a shell of {game.session.dive.shell.fills.size} chambers."
      </p>
    </hgroup>
    <figure>
      <canvas role="img" aria-label="A chart of the dive" on.mount={await paint(element)}></canvas>
      <figcaption>
        if not @is_pilot { <span class="yours">"Your route"</span> }
        <span class="pilots">"The pilot's route"</span>
        <span class="caught">"Caught pearl"</span>
        <span class="missed">"Missed pearl"</span>
      </figcaption>
    </figure>
    if not @is_pilot { <Stars/> }
    <Choices/>
  </dialog.AlertDialog>
}

fn verdict(score: Score) -> Str {
  if Star.all.all(star => score.earns(star)) { return "Like clockwork" }
  if score.earns(:every_pearl) { return "A full string of pearls" }
  if score.pearls * 2 >= score.out_of { "A fair haul" } else { "The reef keeps its pearls" }
}

view Stars() {
  <ul>
    for star in Star.all {
      is_earned = @score.earns(star)
      <li class.earned={is_earned}>
        <Icon name={icons.star} class="star" class.earned={is_earned}/>
        <span class="sr-only">
          if is_earned { "Earned: " } else { "Not earned: " }
        </span>
        <span>{star.title}</span>
        <small>{evidence(star, @score)}</small>
      </li>
    }
  </ul>
}

fn evidence(star: Star, score: Score) -> Text {
  match star {
    :every_pearl => "{score.pearls} of {score.out_of}"
    _ if score.times_wound_back == 1 => "Wound back once"
    _ if score.times_wound_back > 1 => "Wound back {score.times_wound_back} times"
    :no_scrapes => score.scrapes.with_noun("scrape", "scrapes")
    :within_par => "{score.presses.with_noun("press", "presses")}, par {score.par}"
  }
}

// The main button goes on to another reef once this one has been cleared, and otherwise goes back
// to the last pearl if it can.
view Choices() {
  live is_cleared = not @is_pilot and @score.earns(:every_pearl)
  live can_wind_back = not @is_cleared and game.session.way_back() is not none
  live is_again_main = not @is_cleared and not @can_wind_back
  live following = if @waters == :uncharted { @waters } else { @waters.next() }

  <footer>
    <button on.click={game.show_menu()}>"All reefs"</button>
    if not @is_pilot {
      <button on.click={game.start_over(:pilot)}>"Watch the pilot"</button>
    }
    <button
      class.primary={@is_again_main}
      autofocus={@is_again_main}
      on.click={game.start_over(:player)}
    >
      if @is_pilot { "Your turn" } else { "Dive again" }
    </button>
    if @can_wind_back { <BackButton class="primary" autofocus/> }
    if @is_cleared {
      <button class="primary" autofocus on.click={game.dive_into(@following)}>"Next reef"</button>
    }
  </footer>
}

fn paint(canvas: HTMLCanvasElement) {
  pen = canvas.get_context("2d") else return
  loop {
    // The canvas has no size until its dialog has opened.
    _ = await Window.next_frame()
    paint_overview(pen, game.session)
    await Window.wait_for(["resize"])
  }
}
