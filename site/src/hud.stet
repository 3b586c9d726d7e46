// What's written over the sea during a dive.
import icons { Icon }
import ./game
import ./hurry { HurryButton }
import ./settings
import ./winding { BackButton }

live score = game.session.score()

pub view Hud() {
  <header class="hud">
    <div class="plaque title">
      <h1>{game.session.chart.title()}</h1>
      <div class="pearls" role="img" aria-label="{@score.pearls} of {@score.out_of} pearls">
        for i in 0..@score.out_of {
          fate = game.session.dive.fates.get(i)
          <span class="pearl" class.caught={fate == :caught} class.missed={fate == :missed}></span>
        }
      </div>
    </div>
    <dl class="plaque counts">
      <div><dt>"Presses"</dt><dd>"{@score.presses} " <small>"par {@score.par}"</small></dd></div>
      <div><dt>"Scrapes"</dt><dd>"{@score.scrapes}"</dd></div>
    </dl>
    <button
      class="plain round sound"
      aria-label={if settings.has_sound { "Mute" } else { "Unmute" }}
      on.click={settings.toggle_sound()}
    >
      <Icon name={if settings.has_sound { icons.volume_2 } else { icons.volume_x }}/>
    </button>
    <button class="plain round" aria-label="Pause" on.click={game.pause()}>
      <Icon name={icons.pause}/>
    </button>
  </header>
  if game.session.helm == :player and game.phase is not :paused | :finished {
    // A click leaves the focus on the dial, where Enter is a press.
    <BackButton
      class="plain back"
      class.urgent={game.session.dive.has_missed()}
      on.mousedown={event.prevent_default()}
    />
  }
  if game.phase is not :paused | :finished { <HurryButton class="plain hurry"/> }
  <div class="message" role="status">
    if game.phase is :getting_ready(_) and game.session.is_just_wound_back() {
      <p>"Back at pearl {@score.pearls}. Get ready."</p>
    } else if game.phase is :getting_ready(_) and game.session.helm == :player {
      <p>"Get ready. Space, a click or a tap presses the valve."</p>
    } else if game.advice is some(advice) {
      <p class.urgent={advice.urges_press()}>{advice.words()}</p>
    } else if game.session.helm == :pilot and game.phase != :finished {
      <p>"The pilot is swimming the route that the pearls were laid on."</p>
    }
  </div>

  // Nothing is laid out over this, and the camera keeps the shell inside it.
  <div id="lane"></div>
}
