// The first screen, where a reef is chosen.
import icons { Icon }
import ./game
import ./help { HelpButton }
import ./rules/logbook { Star }
import ./rules/waters { Waters, blurb }

pub view Menu() {
  <div class="menu">
    <header>
      <h1><small>"The Clockwork "</small>"Nautilus"</h1>
      <div class="pitch">
        <p>
          "A valve tours the chambers of a brass shell. One press floods or drains the chamber "
          "that it's passing, and that's all the steering you get."
        </p>
        <HelpButton/>
      </div>
    </header>
    <nav aria-label="Reefs">
      for waters in Waters.all { <ReefCard waters={waters}/> }
    </nav>
  </div>
}

view ReefCard(waters: Waters) {
  live entry = game.logbook.value.entry(waters)
  live is_suggested = waters == game.logbook.value.suggestion()
  live stars = Star.all.count(star => @entry.has(star))

  <button
    class="plain reef reef-{waters.name}"
    class.suggested={@is_suggested}
    autofocus={@is_suggested}
    aria-label="Dive into {waters.title}"
    aria-describedby="best-{waters.name}"
    on.click={game.dive_into(waters)}
  >
    if @is_suggested { <span class="flag">"Dive here"</span> }
    <strong>{waters.title}</strong>
    <small>{blurb(waters)}</small>
    <span class="best" id="best-{waters.name}">
      <span role="img" aria-label="{@stars} of 3 stars">
        for star in Star.all {
          <Icon name={icons.star} class="star" class.earned={@entry.has(star)}/>
        }
      </span>
      <span class="tally">"{@entry.pearls}/{waters.pearls} pearls"</span>
    </span>
  </button>
}
