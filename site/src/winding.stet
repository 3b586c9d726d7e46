import icons { Icon }
import ./game

// The button that winds a dive back, and says where to.
pub view BackButton(...button) {
  <button on.click={game.wind_back()} ...>
    <Icon name={icons.rewind}/>
    match game.session.way_back() {
      some(pearl) => "Back to pearl {pearl}"
      none => "Back to the start"
    }
  </button>
}
