import widgets/dialog
import ./game
import ./help { HelpButton }
import ./keys
import ./settings { Switches }
import ./winding { BackButton }

pub view PauseDialog() {
  <dialog.Dialog
    aria-label="Paused"
    on.close={game.resume()}
    on.keydown={keys.dialog_key_down(event)}
  >
    <h2>"Paused"</h2>
    <Switches/>
    <div><HelpButton/></div>
    <footer>
      <button on.click={game.show_menu()}>"All reefs"</button>
      <button on.click={game.start_over(:player)}>"Start over"</button>
      if game.session.way_back() is not none { <BackButton/> }
      <button class="primary" autofocus on.click={game.resume()}>"Resume"</button>
    </footer>
  </dialog.Dialog>
}
