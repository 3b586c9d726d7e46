import ./instruments { Instruments }
import ./game

view Page() {
  <main class="dark" on.pointerdown={if event.button == 0 { game.press() }}>
    <Instruments/>
  </main>
}
