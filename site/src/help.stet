// The explanation, and the button that opens it.
import icons { Icon }
import widgets/dialog
import widgets/shortcuts { Command }
import ./keys

// The list of keys has F, and then the shortcuts. Its rows only need ids that differ.
const listed_keys: List<Command<Text>> = [
  Command<Text> { id: "hurry", label: "Hurry, while it's held", keys: "f" },
] + keys.commands.map(it => Command<Text> { id: it.id.name, label: it.label, keys: it.keys })

pub view HelpButton() {
  var is_open = false

  <button class="help-button" on.click={@is_open = true}>
    <Icon name={icons.book_open}/>
    "How it works"
  </button>
  if @is_open {
    <dialog.Dialog class="help" aria-label="How it works" on.close={@is_open = false}>
      <h2 tabindex="-1" autofocus>"How it works"</h2>
      <p>
        "The jet pulses by itself, and the nautilus swims shell first. The red valve runs from the "
        "largest chamber to the smallest. Press " <kbd>"Space"</kbd> ", click or tap to flood or "
        "drain the one that it's in."
      </p>
      <p>
        "Water makes the shell sink, and tips it toward the side that the water is on, which aims "
        "the jet. Steer with the large chambers and trim with the small. Each pearl adds a large, "
        "empty chamber, so be ready to rise."
      </p>
      <p>
        "Missed a pearl? Press "
        <kbd>"Z"</kbd>
        " or the “Back to pearl” button to wind back to the "
        "last one that you caught before any miss, and again at once to go one further. The dive can "
        "still earn “Every pearl”, but the other two stars need an unbroken dive from the start."
      </p>
      <p>
        "Hold " <kbd>"F"</kbd> " or the “Hurry” button to go four times as fast. It costs no stars."
      </p>
      <Legend/>
      <shortcuts.Sheet commands={listed_keys} class="keys"/>
      <footer><button class="primary" on.click={@is_open = false}>"Got it"</button></footer>
    </dialog.Dialog>
  }
}

view Legend() {
  <ul class="legend">
    <li><span class="line present"></span>"Where you're going now"</li>
    <li><span class="line pressed"></span>"Where a press right now would send you"</li>
    <li><span class="line later"></span>"A press when the valve reaches that number"</li>
    <li><span class="line catching"></span>"A course that catches the pearl"</li>
    <li><Icon name={icons.x} class="cross"/>"Where you'd scrape the rock"</li>
    <li><span class="wake"></span>"The wake that you wound back, with a dot at each press"</li>
    <li><span class="ring"></span>"The ring round the shell is what meets pearls and rock"</li>
    <li>
      <Icon name={icons.chevrons_right} class="marker"/>"The depth of a pearl that's out of sight"
    </li>
  </ul>
}
