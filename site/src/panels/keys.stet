// The help for the keyboard.
import icons { Icon }
import widgets/dialog
import widgets/shortcuts
import ../state/commands { commands }

pub view KeysButton() {
  var is_open = false

  <button class="ghost wide-only" on.click={@is_open = true}>
    <Icon name={icons.keyboard}/>"Keys"
  </button>
  if @is_open {
    <dialog.Dialog aria-label="Keys" on.close={@is_open = false}>
      <h2>"Keys"</h2>
      <p style.margin-block-end="0.75rem">
        "Tab to the drawing, and move with the arrows. Space puts the tool down, and Space again lifts it. "
        "The depth, and each bell's weight and way, are in the fields under the sliders."
      </p>
      <shortcuts.Sheet commands={commands}/>
      <footer><button on.click={@is_open = false}>"Close"</button></footer>
    </dialog.Dialog>
  }
}
