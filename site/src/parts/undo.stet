// The button that takes back a batch's last step. However often it's pressed, and by whichever key,
// it must never take a step forward. So it keeps the focus while the prompts change beside it.
import icons { Icon }
import messages
import ../rules/batch { Batch }
import ../state/batches

table Say | text: Literal? {
  undo    | `Undo last step`
}

Say is translated

const button_id = "undo"

pub view UndoButton(batch: Batch) {
  // With `disabled` it would lose the focus, and the next big button would get a further press.
  <button
    id={button_id}
    class="ghost"
    aria-disabled={not batch.can_undo()}
    on.click={if batch.can_undo() { batches.undo(batch) }}
  >
    <Icon name={icons.undo_2}/>{say(:undo)}
  </button>
}

// A new prompt's big button asks this before it takes the focus. The last step can't tell it, since
// a prompt also changes when a run falls due or another tab takes a step. Nor could a var that
// followed the focus, since the button hears no blur when it's removed. So this asks the page.
pub fn is_undo_focused() -> Bool {
  Window.find("#{button_id}", "id").any(((_, has_focus)) => has_focus)
}
