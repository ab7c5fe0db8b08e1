// The buttons at the end of each editing form.
import messages

table Say | text: Literal? {
  cancel  | `Cancel`
  save    | `Save`
}

Say is translated

pub view SaveOrCancel(label: Text? = none, on.cancel) {
  <footer>
    <button type="button" on.click={on.cancel()}>{say(:cancel)}</button>
    <button class="primary">{label else say(:save)}</button>
  </footer>
}
