// What the editing forms have in common.
import messages
import widgets/dialog

table Say      | text: Literal? {
  cancel       | `Cancel`
  save         | `Save`
  has_changed  | `This has been changed or removed in another tab since you opened it.`
  will_be_lost | `If you save yours, that change is lost.`
  save_mine    | `Save mine`
}

Say is translated

pub view SaveOrCancel(label: Text? = none, on.cancel) {
  <footer>
    <button type="button" on.click={on.cancel()}>{say(:cancel)}</button>
    <button class="primary">{label else say(:save)}</button>
  </footer>
}

pub fn confirm_overwrite() -> Bool {
  await dialog.confirm(
    say(:has_changed),
    detail: say(:will_be_lost),
    accept: say(:save_mine),
    is_destructive: true,
  )
}
