// What the editing forms have in common.
import messages
import router
import widgets/dialog

table Say        | text: Literal? {
  cancel         | `Cancel`
  save           | `Save`
  has_changed    | `This has been changed or removed in another tab since you opened it.`
  will_be_lost   | `If you save yours, that change is lost.`
  save_mine      | `Save mine`
  ask_to_discard | `Throw away what you typed?`
  discard        | `Throw it away`
  keep_editing   | `Keep editing`
}

Say is translated

// Once anything has been typed, Escape, Back and a reload ask first.
pub view EditDialog(on.close, children: view(), ...dialog) {
  var has_typed = false

  task guard_typing {
    run while @has_typed

    await router.ask_before_leaving(say(:ask_to_discard))
  }

  action close() {
    skip if running

    if @has_typed {
      is_sure = await dialog.confirm(
        say(:ask_to_discard),
        accept: say(:discard),
        decline: say(:keep_editing),
        is_destructive: true,
      )
      if not is_sure { return }
    }

    await on.close()
  }

  <dialog.AlertDialog on.input={@has_typed = true} on.close={close()} ...>
    children()
  </dialog.AlertDialog>
}

pub view SaveOrCancel(label: Text? = none, on.cancel) {
  <footer>
    <button type="button" on.click={on.cancel()}>{say(:cancel)}</button>
    <button class="primary">{label else say(:save)}</button>
  </footer>
}

pub fn confirm_overwrite() -> Bool {
  await dialog.confirm(
    say(:has_changed),
    detail: say(:will_be_lost),
    accept: say(:save_mine),
    is_destructive: true,
  )
}
