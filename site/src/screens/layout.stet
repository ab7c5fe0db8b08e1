// The frame around every screen.
import icons { Icon }
import locale
import messages
import router
import widgets/dialog
import ../parts/alarm { Alarms }
import ../state/batches
import ../state/laundry

table Say       | text: Literal? {
  brand         | `Denim Wash`
  floor         | `Floor`
  not_found     | `There’s nothing here. It may have been deleted.`
  back_to_floor | `Back to the floor`
  records       | `Records`
  machines      | `Machines`
  recipes       | `Recipes`
  unreadable    | `Your saved recipes and machines can’t be read, so these are the examples.`
  no_batches    | `This browser can’t read the saved batches, so there’s no telling which machines are in use. Allow storage, and reload.`
  other_tab     | `Another tab has changes that it couldn’t save, so this one can’t change a batch. Carry on in that tab, or free some space.`
}

Say is translated

pub view Layout(children: view()) {
  live section = router.segments().first() else ""

  <div class="shell" on.pointerup={alarm.allow_sound()} on.keydown={alarm.allow_sound_at(event)}>
    <header class="dark">
      <a class="brand" href="/"><Icon name={icons.washing_machine}/>{say(:brand)}</a>
      <nav>
        <a href="/" aria-current={if @section is "" | "load" | "batches" { "page" }}>
          <Icon name={icons.factory}/>{say(:floor)}
        </a>
        <a href="/records" aria-current={if @section == "records" { "page" }}>
          <Icon name={icons.clipboard_list}/>{say(:records)}
        </a>
        <a href="/recipes" aria-current={if @section == "recipes" { "page" }}>
          <Icon name={icons.flask_conical}/>{say(:recipes)}
        </a>
        <a href="/machines" aria-current={if @section == "machines" { "page" }}>
          <Icon name={icons.washing_machine}/>{say(:machines)}
        </a>
      </nav>
      <Alarms/>
      <OtherLanguage/>
    </header>
    <main class="flow">
      if laundry.is_unreadable { <p class="alert danger">{say(:unreadable)}</p> }
      if batches.is_unavailable {
        <p class="alert danger" role="alert">{say(:no_batches)}</p>
      }
      if batches.is_unsaved_elsewhere { <p class="alert danger" role="alert">{say(:other_tab)}</p> }
      children()
    </main>
    <dialog.ConfirmDialog/>
  </div>
}

view OtherLanguage() {
  if locale.language() == "tr" {
    <a class="button ghost" href={router.with_current_query("?lang=en")} lang="en">
      <Icon name={icons.languages}/>"English"
    </a>
  } else {
    <a class="button ghost" href={router.with_current_query("?lang=tr")} lang="tr">
      <Icon name={icons.languages}/>"Türkçe"
    </a>
  }
}

pub view Missing() {
  <div class="empty">
    <p>{say(:not_found)}</p>
    <a class="button" href="/">{say(:back_to_floor)}</a>
  </div>
}
