// The frame around every screen.
import icons { Icon }
import messages
import router
import widgets/dialog

table Say       | text: Literal? {
  brand         | `Denim Wash`
  floor         | `Floor`
  not_found     | `There’s nothing here. It may have been deleted.`
  back_to_floor | `Back to the floor`
}

Say is translated

pub view Layout(children: view()) {
  live section = router.segments().first() else ""

  <div class="shell">
    <header class="dark">
      <a class="brand" href="/"><Icon name={icons.washing_machine}/>{say(:brand)}</a>
      <nav>
        <a href="/" aria-current={if @section == "" { "page" }}>
          <Icon name={icons.factory}/>{say(:floor)}
        </a>
      </nav>
    </header>
    <main class="flow">children()</main>
    <dialog.ConfirmDialog/>
  </div>
}

pub view Missing() {
  <div class="empty">
    <p>{say(:not_found)}</p>
    <a class="button" href="/">{say(:back_to_floor)}</a>
  </div>
}
