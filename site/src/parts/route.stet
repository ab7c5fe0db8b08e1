// Every bath of a wash in order, with its water and its doses.
import messages
import ../rules/cycle { Cycle }
import ../rules/wash { Wash }
import ./limit_warnings { LimitWarnings }
import ./units
import ./words

table Say | text: Literal? {
  title   | `Baths`
  held    | `Held in the cloth`
  fresh   | `Fresh water`
}

Say is translated

// `current` is the position of the bath that the operator has reached, if the wash has begun.
pub view Route(plan: Wash, current: Int? = none) {
  live largest = plan.cycles.map(cycle => cycle.liters()).max() else 1

  <div class="card stack">
    <div class="row">
      <h2>{say(:title)}</h2>
      <small class="end"><span class="key held"></span>{say(:held)}</small>
      <small><span class="key fresh"></span>{say(:fresh)}</small>
    </div>
    <LimitWarnings baths={plan.job.recipe.baths}/>
    <ol class="route">
      for i, cycle in plan.cycles key i {
        <li
          class.added={cycle.origin is not :recipe}
          class.done={i < (current else 0)}
          aria-current={if current == i { "step" }}
        >
          <Description cycle={cycle}/>
          <Water cycle={cycle} largest={@largest}/>
        </li>
      }
    </ol>
  </div>
}

view Description(cycle: Cycle) {
  <div class="description">
    <h3>{words.bath_name(cycle)}</h3>
    <small class="settings">{words.settings(cycle.bath)}</small>
    if cycle.is_too_short { <span class="badge warning">{words.too_short()}</span> }
    <div class="doses">
      for i, grams in cycle.grams key i {
        <span>"{cycle.bath.doses[i].product} " <b>{units.grams(grams)}</b></span>
      }
      for i, top_up in cycle.top_ups key i {
        <span>"{cycle.product_of(top_up)} " <b>"+{units.grams(top_up.grams)}"</b></span>
      }
    </div>
  </div>
}

view Water(cycle: Cycle, largest: Int) {
  <div class="water">
    <div>
      if cycle.before.liters > 0 { <small>"{units.liters(cycle.before.liters)} + "</small> }
      <b>{units.liters(cycle.fresh_liters)}</b>
    </div>
    <div class="bar">
      <span class="held" style.width="{cycle.before.liters * 100 / largest}%"></span>
      <span class="fresh" style.width="{cycle.fresh_liters * 100 / largest}%"></span>
    </div>
  </div>
}
