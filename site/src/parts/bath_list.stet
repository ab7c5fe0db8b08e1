// A recipe's baths, to put in order, change, add and remove.
import icons { Icon }
import messages
import extra/sortable { Sortable }
import ../rules/recipe { Bath }
import ../state/samples
import ./bath_form { BathForm }
import ./limit_warnings { LimitWarnings }
import ./units
import ./words

table Say            | text: Literal? {
  title              | `Baths`
  add                | `Add a bath`
  change(name: Text) | `Edit {name}`
  remove(name: Text) | `Remove {name}`
  no_baths           | `A recipe needs at least one bath before it can be run.`
}

Say is translated

// The id lets a row keep the focus while it's moved.
pub data BathRow { id: Int, bath: Bath }

pub view BathList(edit rows: List<BathRow>) {
  var editing: BathRow? = none

  fn add() {
    @editing = BathRow { id: (@rows.map(row => row.id).max() else 0) + 1, bath: samples.rinse() }
  }

  fn keep(kept: BathRow) {
    if @rows.find_where(row => row.id == kept.id) is some(at) {
      @rows[at] = kept
    } else {
      @rows.push(kept)
    }

    @editing = none
  }

  <h2>{say(:title)}</h2>
  if @rows.is_empty() { <p class="muted">{say(:no_baths)}</p> }
  <Sortable
    items={@rows}
    id={row => row.id}
    name={row => row.bath.name}
    label={say(:title)}
    on.move={value.apply(edit @rows, row => row.id)}
  >
    view row(row) {
      <Summary
        bath={row.bath}
        on.open={@editing = row}
        on.remove={@rows.retain(it => it.id != row.id)}
      />
    }
  </Sortable>
  <LimitWarnings baths={@rows.map(row => row.bath)}/>
  <div><button on.click={add()}><Icon name={icons.plus}/>{say(:add)}</button></div>
  if @editing is some(row) {
    <BathForm
      bath={row.bath}
      on.keep={keep(BathRow { id: row.id, bath: value })}
      on.close={@editing = none}
    />
  }
}

view Summary(bath: Bath, on.open, on.remove) {
  <div class="summary">
    <div class="description">
      <div><b>{bath.name}</b> " " <small class="muted">{words.settings(bath)}</small></div>
      <small>{bath.doses.map(dose => "{dose.product} {units.rate(dose)}").join(" · ")}</small>
      <div class="row">
        for i, limit in bath.limits key i {
          <span class="badge warning">
            "{words.substance(limit.substance)} ≤ {units.mg_per_kg(limit.mg_per_kg)}"
          </span>
        }
      </div>
    </div>
    <button class="icon" aria-label={say(:change(bath.name))} on.click={on.open()}>
      <Icon name={icons.pencil}/>
    </button>
    <button class="icon" aria-label={say(:remove(bath.name))} on.click={on.remove()}>
      <Icon name={icons.trash_2}/>
    </button>
  </div>
}
