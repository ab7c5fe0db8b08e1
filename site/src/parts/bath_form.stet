// The dialog that edits one of a recipe's baths.
import icons { Icon }
import messages
import ../rules/bath_draft { BathDraft, DoseDraft }
import ../rules/recipe { Bath, Substance }
import ./editing { EditDialog, SaveOrCancel }
import ./words

table Say                  | text: Literal? {
  title                    | `Bath`
  name                     | `Bath name`
  ratio                    | `Water (L per kg)`
  celsius                  | `Temperature (°C)`
  minutes                  | `Time (min)`
  shade_check              | `Check the shade before draining`
  spin                     | `Spin after draining`
  doses                    | `Doses, in the order they’re added`
  product(number: Int)     | `Product {number}`
  rate                     | `Amount`
  basis                    | `Unit`
  leaves                   | `Leaves`
  untracked                | `Not tracked`
  remove_dose(number: Int) | `Remove product {number}`
  add_dose                 | `Add a dose`
  limits                   | `Most residue allowed at the start (mg/kg), or blank for no limit`
  incomplete               | `The bath and each of its products need a name.`
  leaves_is_blank          | `Choose what each product leaves, even if that’s “Not tracked”.`
  keep                     | `Keep this bath`
  ranges                   | `Water can be 3 to 30 L per kg, heat 5 to 95 °C, time 1 to 240 min, an amount 0.01 to 1,000 g, and a limit 1 to 100,000 mg/kg.`
}

Say is translated

pub view BathForm(bath: Bath, on.keep: Bath, on.close) {
  var draft = BathDraft.of(bath)
  var problem: Say? = none

  fn submit() {
    if @draft.bath() is some(entered) { return on.keep(entered) }
    @problem = if @draft.doses.any(dose => dose.leaves is none) {
      :leaves_is_blank
    } else {
      :incomplete
    }
  }

  <EditDialog class="roomy" aria-label={say(:title)} on.close={on.close()}>
    <h2>{say(:title)}</h2>
    <form on.submit={submit()}>
      <Settings draft={edit @draft}/>
      <fieldset class="stack">
        <legend>{say(:doses)}</legend>
        // The page drops a double tap's second half only if it lands on another element. So rows go
        // by their ids, or the next product would take over the button that was tapped.
        for i, dose in @draft.doses key dose.id {
          <DoseFields
            number={i + 1}
            dose={edit @draft.doses[i]}
            on.remove={_ = @draft.doses.remove(i)}
          />
        }
        <div>
          <button type="button" on.click={@draft.add_dose()}>
            <Icon name={icons.plus}/>{say(:add_dose)}
          </button>
        </div>
      </fieldset>
      <fieldset class="fields limits">
        <legend>{say(:limits)}</legend>
        for substance in Substance.all {
          <label>
            {words.substance(substance)}
            <input inputmode="numeric" value={edit @draft.limits[Int(substance)]}/>
          </label>
        }
      </fieldset>
      <small class="muted">{say(:ranges)}</small>
      if @problem is some(problem) {
        <p class="alert danger" role="alert">{say(problem)}</p>
      }
      <SaveOrCancel label={say(:keep)} on.cancel={on.close()}/>
    </form>
  </EditDialog>
}

view Settings(edit draft: BathDraft) {
  <div class="fields">
    <label>{say(:name)} <input required value={edit @draft.name}/></label>
    <label>{say(:ratio)} <input required inputmode="decimal" value={edit @draft.ratio}/></label>
    <label>{say(:celsius)} <input required inputmode="numeric" value={edit @draft.celsius}/></label>
    <label>{say(:minutes)} <input required inputmode="numeric" value={edit @draft.minutes}/></label>
  </div>
  <div class="row">
    <label>
      <input type="checkbox" checked={edit @draft.has_shade_check}/> {say(:shade_check)}
    </label>
    <label><input type="checkbox" checked={edit @draft.ends_with_spin}/> {say(:spin)}</label>
  </div>
}

view DoseFields(number: Int, edit dose: DoseDraft, on.remove) {
  <div class="dose" role="group">
    <label class="product">
      {say(:product(number))} <input required value={edit @dose.product}/>
    </label>
    <label>{say(:rate)} <input required inputmode="decimal" value={edit @dose.rate}/></label>
    <label>
      {say(:basis)}
      <select value={edit @dose.basis}>
        <option value="per_liter">"g/L"</option>
        <option value="per_kg">"g/kg"</option>
      </select>
    </label>
    <label class="leaves">
      {say(:leaves)}
      <select value={option_for(@dose.leaves)} on.change={@dose.leaves = leaves_of(value)}>
        <option value=""></option>
        <option value="untracked">{say(:untracked)}</option>
        for substance in Substance.all {
          <option value={substance.name}>{words.substance(substance)}</option>
        }
      </select>
    </label>
    <button
      type="button"
      class="icon ghost"
      aria-label={say(:remove_dose(number))}
      on.click={on.remove()}
    >
      <Icon name={icons.x}/>
    </button>
  </div>
}

fn option_for(leaves: Substance??) -> Text {
  chosen = leaves else return ""
  chosen?.name else "untracked"
}

fn leaves_of(option: Str) -> Substance?? {
  if option.is_empty() { none } else { some(Substance.from_name(option)) }
}
