// For when the floor doesn't go as the prompts say.
import icons { Icon }
import locale
import messages
import widgets/dialog
import ../rules/batch { Batch }
import ../rules/job { Grams, MoreGrams }
import ../rules/wash { Action, Wash, longest_change }
import ../state/batches
import ./editing { SaveOrCancel }

table Say                           | text: Literal? {
  rinse_first                       | `Rinse first`
  other_fill                        | `I filled a different amount`
  fresh_liters                      | `Liters of fresh water`
  fill_range(least: Int, most: Int) | `Enter {least, number} to {most, number} L, in whole liters.`
  other_amount                      | `I added a different amount`
  grams_added                       | `Grams added`
  added_more                        | `I added more`
  product                           | `Product`
  more_grams                        | `Further grams`
  change_minutes                    | `Change the minutes`
  extension_minutes                 | `Minutes for this extension`
  all_that_is_left(most: Int)       | `The recipe’s maximum leaves {most} min for it.`
  minutes_range(most: Int)          | `Enter 1 to {most} min, in whole minutes.`
  change                            | `Change`
  rinses_follow                     | `The residue and the rinses are worked out from what really went in.`
  record                            | `Record it`
  abandon                           | `Abandon batch`
  ask_to_abandon                    | `Abandon this batch?`
  abandon_detail                    | `It can’t be resumed. Its record is kept, and the machine is shown as free.`
  confirm_abandon                   | `Abandon`
}

Say is translated

pub view RinseFirst(batch: Batch) {
  if batch.wash.can_rinse_first() {
    <button class="large quiet" on.click={batches.take_step(batch, :chose_rinse)}>
      {say(:rinse_first)}
    </button>
  }
}

pub view OtherFill(batch: Batch, bath_name: Str) {
  var is_open = false

  (least, most) = batch.wash.fill_range() else return

  <DialogButton label={say(:other_fill)} heading={bath_name} is_open={edit @is_open}>
    <NumberForm
      batch={batch}
      label={say(:fresh_liters)}
      refusal={say(:fill_range(least, most))}
      step_for={fill_step}
    >
      <RecordFooter on.cancel={@is_open = false}/>
    </NumberForm>
  </DialogButton>
}

fn fill_step(wash: Wash, typed: Str) -> Action? {
  liters = try whole_number(typed)
  if wash.can_fill_with(liters) { :filled_with(liters) } else { none }
}

// The thousands may be marked as they are in the range, which in Turkish is as in 1.420.
fn whole_number(typed: Str) -> Int? {
  number = try typed.replace(",", "").replace(".", "").to_int()
  if typed.to_int() == number or typed == locale.number(number) { number } else { none }
}

pub view OtherAmount(batch: Batch, product: Str) {
  var is_open = false

  fn record(grams: Grams) { batches.take_step(batch, :dosed(grams)) }

  <DialogButton label={say(:other_amount)} heading={product} is_open={edit @is_open}>
    <form on.submit={record(form)}>
      <label>
        {say(:grams_added)} <input name="grams" inputmode="numeric" autocomplete="off" autofocus/>
      </label>
      <RecordFooter on.cancel={@is_open = false}/>
    </form>
  </DialogButton>
}

pub view AddedMore(batch: Batch) {
  var is_open = false
  live doses = batch.wash.doses_to_top_up()

  fn record(dose: Size, grams: MoreGrams) { batches.take_step(batch, :added_more(dose, grams)) }

  if @doses.is_empty() { return }
  <DialogButton label={say(:added_more)} heading={say(:added_more)} is_open={edit @is_open}>
    <form on.submit={record(form)}>
      <label>
        {say(:product)}
        <select name="dose" required>
          // A product that was chosen for him could put the grams under the wrong residue.
          if @doses.size > 1 { <option value=""></option> }
          for i, dose in @doses key i { <option value="{i}">{dose.product}</option> }
        </select>
      </label>
      <label>
        {say(:more_grams)} <input name="grams" inputmode="numeric" autocomplete="off"/>
      </label>
      <RecordFooter on.cancel={@is_open = false}/>
    </form>
  </DialogButton>
}

pub view ChangeMinutes(batch: Batch) {
  var is_open = false

  most = batch.wash.most_for_extension() else return

  <DialogButton label={say(:change_minutes)} heading={say(:change_minutes)} is_open={edit @is_open}>
    <NumberForm
      batch={batch}
      label={say(:extension_minutes)}
      refusal={say(:minutes_range(most))}
      step_for={minutes_step}
    >
      if most < longest_change { <p class="muted">{say(:all_that_is_left(most))}</p> }
      <SaveOrCancel label={say(:change)} on.cancel={@is_open = false}/>
    </NumberForm>
  </DialogButton>
}

fn minutes_step(wash: Wash, typed: Str) -> Action? {
  minutes = try typed.to_int()
  if wash.can_change_to(minutes) { :changed_minutes(minutes) } else { none }
}

pub view AbandonButton(batch: Batch) {
  action abandon(seen: Batch) {
    skip if running

    is_sure = await dialog.confirm(
      say(:ask_to_abandon),
      detail: say(:abandon_detail),
      accept: say(:confirm_abandon),
      is_destructive: true,
    )
    if is_sure { batches.take_step(seen, :abandoned) }
  }

  <button class="ghost" on.click={abandon(batch)}>
    <Icon name={icons.octagon_x}/>{say(:abandon)}
  </button>
}

// The children are drawn only while the dialog is open, so they start afresh each time.
view DialogButton(label: Str, heading: Str, edit is_open: Bool, children: view()) {
  <button class="large quiet" on.click={@is_open = true}>{label}</button>
  if @is_open {
    <dialog.Dialog aria-label={heading} on.close={@is_open = false}>
      <h2>{heading}</h2>
      children()
    </dialog.Dialog>
  }
}

// Takes the step that `step_for` makes of what's typed, or shows `refusal` if it makes none.
view NumberForm(
  batch: Batch,
  label: Str,
  refusal: Str,
  step_for: fn(Wash, Str) -> Action?,
  children: view(),
) {
  // This is text, so that even what isn't a number is refused with the range.
  var typed = ""
  var is_refused = false

  fn submit() {
    if step_for(batch.wash, @typed.trim()) is some(step) {
      batches.take_step(batch, step)
    } else {
      @is_refused = true
    }
  }

  <form on.submit={submit()}>
    <label>
      {label}
      <input inputmode="numeric" autocomplete="off" autofocus value={edit @typed}/>
    </label>
    if @is_refused { <p class="alert danger" role="alert">{refusal}</p> }
    children()
  </form>
}

view RecordFooter(on.cancel) {
  <p class="muted">{say(:rinses_follow)}</p>
  <SaveOrCancel label={say(:record)} on.cancel={on.cancel()}/>
}
