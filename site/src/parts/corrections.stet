// For when the floor doesn't go as the prompts say.
import icons { Icon }
import locale
import messages
import widgets/dialog
import ../rules/batch { Batch }
import ../rules/job { Grams, MoreGrams }
import ../rules/wash { longest_change }
import ../state/batches

table Say                           | text: Literal? {
  rinse_first                       | `Rinse first`
  other_fill                        | `I filled a different amount`
  fresh_liters                      | `Liters of fresh water`
  fill_range(least: Int, most: Int) | `Enter {least, number} to {most, number} L, in whole liters.`
  other_amount                      | `I added a different amount`
  grams_added                       | `Grams added`
  added_more                        | `I added more`
  product                           | `Product`
  more_grams                        | `Further grams`
  change_minutes                    | `Change the minutes`
  extension_minutes                 | `Minutes for this extension`
  all_that_is_left(most: Int)       | `The recipe’s maximum leaves {most} min for it.`
  minutes_range(most: Int)          | `Enter 1 to {most} min, in whole minutes.`
  change                            | `Change`
  rinses_follow                     | `The residue and the rinses are worked out from what really went in.`
  record                            | `Record it`
  cancel                            | `Cancel`
  abandon                           | `Abandon batch`
  ask_to_abandon                    | `Abandon this batch?`
  abandon_detail                    | `It can’t be resumed. Its record is kept, and the machine is shown as free.`
  confirm_abandon                   | `Abandon`
}

Say is translated

pub view RinseFirst(batch: Batch) {
  if batch.wash.can_rinse_first() {
    <button class="large quiet" on.click={batches.take_step(batch, :chose_rinse)}>
      {say(:rinse_first)}
    </button>
  }
}

pub view OtherFill(batch: Batch, bath_name: Str) {
  var is_open = false

  if batch.wash.fill_range() is some((least, most)) {
    <button class="large quiet" on.click={@is_open = true}>{say(:other_fill)}</button>
    if @is_open {
      <dialog.Dialog aria-label={bath_name} on.close={@is_open = false}>
        <h2>{bath_name}</h2>
        <FillForm batch={batch} least={least} most={most} on.cancel={@is_open = false}/>
      </dialog.Dialog>
    }
  }
}

view FillForm(batch: Batch, least: Int, most: Int, on.cancel) {
  // This is text, so that even what isn't a number is refused with the range.
  var typed = ""
  var is_refused = false

  fn record() {
    if whole_number(@typed.trim()) is some(liters) and batch.wash.can_fill_with(liters) {
      batches.take_step(batch, :filled_with(liters))
    } else {
      @is_refused = true
    }
  }

  <form on.submit={record()}>
    <label>
      {say(:fresh_liters)}
      <input inputmode="numeric" autocomplete="off" autofocus value={edit @typed}/>
    </label>
    if @is_refused {
      <p class="alert danger" role="alert">{say(:fill_range(least, most))}</p>
    }
    <RecordOrCancel on.cancel={on.cancel()}/>
  </form>
}

// The thousands may be marked as they are in the range, which in Turkish is as in 1.420.
fn whole_number(typed: Str) -> Int? {
  number = try typed.replace(",", "").replace(".", "").to_int()
  if typed.to_int() == number or typed == locale.number(number) { number } else { none }
}

pub view OtherAmount(batch: Batch, product: Str) {
  var is_open = false

  fn record(grams: Grams) { batches.take_step(batch, :dosed(grams)) }

  <button class="large quiet" on.click={@is_open = true}>{say(:other_amount)}</button>
  if @is_open {
    <dialog.Dialog aria-label={product} on.close={@is_open = false}>
      <h2>{product}</h2>
      <form on.submit={record(form)}>
        <label>
          {say(:grams_added)} <input name="grams" inputmode="numeric" autocomplete="off" autofocus/>
        </label>
        <RecordOrCancel on.cancel={@is_open = false}/>
      </form>
    </dialog.Dialog>
  }
}

pub view AddedMore(batch: Batch) {
  var is_open = false
  live doses = batch.wash.doses_to_top_up()

  fn record(dose: Size, grams: MoreGrams) { batches.take_step(batch, :added_more(dose, grams)) }

  if @doses.is_empty() { return }
  <button class="large quiet" on.click={@is_open = true}>{say(:added_more)}</button>
  if @is_open {
    <dialog.Dialog aria-label={say(:added_more)} on.close={@is_open = false}>
      <h2>{say(:added_more)}</h2>
      <form on.submit={record(form)}>
        <label>
          {say(:product)}
          <select name="dose" required>
            // A product that was chosen for him could put the grams under the wrong residue.
            if @doses.size > 1 { <option value=""></option> }
            for i, dose in @doses key i { <option value="{i}">{dose.product}</option> }
          </select>
        </label>
        <label>
          {say(:more_grams)} <input name="grams" inputmode="numeric" autocomplete="off"/>
        </label>
        <RecordOrCancel on.cancel={@is_open = false}/>
      </form>
    </dialog.Dialog>
  }
}

view RecordOrCancel(on.cancel) {
  <p class="muted">{say(:rinses_follow)}</p>
  <footer>
    <button type="button" on.click={on.cancel()}>{say(:cancel)}</button>
    <button class="primary">{say(:record)}</button>
  </footer>
}

pub view ChangeMinutes(batch: Batch) {
  var is_open = false

  most = batch.wash.most_for_extension() else return

  <button class="large quiet" on.click={@is_open = true}>{say(:change_minutes)}</button>
  if @is_open {
    <dialog.Dialog aria-label={say(:change_minutes)} on.close={@is_open = false}>
      <h2>{say(:change_minutes)}</h2>
      <MinutesForm batch={batch} most={most} on.cancel={@is_open = false}/>
    </dialog.Dialog>
  }
}

view MinutesForm(batch: Batch, most: Int, on.cancel) {
  var typed = ""
  var is_refused = false

  fn change() {
    if @typed.trim().to_int() is some(minutes) and batch.wash.can_change_to(minutes) {
      batches.take_step(batch, :changed_minutes(minutes))
    } else {
      @is_refused = true
    }
  }

  <form on.submit={change()}>
    <label>
      {say(:extension_minutes)}
      <input inputmode="numeric" autocomplete="off" autofocus value={edit @typed}/>
    </label>
    if @is_refused {
      <p class="alert danger" role="alert">{say(:minutes_range(most))}</p>
    }
    if most < longest_change { <p class="muted">{say(:all_that_is_left(most))}</p> }
    <footer>
      <button type="button" on.click={on.cancel()}>{say(:cancel)}</button>
      <button class="primary">{say(:change)}</button>
    </footer>
  </form>
}

pub view AbandonButton(batch: Batch) {
  action abandon(seen: Batch) {
    skip if running

    is_sure = await dialog.confirm(
      say(:ask_to_abandon),
      detail: say(:abandon_detail),
      accept: say(:confirm_abandon),
      is_destructive: true,
    )
    if is_sure { batches.take_step(seen, :abandoned) }
  }

  <button class="ghost" on.click={abandon(batch)}>
    <Icon name={icons.octagon_x}/>{say(:abandon)}
  </button>
}
