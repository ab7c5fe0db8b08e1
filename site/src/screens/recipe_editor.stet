// Edits a copy of a recipe, so that nobody can load one that's half changed.
import messages
import router
import ../parts/bath_list { BathList, BathRow }
import ../parts/editing { SaveOrCancel }
import ../rules/recipe { Allowance, Celsius, Minutes, Name, Ratio, Recipe, Rinse }
import ../state/laundry
import ../state/samples
import ./layout { Layout, Missing }

table Say               | text: Literal? {
  name                  | `Recipe name`
  copy_of(name: Text)   | `{name} (copy)`
  extensions            | `If the shade is too dark`
  extension_minutes     | `One extension (min)`
  max_extension_minutes | `Most in a batch (min)`
  stands                | `In a bath that has doses`
  longest_stand_minutes | `Longest stand (min)`
  added_rinses          | `Each added rinse`
  ratio                 | `Rinse water (L per kg)`
  celsius               | `Rinse heat (°C)`
  minutes               | `Rinse time (min)`
  ask_to_leave          | `Leave without saving this recipe?`
}

Say is translated

view EditRecipe(id: Int) at "/recipes/{id}" in Layout {
  // This doesn't follow other tabs, so that a save can tell whether it would undo their work.
  var opened = laundry.recipes.get(id)

  if @opened is some(original) {
    <Editor id={id} original={original}/>
  } else {
    <Missing/>
  }
}

view NewRecipe(like: Int = 0) at "/recipes/new" in Layout {
  original = match laundry.recipes.get(like) {
    some(model) => Recipe { ..model, name: say(:copy_of(model.name)) }
    none => samples.new_recipe()
  }

  <Editor key={like} id={none} original={original}/>
}

data Settings {
  name: Name,
  extension_minutes: Minutes,
  max_extension_minutes: Allowance,
  longest_stand_minutes: Minutes,
  ratio: Ratio,
  celsius: Celsius,
  minutes: Minutes,
}

view Editor(id: Int?, original: Recipe) {
  var rows = List.filled_by(original.baths.size, i => BathRow { id: i, bath: original.baths[i] })
  var has_typed = false
  var is_leaving = false

  live baths = @rows.map(row => row.bath)

  task guard_changes {
    run while not @is_leaving and (@has_typed or @baths != original.baths)

    await router.ask_before_leaving(say(:ask_to_leave))
  }

  action save(settings: Settings) {
    skip if running

    edited = Recipe {
      name: settings.name,
      baths: @baths,
      rinse: Rinse { ratio: settings.ratio, celsius: settings.celsius, minutes: settings.minutes },
      extension_minutes: settings.extension_minutes,
      max_extension_minutes: settings.max_extension_minutes,
      longest_stand_minutes: settings.longest_stand_minutes,
    }

    if not laundry.save_recipe(id, edited, original) {
      if not await editing.confirm_overwrite() { return }
      _ = laundry.save_recipe(id, edited, none)
    }

    leave()
  }

  fn leave() {
    @is_leaving = true
    router.replace("/recipes")
  }

  <title>{original.name}</title>
  <h1>{original.name}</h1>
  <div class="columns">
    <div class="card stack wide"><BathList rows={edit @rows}/></div>
    <form class="card stack" on.input={@has_typed = true} on.submit={save(form)}>
      <label>{say(:name)} <input name="name" value={original.name}/></label>
      <h2>{say(:extensions)}</h2>
      <label>
        {say(:extension_minutes)}
        <input name="extension_minutes" inputmode="numeric" value={original.extension_minutes}/>
      </label>
      <label>
        {say(:max_extension_minutes)}
        <input
          name="max_extension_minutes"
          inputmode="numeric"
          value={original.max_extension_minutes}
        />
      </label>
      <h2>{say(:stands)}</h2>
      <label>
        {say(:longest_stand_minutes)}
        <input
          name="longest_stand_minutes"
          inputmode="numeric"
          value={original.longest_stand_minutes}
        />
      </label>
      <h2>{say(:added_rinses)}</h2>
      <label>
        {say(:ratio)} <input name="ratio" inputmode="decimal" value={original.rinse.ratio}/>
      </label>
      <label>
        {say(:celsius)} <input name="celsius" inputmode="numeric" value={original.rinse.celsius}/>
      </label>
      <label>
        {say(:minutes)} <input name="minutes" inputmode="numeric" value={original.rinse.minutes}/>
      </label>
      <SaveOrCancel on.cancel={leave()}/>
    </form>
  </div>
}
