// The laundry's recipes.
import icons { Icon }
import messages
import widgets/dialog
import ../rules/recipe { Recipe }
import ../state/laundry
import ./layout { Layout }

table Say                   | text: Literal? {
  title                     | `Recipes`
  explanation               | `The recipes that come with this page are only examples. Enter your own before a real wash.`
  add                       | `Add a recipe`
  change(name: Text)        | `Edit {name}`
  duplicate(name: Text)     | `Copy {name}`
  remove(name: Text)        | `Remove {name}`
  ask_to_remove(name: Text) | `Remove {name}?`
  records_stay              | `Batches that used it keep their own copy.`
  confirm_removal           | `Remove`
}

Say is translated

view Recipes() at "/recipes" in Layout {
  <title>{say(:title)}</title>
  <header>
    <hgroup><h1>{say(:title)}</h1><p>{say(:explanation)}</p></hgroup>
    <a class="button primary" href="/recipes/new"><Icon name={icons.plus}/>{say(:add)}</a>
  </header>
  if not laundry.recipes.is_empty() {
    <div class="card">
      <ul class="list">
        for id, saved in laundry.recipes key id { <RecipeRow id={id} saved={saved}/> }
      </ul>
    </div>
  }
}

view RecipeRow(id: Int, saved: Recipe) {
  action remove() {
    skip if running

    is_sure = await dialog.confirm(
      say(:ask_to_remove(saved.name)),
      detail: say(:records_stay),
      accept: say(:confirm_removal),
      is_destructive: true,
    )
    if is_sure { laundry.remove_recipe(id) }
  }

  <li>
    <div><b>{saved.name}</b><small>{saved.baths.map(bath => bath.name).join(" → ")}</small></div>
    <a class="button icon" aria-label={say(:change(saved.name))} href="/recipes/{id}">
      <Icon name={icons.pencil}/>
    </a>
    <a class="button icon" aria-label={say(:duplicate(saved.name))} href="/recipes/new?like={id}">
      <Icon name={icons.files}/>
    </a>
    <button class="icon" aria-label={say(:remove(saved.name))} on.click={remove()}>
      <Icon name={icons.trash_2}/>
    </button>
  </li>
}
