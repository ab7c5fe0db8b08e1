// The list of every batch, newest first.
import fields
import messages
import extra/data_table { DataTable }
import ../parts/outcome { OutcomeBadge, outcome_name }
import ../parts/words
import ../rules/batch { Batch }
import ../rules/recipe { Tenths }
import ../rules/review { Outcome }
import ../state/batches
import ./layout { Layout }

table Say                | text: Literal? {
  title                  | `Batch records`
  no_records             | `There are no batches yet. Load a machine, and its record will be here.`
  batch                  | `Batch`
  loaded                 | `Loaded`
  lot                    | `Lot or order`
  recipe                 | `Recipe`
  machine                | `Machine`
  outcome                | `Outcome`
  unreadable(count: Int) | `{count, plural, one {# saved batch can’t be read, and isn’t} other {# saved batches can’t be read, and aren’t}} listed.`
}

Say is translated

data Row {
  number: Int,
  name: Text,
  loaded: Moment,
  lot: Text,
  recipe: Text,
  machine: Text,
  kg: Tenths,
  outcome: Outcome,
}

Row is fields.Fields

fn row_of(batch: Batch) -> Row {
  (ticket, job) = (batch.ticket, batch.wash.job)
  Row {
    number: ticket.number,
    name: words.batch_name(batch),
    loaded: ticket.loaded,
    lot: ticket.lot,
    recipe: job.recipe.name,
    machine: job.machine.name,
    kg: job.kg,
    outcome: review.outcome(batch),
  }
}

fn columns() -> List<data_table.Column> {
  outcomes =
    Outcome.all.map(it => data_table.FilterOption { value: it.name, label: outcome_name(it) })
  [
    data_table.column("name", say(:batch)),
    data_table.column("loaded", say(:loaded)),
    data_table.column("lot", say(:lot)),
    data_table.column("recipe", say(:recipe), filter: true),
    data_table.column("machine", say(:machine), filter: true),
    data_table.column("kg", "kg"),
    data_table.column("outcome", say(:outcome), options: outcomes),
  ]
}

view Records() at "/records" in Layout {
  live rows = if batches.may_be_missing and batches.all.is_empty() {
    none
  } else {
    some(batches.all.map(row_of))
  }

  live table = data_table.table(@rows, row => "{row.number}", columns(), default_sort: "-loaded")

  <title>{say(:title)}</title>
  <h1>{say(:title)}</h1>
  if batches.unreadable_count > 0 {
    <p class="alert warning">{say(:unreadable(batches.unreadable_count))}</p>
  }
  <div class="card">
    <DataTable table={@table} label={say(:title)} empty={say(:no_records)}>
      view cell(row, field) {
        match field {
          "name" => <a class="row-link" href="/records/{row.number}">{row.name}</a>
          "outcome" => <OutcomeBadge outcome={row.outcome}/>
          else => "{@table.cell_text(row, field)}"
        }
      }
    </DataTable>
  </div>
}
