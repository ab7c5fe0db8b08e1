// The part of a batch record that has a row for each bath.
import fields
import locale
import messages
import extra/data_table
import ../rules/batch { Batch }
import ./units
import ./words

table Say                                      | text: Literal? {
  bath                                         | `Bath`
  water                                        | `Held + fresh`
  residue                                      | `Residue at start`
  not_tracked                                  | `not tracked`
  doses                                        | `Added`
  more_at(time: Text)                          | `more, at {time}`
  runs                                         | `Runs`
  run(start: Text, length: Text, minutes: Int) | `{length} of {minutes} min, from {start}`
  unfinished_run(start: Text)                  | `from {start}, with no stop recorded`
  shade(verdict: Text)                         | `Shade: {verdict}`
}

Say is translated

data Row { position: Size }
Row is fields.Fields

fn column(heading: Say, field: Str) -> data_table.Column {
  data_table.column(field, say(heading), cell_class: "wrap", has_data: false)
}

pub view BathTable(batch: Batch) {
  live rows = List.filled_by(batch.wash.cycles.size, position => Row { position })
  live columns = [
    column(:bath, "bath"), column(:water, "water"), column(:residue, "residue"),
    column(:doses, "doses"), column(:runs, "runs"),
  ]
  live table = data_table.table(@rows, row => "{row.position}", @columns, is_paged: false)

  <div class="card">
    <data_table.Table table={@table} label={say(:bath)}>
      view cell(row, field) {
        <Cell batch={batch} position={row.position} field={field}/>
      }
    </data_table.Table>
  </div>
}

view Cell(batch: Batch, position: Size, field: Str) {
  cycle = batch.wash.cycles.get(position) else return

  <div class="lines" data-column={field}>
    match field {
      "bath" => {
        <b>"{position + 1}. {words.bath_name(cycle)}"</b>
        <small>{words.settings(cycle.bath)}</small>
      }
      "water" => "{units.liters(cycle.before.liters)} + {units.liters(cycle.fresh_liters)}"
      "residue" => for i, limit in cycle.bath.limits key i {
        residue = batch.wash.residue_before(position, limit.substance)
        amount = residue.map(it => locale.number(it)) else say(:not_tracked)
        <div>
          "{words.substance(limit.substance)} {amount} ≤ {units.mg_per_kg(limit.mg_per_kg)}"
        </div>
      }
      "doses" => {
        for i, grams in cycle.grams key i {
          <div>"{cycle.bath.doses[i].product} " <b>{units.grams(grams)}</b></div>
        }
        for i, top_up in cycle.top_ups key i {
          <div>
            "{cycle.product_of(top_up)} " <b>{units.grams(top_up.grams)}</b>
            " {say(:more_at(locale.moment_time(top_up.at)))}"
          </div>
        }
      }
      else => {
        <Runs batch={batch} position={position}/>
        if cycle.is_too_short { <div><b>{words.too_short()}</b></div> }
      }
    }
  </div>
}

view Runs(batch: Batch, position: Size) {
  // In a bath that has shade checks, one follows each run.
  checks = batch.wash.checks.filter(check => check.cycle == position)

  for i, run in batch.wash.runs.filter(it => it.cycle == position) key i {
    start = locale.moment_time(run.started)
    if run.stopped is some(end) {
      <div>
        {say(:run(start, units.stopwatch(batch.wash.timer_seconds(run, end)), run.minutes))}
      </div>
    } else {
      <div>{say(:unfinished_run(start))}</div>
    }
    if checks.get(i) is some(check) { <div><b>{say(:shade(words.shade(check.shade)))}</b></div> }
  }
}
