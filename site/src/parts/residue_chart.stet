// A row of bars for each substance, with a bar for each drain and a line for each limit.
import locale
import messages
import ../rules/trail { Point, trails }
import ../rules/wash { Wash }
import ./words

table Say            | text: Literal? {
  title              | `Residue in the wet jeans`
  explanation        | `In mg for each kg of cloth after each drain, on a log scale. A line is the next bath’s limit, and a bar above it brings a rinse.`
  forecast           | `Pale bars are still to come.`
  nothing            | `There’s no residue to show.`
  after_bath         | `After bath`
  limit(amount: Int) | `limit {amount, number}`
}

Say is translated

// This many fit across a sheet of paper. A longer wash goes on underneath.
const bars_across = 16

// The bars that come after the first `drained` are pale.
pub view ResidueChart(plan: Wash, drained: Int) {
  live rows = trails(plan)
  live top =
    @rows.flat_map(row => row.points.map(it => max(it.mg_per_kg, it.limit else 0))).max() else 1

  <div class="card stack chart">
    <h2>{say(:title)}</h2>
    if @rows.first() is some(first) {
      <p class="muted">
        {say(:explanation)}
        if drained < first.points.size { " {say(:forecast)}" }
      </p>
      for start in 0..first.points.size by bars_across {
        end = min(start + bars_across, first.points.size)
        <div class="rows">
          for row in @rows {
            <h3>{words.substance(row.substance)}</h3>
            <ol data-substance={row.substance}>
              for i in start..end {
                <Bar point={row.points[i]} top={@top} is_ahead={i >= drained}/>
              }
            </ol>
          }
          <small>{say(:after_bath)}</small>
          <ol class="axis" aria-hidden="true">
            for i in start..end { <li>{i + 1}</li> }
          </ol>
        </div>
      }
    } else {
      <p class="muted">{say(:nothing)}</p>
    }
  </div>
}

view Bar(point: Point, top: Int, is_ahead: Bool) {
  // A 0 under a limit would say that the limit had been met.
  amount = if point.is_tracked or point.limit is none {
    locale.number(point.mg_per_kg)
  } else {
    "–"
  }

  <li class="point" class.over={point.is_over()} class.ahead={is_ahead}>
    <span class="amount">{amount}</span>
    <div class="plot">
      <div class="bar" style.height="{percent(point.mg_per_kg, top)}%"></div>
      if point.limit is some(limit) {
        <div
          class="limit"
          style.bottom="{percent(limit, top)}%"
          role="img"
          aria-label={say(:limit(limit))}
        >
          "≤{locale.number(limit)}"
        </div>
      }
    </div>
  </li>
}

// Each rinse divides a residue, so only a log scale shows both its start and its end.
fn percent(amount: Int, top: Int) -> Int {
  (100.0 * F64(amount + 1).ln() / F64(top + 1).ln()).round().to_int_clamped(0, 100)
}
