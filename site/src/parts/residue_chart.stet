// A row of bars for each substance, with a bar for each drain and a line for each limit.
import browser
import icons { Icon }
import locale
import messages
import ../rules/trail { Point, trails }
import ../rules/wash { Wash }
import ./words

table Say            | text: Literal? {
  title              | `Residue in the wet jeans`
  explanation        | `In mg for each kg of cloth after each drain, on a log scale. A line is the next bath’s limit, and a bar above it brings a rinse.`
  forecast           | `Pale bars are still to come.`
  nothing            | `There’s no residue to show.`
  earlier_baths      | `Earlier baths`
  later_baths        | `More baths`
  after_bath         | `After bath`
  limit(amount: Int) | `limit {amount, number}`
}

Say is translated

// This many fit across a sheet of paper, if `top` is the largest figure. A longer wash goes on
// underneath.
fn bars_across(top: Int) -> Int {
  if top < 100_000 { 16 } else { 8 }
}

// The bars that come after the first `drained` are pale, and the first pale one is the current
// bath's.
pub view ResidueChart(plan: Wash, drained: Int) {
  live rows = trails(plan)
  live top =
    @rows.flat_map(row => row.points.map(it => max(it.mg_per_kg, it.limit else 0))).max() else 1

  <div class="card stack chart">
    <h2>{say(:title)}</h2>
    if @rows.first() is some(first) {
      <p class="muted">
        {say(:explanation)}
        if drained < first.points.size { " {say(:forecast)}" }
      </p>
      for start in 0..first.points.size by bars_across(@top) {
        end = min(start + bars_across(@top), first.points.size)
        current: Int? = if start <= drained < end { drained - start } else { none }
        <Scroller columns={end - start} current={current}>
          for row in @rows {
            <h3>{words.substance(row.substance)}</h3>
            <ol data-substance={row.substance}>
              for i in start..end {
                <Bar point={row.points[i]} top={@top} is_ahead={i >= drained}/>
              }
            </ol>
          }
          <small>{say(:after_bath)}</small>
          <ol class="axis" aria-hidden="true">
            for i in start..end { <li>{i + 1}</li> }
          </ol>
        </Scroller>
      }
    } else {
      <p class="muted">{say(:nothing)}</p>
    }
  </div>
}

// Scrolls to the `current` column, and says on which side there are more bars to scroll to.
view Scroller(columns: Int, current: Int?, children: view()) {
  var mounted: HTMLElement? = none
  var has_earlier = false
  var has_later = false

  fn watch(rows: HTMLElement) {
    @mounted = rows
    rows.on_scroll(_ => measure(rows))
    observer = ResizeObserver(_ => show_current(rows))
    observer.observe(rows)

    // Each row is as wide as all of the bars, which change with the plan.
    if rows.query_selector(".axis") is some(axis) { observer.observe(axis) }
  }

  task follow_the_wash {
    restart on current

    await next_draw()
    if @mounted is some(rows) { show_current(rows) }
  }

  // This centers the column in the room that the names leave. The browser's `scroll_into_view`
  // would move the page too.
  fn show_current(rows: HTMLElement) {
    if current is some(column)
        and rows.query_selector(".axis li:nth-child({column + 1})") is some(number)
        and rows.query_selector("small") is some(names) {
      bath = number.get_bounding_client_rect()
      (left, right) =
        (names.get_bounding_client_rect().right, rows.get_bounding_client_rect().right)
      rows.scroll_by(left: (bath.left + bath.right - left - right) / 2.0)
    }

    measure(rows)
  }

  fn measure(rows: HTMLElement) {
    @has_earlier = rows.scroll_left > 1.0
    @has_later = rows.scroll_left < F64(rows.scroll_width - rows.client_width) - 1.0
  }

  <div>
    if @has_earlier or @has_later {
      <p class="more">
        if @has_earlier {
          <span><Icon name={icons.arrow_left}/>{say(:earlier_baths)}</span>
        }
        if @has_later {
          <span class="later">{say(:later_baths)}<Icon name={icons.arrow_right}/></span>
        }
      </p>
    }
    <div
      class="rows"
      class.has-earlier={@has_earlier}
      class.has-later={@has_later}
      style.--columns={columns}
      on.mount={watch(element)}
    >
      children()
    </div>
  </div>
}

view Bar(point: Point, top: Int, is_ahead: Bool) {
  // A 0 under a limit would say that the limit had been met.
  amount = if point.is_tracked or point.limit is none {
    locale.number(point.mg_per_kg)
  } else {
    "–"
  }

  <li class="point" class.over={point.is_over()} class.ahead={is_ahead}>
    <span class="amount">{amount}</span>
    <div class="plot">
      <div class="bar" style.height="{percent(point.mg_per_kg, top)}%"></div>
      if point.limit is some(limit) {
        <div
          class="limit"
          style.bottom="{percent(limit, top)}%"
          role="img"
          aria-label={say(:limit(limit))}
        >
          "≤{locale.number(limit)}"
        </div>
      }
    </div>
  </li>
}

// Each rinse divides a residue, so only a log scale shows both its start and its end.
fn percent(amount: Int, top: Int) -> Int {
  (100.0 * F64(amount + 1).ln() / F64(top + 1).ln()).round().to_int_clamped(0, 100)
}
