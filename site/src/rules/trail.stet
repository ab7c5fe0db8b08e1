// How each substance rises and falls from bath to bath, for the chart.
import ./recipe { Substance, is_tracked }
import ./wash { Wash }

// What the cloth has after one drain, and the limit of the recipe's next bath.
pub data Point { mg_per_kg: Int, limit: Int?, is_tracked: Bool = true }

pub fn Point.is_over(self) -> Bool { @limit is some(limit) and @mg_per_kg > limit }

expect not Point { mg_per_kg: 40, limit: 40 }.is_over()
expect Point { mg_per_kg: 41, limit: 40 }.is_over()

pub data Trail { key substance: Substance, points: List<Point> }

// Substances that the wash never has are left out.
pub fn trails(wash: Wash) -> List<Trail> {
  all = Substance.all.map(substance => Trail { substance, points: points_of(wash, substance) })
  all.filter(trail => trail.points.any(point => point.mg_per_kg > 0))
}

fn points_of(wash: Wash, substance: Substance) -> List<Point> {
  var points = List<Point>(), next_bath = 0
  for cycle in wash.cycles {
    if not cycle.is_drained() { break }
    if cycle.origin is :recipe { next_bath += 1 }
    points.push(Point {
      mg_per_kg: cycle.after.residue.mg_per_kg(substance, wash.job.kg),
      limit: wash.job.recipe.baths.get(next_bath)?.limit_on(substance),
      is_tracked: is_tracked(substance, wash.job.recipe.baths[..next_bath]),
    })
  }

  points
}
