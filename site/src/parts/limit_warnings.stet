// Warns of each limit that looks as if it protects a bath, and doesn't.
import messages
import ../rules/recipe { Bath, untracked_limits }
import ./words

table Say                                      | text: Literal? {
  untracked_limit(bath: Text, substance: Text) | `“{bath}” limits {substance}, but no earlier bath’s product leaves it. That limit can’t bring a rinse.`
}

Say is translated

pub view LimitWarnings(baths: [Bath]) {
  for position, bath in baths key position {
    for i, limit in untracked_limits(baths, position) key i {
      <p class="alert warning" role="alert">
        {say(:untracked_limit(bath.name, words.substance(limit.substance)))}
      </p>
    }
  }
}
