// The check of a piece from the drum against the approved sample.
import messages
import ../rules/batch { Batch }
import ../rules/wash { Shade, Wash }
import ../state/batches
import ./words

table Say                    | text: Literal? {
  compare                    | `Dry a piece, and hold it beside the approved sample.`
  used(used: Int, most: Int) | `Extensions so far: {used} of {most} min.`
  run_late(minutes: Int)     | `Run late: {minutes} min.`
  run_more(minutes: Int)     | `Run {minutes} min more`
  is_extension(left: Int)    | `This is an extension. After it, {left} min of extensions will be left.`
  no_time_left               | `No time left, so drain`
  then_drain                 | `Drain`
  still_dark(most: Int)      | `The recipe allows {most} min of extensions, and no more. Drain, and tell the supervisor that the shade is still dark.`
  gone_light                 | `More time would only make it lighter. Drain at once, and tell the supervisor.`
}

Say is translated

pub view ShadePrompt(batch: Batch) {
  wash = batch.wash

  <p class="detail">
    "{say(:compare)} {say(:used(wash.extended_minutes(), wash.job.recipe.max_extension_minutes))}"
    if wash.late_minutes() > 0 { " {say(:run_late(Int(wash.late_minutes())))}" }
  </p>
  <div class="swatches">
    for shade in Shade.all {
      <button class="plain" data-shade={shade} on.click={batches.take_step(batch, :judged(shade))}>
        <b>{words.shade(shade)}</b> " " <span>{outcome(wash, shade)}</span>
      </button>
    }
  </div>
}

fn outcome(wash: Wash, shade: Shade) -> Text {
  if shade is not :too_dark { return say(:then_drain) }
  minutes = wash.next_extension()
  say(if minutes > 0 { :run_more(minutes) } else { :no_time_left })
}

// Says that the run which is being asked for is an extension, if it is.
pub view ExtensionNote(wash: Wash) {
  if wash.left_after_extension() is some(left) {
    <p class="detail">{say(:is_extension(left))}</p>
  }
}

// Explains a drain that comes although the shade is off.
pub view ShadeWarning(wash: Wash) {
  check = wash.checks.last_where(it => it.cycle == wash.position()) else return

  match check.shade {
    :too_dark => <p class="caution">{say(:still_dark(wash.job.recipe.max_extension_minutes))}</p>
    :too_light => <p class="caution">{say(:gone_light)}</p>
    :matches => {}
  }
}
