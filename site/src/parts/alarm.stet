// Calls the operator to any machine whose time is up or whose jeans have stood too long, whichever
// screen is showing.
import browser
import icons { Icon }
import messages
import router
import ../state/batches

table Say                       | text: Literal? {
  time_is_up(machine: Text)     | `Time is up at {machine}.`
  stood_too_long(machine: Text) | `Standing too long in {machine}.`
  sound_is_off                  | `The alarm is silent. Press to turn it on.`
}

Say is translated

live due = batches.active.filter(
  batch => batch.is_due(batches.now) or batch.is_standing_too_long(batches.now)
)

pub view Alarms() {
  <div class="alarms" role="alert">
    for batch in @due key batch.ticket.number {
      (machine, is_running) = (batch.wash.job.machine.name, batch.wash.stage is :running)

      // The batch's own screen says already that its time is up.
      if is_running and router.segments() == ["batches", "{batch.ticket.number}"] { continue }
      <a class="button large go" href="/batches/{batch.ticket.number}">
        <Icon name={icons.bell_ring}/>
        {say(if is_running { :time_is_up(machine) } else { :stood_too_long(machine) })}
      </a>
    }
    if @audio is none and batches.is_any_timed {
      // If this went as a finger was lifted, the tap would land on the link beneath it.
      <button class="go" on.pointerup={event.stop_propagation()} on.click={allow_sound()}>
        <Icon name={icons.bell_off}/>{say(:sound_is_off)}
      </button>
    }
  </div>
}

var audio: AudioContext? = none

// A browser allows sound only after a click or a key press, so the layout calls this at each one.
pub fn allow_sound() {
  if @audio is none and window.supports("AudioContext") { @audio = AudioContext() }
}

// Escape, Shift and the like don't count.
pub fn allow_sound_at(event: KeyEvent) {
  if event.key is "Enter" | "Tab" or event.key.char_count() == 1 { allow_sound() }
}

task ring {
  run while not @due.is_empty()

  loop {
    chime(880.0, 0.0)
    chime(1175.0, 0.2)
    await sleep(4s)
  }
}

fn chime(frequency: F64, delay_seconds: F64) {
  context = @audio else return
  start = context.current_time + delay_seconds
  tone = OscillatorNode(context, frequency: frequency, type: :triangle)
  volume = GainNode(context)
  volume.gain.set_value_at_time(0.4, start)
  volume.gain.exponential_ramp_to_value_at_time(0.001, start + 0.8)
  tone.connect(volume)
  volume.connect(context.destination)
  tone.start(start)
  tone.stop(start + 0.8)
}

// A tablet that's asleep can't ring. The browser drops the lock when the tab is hidden, and may
// refuse it, so this keeps asking.
var screen_lock: WakeLockSentinel? = none

task keep_screen_on {
  restart on batches.is_any_timed

  if not navigator.supports("wakeLock") { return }
  while batches.is_any_timed {
    if @screen_lock?.released else true {
      @screen_lock = some(await navigator.wake_lock.request()) catch _ { none }
    }

    await sleep(10s)
  }

  if @screen_lock is some(lock) {
    await lock.release() catch _ { return }
  }
}
