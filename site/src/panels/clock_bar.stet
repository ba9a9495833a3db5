// The clock, its buttons, and a sentence on how things stand.
import icons { Icon }
import widgets/toasts
import ../icon_button { IconButton }
import ../rules/thaw { Departure }
import ../state/clock
import ../state/odds
import ../state/saved
import ../words
import ./clock_dialog { ClockDialog }

pub view ClockBar() {
  <div class="clock-bar">
    <div class="reading">
      <p class="eyebrow">{heading()}</p>
      <p class="clock-face">{words.minute(saved.pool.clock)}</p>
    </div>
    <div class="row">
      <Buttons/>
    </div>
    <p class="news muted" role="status">{news()}</p>
  </div>
}

view Buttons() {
  var is_setting = false

  fn set_clock() {
    clock.pause()
    @is_setting = true
  }

  <IconButton
    label="Back to the start"
    icon={icons.skip_back}
    disabled={clock.is_at_start}
    on.click={clock.go_to(saved.pool.season.first)}
  />
  <button
    class="primary play"
    on.click={if clock.play.running { clock.pause() } else { clock.play() }}
  >
    if clock.play.running {
      <Icon name={icons.pause}/>"Pause"
    } else {
      <Icon name={icons.play}/>"Run the thaw"
    }
  </button>
  <button
    disabled={odds.next_event is none}
    on.click={clock.go_to(odds.next_event?.minute() else return)}
  >
    <Icon name={icons.step_forward}/>"Next floe"
  </button>
  <button on.click={go_to_present()}>"Now"</button>
  <IconButton label="Set the clock" icon={icons.calendar_clock} on.click={set_clock()}/>
  if saved.pool.report is some(report) {
    <button disabled={saved.pool.clock == report} on.click={clock.go_to(report)}>
      "Back to the report"
    </button>
  }
  if @is_setting {
    <ClockDialog purpose={:look} on.close={@is_setting = false}/>
  }
}

fn go_to_present() {
  present = clock.present()
  if present > saved.pool.season.last and saved.pool.went_out is none {
    return toasts.show("This season has already ended.")
  }

  if present < saved.pool.season.first { toasts.show("The season hasn't begun yet.") }
  clock.go_to(present)
}

fn heading() -> Str {
  match saved.pool.outlook() {
    :looking_back => "Looking back to"
    :as_it_was if saved.pool.is_over() => "The ice went out"
    :as_it_was => "The ice has held until"
    :supposing => "If the ice holds until"
  }
}

fn news() -> Text {
  afloat = odds.afloat
  if afloat.is_empty() { return "Nobody has guessed yet." }
  if saved.pool.is_over() { return "{words.names(afloat)} won." }

  next = odds.next_event else {
    when = if saved.pool.outlook() == :supposing { "could win then" } else { "can win now" }
    return "Only {words.names(afloat)} {when}."
  }

  count = "{afloat.size} of {odds.everyone.size} afloat."
  match next {
    :departure(Departure { minute, leaving }) =>
      "{count} Next downstream: {words.names(leaving)}, on {words.minute(minute)}."
    :breakup(_) => "{count} Nobody leaves before the ice goes out."
  }
}
