// The pieces that the forms share.
import ../readers/minute_field
import ../rules/minutes { Minute }
import ../rules/name { max_name_chars }
import ../rules/pool { Refusal }
import ../state/saved
import ../words

// Its limits let the browser fill in the year, and open its calendar at the season.
pub view MinuteField(label: Str, text: Text, on.enter: Text) {
  <label>
    {label}
    <input
      type="datetime-local"
      min={minute_field.text_of(saved.pool.season.first)}
      max={minute_field.text_of(saved.pool.season.last)}
      value={text}
      on.input={on.enter(value)}
    />
  </label>
}

pub view Problem(message: Text?) {
  if message is some(text) { <p class="alert danger" role="alert">{text}</p> }
}

// Tries a change, and returns the problem to show if it's refused. `season_hint` is added if
// that's for a minute outside the season.
pub fn attempt(change: fn() fails Refusal, season_hint: Str = "") -> Text? {
  change() catch refusal {
    return if refusal is :out_of_season {
      "{explain(refusal)}{season_hint}"
    } else {
      explain(refusal)
    }
  }

  none
}

// The same for a change that needs the minute from a MinuteField, which may be incomplete.
pub fn attempt_at(
  minute: Minute?,
  change: fn(Minute) fails Refusal,
  season_hint: Str = "",
) -> Text? {
  chosen = minute else return "Choose both a day and a time."
  attempt(() => change(chosen), season_hint: season_hint)
}

pub const too_early = "The ice has already held past that. Choose the report's minute or later."

pub fn explain(refusal: Refusal) -> Text {
  match refusal {
    :closed => "Guessing is closed, because the ice has gone out."
    :entries_closed => "Entries are closed, so a guess can only be renamed."
    :full => "A pool can have at most {pool.max_guesses} guesses."
    :no_name => "Say whose guess this is."
    :long_name => "A name can have at most {max_name_chars} characters."
    :name_taken(name) => "{name} already has a guess."
    :listed_twice(name) => "{name} is listed twice."
    :out_of_season => "That's outside the season, {words.days(saved.pool.season)}."
    :guess_before_report => too_early
    :out(name) => "{name} is out, so this guess can be renamed, but not moved or removed."
    :brings_back(names) =>
      "That would bring back {words.list(names)}, and whoever is out stays out."
    :strands(name) => "{name}'s guess would be outside those days."
    :strands_breakup => "The ice went out on a day outside those."
    :strands_report => "The report would be outside those days. {how_to_correct_report()}"
    :breakup_before_report =>
      "That's before the report that the ice was still holding. {how_to_correct_report()}"
    :report_is_final => "The report can't change while a breakup is recorded."
    :no_such_guess => "This guess has been changed in another tab."
  }
}

fn how_to_correct_report() -> Str {
  if saved.pool.has_breakup() {
    "Correct the report first, after calling the breakup a false alarm."
  } else {
    "Correct the report first."
  }
}
