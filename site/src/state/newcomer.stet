// The guess that a newcomer is thinking about.
import ../readers/minute_field
import ../rules/minutes { Minute }
import ../rules/suggestion { Prospect, prospect_of, suggest }
import ./odds
import ./saved

// The best guess is never stored, so it can't fall behind the estimate, the clock or the pool.
type Choice = typed(Text) | best

var choice = Choice.typed("")

// Whether the page offers a form, a suggestion and a trial minute.
pub live is_invited = not saved.pool.has_breakup()
  and not saved.pool.are_entries_closed
  and saved.pool.outlook() != :looking_back

// Whether the suggestion and the prospect hold only if the ice lasts until the clock.
pub live is_supposing = saved.pool.outlook() == :supposing

pub live wants_best = @choice is :best

pub live minute = match @choice {
  :typed(text) => minute_field.read(text)
  :best => suggest(saved.pool, odds.displayed)
}

pub live field_text: Text = match @choice {
  :typed(text) => text
  :best => @minute.map(minute_field.text_of) else ""
}

// What the chosen minute would get, or why there's nothing to show for it.
pub type Trial = no_minute | all_claimed | out_of_season | before_report | possible(Prospect)

pub live trial: Trial = match @minute {
  none if @wants_best => :all_claimed
  none => :no_minute
  some(guess) if not saved.pool.season.has(guess) => :out_of_season
  some(guess) if saved.pool.is_before_report(guess) => :before_report
  some(guess) => :possible(prospect_of(guess, saved.pool, odds.displayed))
}

pub live prospect: Prospect? = if @is_invited and @trial is :possible(found) { found } else { none }

pub fn enter(text: Str) { @choice = :typed(text) }

pub fn pick(guess: Minute) {
  if @is_invited { enter(minute_field.text_of(guess)) }
}

pub fn ask_for_best() { @choice = :best }
