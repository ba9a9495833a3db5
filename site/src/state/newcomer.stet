// The guess that a newcomer is thinking about.
import ../entry
import ../rules/chance { chance }
import ../rules/minutes { Minute, Span }
import ../rules/nearest { Position }
import ../rules/suggestion { best_open_guess }
import ./odds
import ./saved

// The best guess is never stored, so it can't fall behind the estimate, the clock or the pool.
type Choice = typed(Text) | best

// What a guess would get if it were added now.
pub data Prospect { minute: Minute, remaining: Span?, chance: F64 }

var choice = Choice.typed("")

live taken = saved.pool.taken()
live open = saved.pool.open_minutes()

pub live wants_best = @choice is :best

pub live minute = match @choice {
  :typed(text) => entry.read_field(text)
  :best => best_open_guess(@taken, odds.displayed, @open)
}

pub live field_text: Text = match @choice {
  :typed(text) => text
  :best => @minute.map(entry.field_text) else ""
}

pub live prospect = if @minute is some(guess)
    and saved.pool.season.has(guess)
    and not saved.pool.is_over() {
  prospect_of(guess)
} else {
  none
}

fn prospect_of(guess: Minute) -> Prospect {
  position = Position(guess, @taken)
  Prospect {
    minute: guess,
    remaining: position.territory(@open),
    chance: chance(position, odds.displayed, @open),
  }
}

pub fn enter(text: Str) { @choice = :typed(text) }

pub fn pick(guess: Minute) { enter(entry.field_text(guess)) }

pub fn ask_for_best() { @choice = :best }
