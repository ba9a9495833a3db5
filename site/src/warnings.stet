// What the page says before one pool replaces another.
import ./rules/next_pool { Clash }
import ./rules/pool { Pool }
import ./state/shelf { Replacement }
import ./words

// What becomes of the current pool, and then of the one kept earlier, if that's dropped.
pub data Warning { outcome: Text, loss: Text? = none }

pub fn before_new_pool(replacement: Replacement) -> Warning { warning_of(replacement, "This") }

pub fn before_link(shared: Pool, replacement: Replacement) -> Text {
  Warning { outcome, loss } = warning_of(replacement, "It")
  text = "This opens {shared.river}, {with_guesses(shared)}. {outcome}"
  if loss is some(sentence) { "{text} {sentence}" } else { text }
}

fn warning_of(replacement: Replacement, subject: Str) -> Warning {
  match replacement {
    :discards(outgoing) => Warning {
      outcome: "{subject} replaces the made-up example, {with_guesses(outgoing)}, which isn't kept.",
    }
    :keeps(outgoing, dropped) => Warning {
      outcome: "{subject} replaces the current pool for {outgoing.river}, {with_guesses(outgoing)}, which is kept so that you can bring it back.",
      loss: dropped.map(loss_of),
    }
  }
}

// It gives the season too, since one river has a pool every year.
fn loss_of(kept: Pool) -> Text {
  "Only one replaced pool is kept, so the one kept earlier for {kept.river} will be dropped, {with_guesses(kept)}. Its season is {words.days(kept.season)}."
}

// Copies of one pool share a river and a season, so a dialog gives each one's size.
fn with_guesses(pool: Pool) -> Text { "with {pool.guesses.size.with_noun("guess", "guesses")}" }

// Two breakups on one day are told apart by their times.
pub fn of_clash(clash: Clash) -> Text {
  dated = [clash.own, clash.past].map(one => {
    date = "{words.day(one.date)}, {one.date.year}"
    if clash.own.date == clash.past.date and one.time is some(at) {
      "{date} at {words.clock_time(at)}"
    } else {
      date
    }
  })

  "{dated[0]} will replace {dated[1]} in the record, which has one breakup for each calendar year."
}
