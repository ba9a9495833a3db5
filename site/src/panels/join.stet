// The form for a new guess, which can also find the best one.
import icons { Icon }
import ../rules/minutes { Minute }
import ../rules/name { max_name_chars }
import ../rules/suggestion { Prospect, chance_as_things_stand }
import ../state/clock
import ../state/newcomer
import ../state/odds
import ../state/saved
import ../words
import ./forms { MinuteField, Problem }
import ./paste_list { PasteList }

pub view Join() {
  var name = ""
  var problem: Text? = none

  fn add() {
    owner = copy @name
    @problem = forms.attempt_at(newcomer.minute, minute => {
      saved.change(it => it.add_guess(owner, minute))
    })

    if @problem is not none { return }
    @name = ""
    newcomer.enter("")
    Window.focus("new-name")
  }

  task forget_problem {
    restart on @name, newcomer.field_text, newcomer.is_invited

    @problem = none
  }

  if not newcomer.is_invited {
    <NoForm/>
    return
  }

  <div class="stack">
    <form class="card stack" aria-label="Make a guess" novalidate on.submit={add()}>
      <h2>"Make a guess"</h2>
      <button
        type="button"
        id="find"
        class="find"
        aria-pressed={newcomer.wants_best}
        on.click={if newcomer.wants_best { newcomer.enter("") } else { newcomer.ask_for_best() }}
      >
        <Icon name={icons.telescope}/>"Find the best open guess"
      </button>
      <MinuteField label="Your minute" text={newcomer.field_text} on.enter={newcomer.enter(value)}/>
      // It's above the advice, whose length changes while the thaw runs.
      if newcomer.is_supposing {
        <button type="button" on.click={return_clock()}>
          "Return the clock to the {if saved.pool.report is none { "start" } else { "report" }}"
        </button>
      }
      <p class="advice">{advice()}</p>
      <label>
        "Your name"
        <input id="new-name" maxlength={max_name_chars} autocomplete="off" value={edit @name}/>
      </label>
      <Problem message={@problem}/>
      <button class="primary">"Add this guess"</button>
    </form>
    <PasteList/>
  </div>
}

// Its button goes with the supposition, so the focus has to move.
fn return_clock() {
  clock.go_to(saved.pool.held_until())
  Window.focus("find")
}

view NoForm() {
  <section class="card stack" aria-label="No new guesses">
    if saved.pool.are_entries_closed {
      <h2>"Entries are closed"</h2>
      <p>"Until they're reopened, a guess can be renamed, but not added, moved or removed."</p>
    } else {
      <h2>"Looking back"</h2>
      <p>"The ice has held past this minute. To make a guess, go back to the report."</p>
    }
  </section>
}

fn advice() -> Text {
  match newcomer.trial {
    :no_minute => "Choose a minute here, or click on the river, to see its chance."
    :all_claimed => by_the_clock("every minute that's left has been claimed")
    :out_of_season => "That minute isn't in the season."
    :before_report => "That minute is before the report."
    :possible(prospect) => advice_on(prospect)
  }
}

fn advice_on(prospect: Prospect) -> Text {
  text = "{sharing(prospect.minute)}{by_the_clock(verdict(prospect))}"
  if not newcomer.is_supposing { return text }
  chance = chance_as_things_stand(prospect.minute, saved.pool, odds.displayed)
  "{text} As things stand, its chance is {chance_text(chance)}."
}

fn sharing(minute: Minute) -> Text {
  sharers = odds.sharers_of(minute)
  if sharers.is_empty() { "" } else { "You'd share this minute with {words.owners(sharers)}. " }
}

// A clause for by_the_clock. Only a minute that the clock has passed can't win, so that's always a
// supposition.
fn verdict(prospect: Prospect) -> Text {
  if prospect.remaining is none { return "that minute couldn't win" }
  chance = chance_text(prospect.chance)
  if newcomer.wants_best {
    return "no open minute has a better chance than this one's {chance}"
  }

  "your chance would be {chance}"
}

// Makes a sentence of what's worked out from the clock. It begins with its condition if the clock
// is past the report.
fn by_the_clock(clause: Text) -> Text {
  if not newcomer.is_supposing { return words.sentence([clause]) }
  words.sentence(["if the ice holds until {words.minute(saved.pool.clock)}", clause])
}

fn chance_text(chance: F64) -> Text { "{words.percent(chance)} by {odds.weighting.name}" }
