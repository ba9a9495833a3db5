// The form for a new guess, which can also find the best one.
import icons { Icon }
import ../state/newcomer
import ../state/odds
import ../state/saved
import ../words
import ./forms { MinuteField, Problem }
import ./paste_list { PasteList }

pub view Join() {
  var name = ""
  var problem: Text? = none

  fn add() {
    minute = newcomer.minute else {
      @problem = forms.no_minute
      return
    }

    owner = copy @name
    saved.change(it => it.add_guess(owner, minute)) catch refusal {
      @problem = forms.explain(refusal)
      return
    }

    (@name, @problem) = ("", none)
    newcomer.enter("")
    Window.focus("new-name")
  }

  task forget_problem {
    restart on @name, newcomer.field_text, newcomer.is_invited

    @problem = none
  }

  if not newcomer.is_invited {
    <NoForm/>
    return
  }

  <div class="stack">
    <form class="card stack" aria-label="Make a guess" novalidate on.submit={add()}>
      <h2>"Make a guess"</h2>
      <button
        type="button"
        class="find"
        aria-pressed={newcomer.wants_best}
        on.click={if newcomer.wants_best { newcomer.enter("") } else { newcomer.ask_for_best() }}
      >
        <Icon name={icons.telescope}/>"Find the best open guess"
      </button>
      <MinuteField label="Your minute" text={newcomer.field_text} on.enter={newcomer.enter(value)}/>
      <p class="outlook">{outlook()}</p>
      <label>
        "Your name" <input id="new-name" maxlength="40" autocomplete="off" value={edit @name}/>
      </label>
      <Problem message={@problem}/>
      <button class="primary">"Add this guess"</button>
    </form>
    <PasteList/>
  </div>
}

view NoForm() {
  <section class="card stack" aria-label="No new guesses">
    if saved.pool.are_entries_closed {
      <h2>"Entries are closed"</h2>
      <p>"Until they're reopened, a guess can be renamed, but not added, moved or removed."</p>
    } else {
      <h2>"Looking back"</h2>
      <p>"The ice has held past this minute. To make a guess, go back to the report."</p>
    }
  </section>
}

fn outlook() -> Text {
  prospect = newcomer.prospect else {
    if newcomer.wants_best { return "Every minute that's left has been claimed." }
    if newcomer.minute is some(minute) {
      return if saved.pool.season.has(minute) {
        "That minute is before the report."
      } else {
        "That minute isn't in the season."
      }
    }

    return "Choose a minute here, or click on the river, to see its chance."
  }

  if prospect.remaining is none { return "That minute can no longer win." }
  chance = "{words.percent(prospect.chance)} by {odds.weighting.name}"
  if newcomer.wants_best {
    return "No open minute has a better chance than this one's {chance}."
  }

  twins = saved.pool.guesses
    .filter(guess => guess.minute == prospect.minute)
    .map(guess => guess.name.written)
  if twins.is_empty() { return "Your chance would be {chance}." }
  "You'd share this minute with {words.list(twins)}. Your chance would be {chance}."
}
