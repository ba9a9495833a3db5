// The dialog that takes a minute, for the clock or for a report on the ice.
import widgets/dialog
import ../readers/minute_field
import ../rules/minutes { Minute }
import ../rules/pool { Refusal }
import ../state/clock
import ../state/saved
import ./forms { MinuteField, Problem }

pub table Purpose | title: Str          | label: Str               | accept: Str {
  look            | "Set the clock"     | "Show the river at"      | "Move the clock"
  holding         | "Still holding"     | "The ice has held until" | "Save the report"
  went_out        | "The ice went out!" | "When it went"           | "Name the winner"
}

pub view ClockDialog(purpose: Purpose, on.close) {
  var typed = minute_field.text_of(proposed_minute(purpose))
  var problem: Text? = none

  fn submit() {
    @problem = forms.attempt_at(
      minute_field.read(@typed),
      minute => send(purpose, minute),
      season_hint: " You can lengthen it in Settings.",
    )

    if @problem is none { on.close() }
  }

  <dialog.Dialog aria-label={purpose.title} on.close={on.close()}>
    <form novalidate on.submit={submit()}>
      <h2>{purpose.title}</h2>
      <MinuteField label={purpose.label} text={@typed} on.enter={@typed = value}/>
      <Problem message={@problem}/>
      <footer>
        <button type="button" on.click={on.close()}>"Cancel"</button>
        <button class="primary">{purpose.accept}</button>
      </footer>
    </form>
  </dialog.Dialog>
}

fn proposed_minute(purpose: Purpose) -> Minute {
  if purpose != :holding { return saved.pool.clock }
  present = clock.present()
  if saved.pool.season.has(present) { present } else { saved.pool.clock }
}

fn send(purpose: Purpose, minute: Minute) {
  match purpose {
    :look if not saved.pool.season.has(minute) => fail Refusal.out_of_season
    :look => clock.go_to(minute)
    :holding => saved.change(it => it.report_holding(minute))
    :went_out => saved.change(it => it.record_breakup(minute))
  }
}
