// The dialog in which the organizer reports on the ice, to the minute.
import widgets/dialog
import ../entry
import ../rules/minutes { Minute }
import ../rules/pool { Refusal }
import ../state/clock
import ../state/saved
import ./forms { MinuteField, Problem }

pub table Report | title: Str          | label: Str               | accept: Str {
  holding        | "Set the clock"     | "The ice has held until" | "Move the clock"
  went_out       | "The ice went out!" | "When it went"           | "Name the winner"
}

pub view ClockDialog(report: Report, on.close) {
  var typed = entry.field_text(saved.pool.clock)
  var problem: Text? = none

  fn submit() {
    minute = entry.read_field(@typed) else {
      @problem = forms.no_minute
      return
    }

    send(report, minute) catch refusal {
      @problem = "{forms.explain(refusal)} You can lengthen it in Settings."
      return
    }

    on.close()
  }

  <dialog.Dialog aria-label={report.title} on.close={on.close()}>
    <form novalidate on.submit={submit()}>
      <h2>{report.title}</h2>
      <MinuteField label={report.label} text={@typed} on.enter={@typed = value}/>
      <Problem message={@problem}/>
      <footer>
        <button type="button" on.click={on.close()}>"Cancel"</button>
        <button class="primary">{report.accept}</button>
      </footer>
    </form>
  </dialog.Dialog>
}

fn send(report: Report, minute: Minute) {
  if not saved.pool.season.has(minute) { fail Refusal.out_of_season }
  match report {
    :holding => clock.go_to(minute)
    :went_out => saved.change(it => it.record_breakup(minute))
  }
}
