// What has really happened on the river, and the organizer's buttons for recording it.
import icons { Icon }
import widgets/toasts
import ../rules/pool { Pool, Refusal }
import ../state/clock
import ../state/saved
import ../words
import ./clock_dialog { ClockDialog, Purpose }
import ./forms

pub view ReportBar() {
  var open: Purpose? = none

  fn ask(purpose: Purpose) {
    clock.pause()
    @open = purpose
  }

  <section class="report-bar" aria-label="From the bank">
    <p class="report">
      if saved.pool.report is some(minute) {
        "Report from the bank: still holding on " <b>{words.minute(minute)}</b>
      } else {
        "No report from the bank."
      }
      if saved.pool.are_entries_closed { " " <span class="badge warning">"Entries closed"</span> }
    </p>
    <div class="row">
      if not saved.pool.has_breakup() {
        <button on.click={ask(:holding)}><Icon name={icons.snowflake}/>"Still holding"</button>
        if saved.pool.report is not none {
          <button on.click={change(it => it.withdraw_report())}>"Withdraw the report"</button>
        }
        <button on.click={set_entries_closed(not saved.pool.are_entries_closed)}>
          if saved.pool.are_entries_closed {
            <Icon name={icons.lock_open}/>"Reopen entries"
          } else {
            <Icon name={icons.lock}/>"Close entries"
          }
        </button>
      }
      if not saved.pool.is_over() {
        <button on.click={ask(:went_out)}><Icon name={icons.bell_ring}/>"It broke!"</button>
      }
    </div>
    if @open is some(purpose) {
      <ClockDialog key={purpose} purpose={purpose} on.close={@open = none}/>
    }
  </section>
}

fn set_entries_closed(are_closed: Bool) { change(it => it.set_entries_closed(are_closed)) }

// A button is refused only if this tab hadn't heard of another's change.
fn change(make_change: pure fn(edit Pool) fails Refusal) {
  saved.change(make_change) catch refusal { toasts.show(forms.explain(refusal), kind: :error) }
}
