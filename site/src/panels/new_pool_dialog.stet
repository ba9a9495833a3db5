// The dialog that starts another pool in place of this one.
import ../rules/minutes { Season }
import ../rules/next_pool
import ../rules/pool { Pool }
import ../state/saved
import ../state/shelf { StaleWarning }
import ../warnings
import ./river_form { Draft, RiverForm, Settings }

pub view NewPoolDialog(on.close) {
  var keeps_record = not saved.has_example_label
  var problem: Text? = none

  live warning = warnings.before_new_pool(saved.replacement(none))

  fn start(chosen: Settings) {
    start_pool(chosen.river, chosen.season, @keeps_record) catch StaleWarning(_) {
      @problem = "Another tab has changed what this would lose. Check above, and try again."
      return
    }

    on.close()
  }

  <RiverForm
    title="Start a new pool"
    accept="Start the pool"
    proposed={proposed_draft()}
    problem={edit @problem}
    on.accept={start(value)}
    on.close={on.close()}
  >
    <label><input type="checkbox" checked={edit @keeps_record}/>"Keep the past breakups"</label>
    if @keeps_record and next_pool.clash(saved.pool) is some(clash) {
      <p class="alert warning">{warnings.of_clash(clash)}</p>
    }
    <p class="muted">{@warning.outcome}</p>
    if @warning.loss is some(loss) { <p class="alert warning">{loss}</p> }
  </RiverForm>
}

// The pool that follows a finished one is a year later, unless that was only the example.
fn proposed_draft() -> Draft {
  if saved.has_example_label { return Draft("", saved.coming_spring) }
  years_later = if saved.pool.has_breakup() { 1 } else { 0 }
  Draft(saved.pool.river, saved.pool.season, years_later: years_later)
}

// It's refused if another tab has changed what the dialog has to warn of.
fn start_pool(river: Str, season: Season, keeps_record: Bool) {
  (shown_clash, shown_loss) = (next_pool.clash(saved.pool), saved.replacement(none).dropped())
  saved.read_again()
  if keeps_record and next_pool.clash(saved.pool) != shown_clash { fail StaleWarning {} }

  fresh = if keeps_record {
    next_pool.after(saved.pool, river, season)
  } else {
    Pool(river, season)
  }

  saved.replace_pool(fresh, shown_loss)
}
