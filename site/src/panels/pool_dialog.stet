// The dialog for a pool's river and season, which either changes this pool or starts another.
import time { Date }
import widgets/dialog
import ../rules/minutes { Season, Span }
import ../rules/next_pool
import ../rules/pool { Pool, Refusal }
import ../state/saved
import ../words
import ./forms { Problem }

pub table Purpose | title: Str         | accept: Str {
  settings        | "River and season" | "Save"
  new_pool        | "Start a new pool" | "Start the pool"
}

pub view PoolDialog(purpose: Purpose, on.close) {
  var river: Text = if purpose == :new_pool and saved.is_example { "" } else { saved.pool.river }
  var first_day = proposed_days(purpose).0
  var last_day = proposed_days(purpose).1
  var opened_with = settings_of(saved.pool)
  var keeps_record = not saved.is_example
  var problem: Text? = none

  fn submit() {
    if @river.is_blank() { return refuse("Name the river.") }
    season = season_of(@first_day, @last_day) else return refuse(
      "A season runs from its first day to its last, for at most {minutes.max_season_days} days."
    )

    match purpose {
      :new_pool => start_pool(@river.trim(), season, @keeps_record)
      :settings => change_pool(@opened_with, @river.trim(), season)
    } catch refusal {
      return refuse(forms.explain(refusal))
    }

    on.close()
  }

  fn refuse(message: Str) { @problem = message }

  <dialog.Dialog aria-label={purpose.title} on.close={on.close()}>
    <form on.submit={submit()}>
      <h2>{purpose.title}</h2>
      <label>"River" <input maxlength="60" autocomplete="off" value={edit @river}/></label>
      <label>"First day" <input type="date" value={edit @first_day}/></label>
      <label>"Last day" <input type="date" value={edit @last_day}/></label>
      if purpose == :new_pool {
        <label><input type="checkbox" checked={edit @keeps_record}/>"Keep the past breakups"</label>
        if @keeps_record and next_pool.clash(saved.pool) is some(clash) {
          <p class="alert warning">{words.clash_warning(clash)}</p>
        }
        <p class="muted">"This replaces {words.replaced(saved.pool, saved.is_all_made_up)}."</p>
        if saved.at_risk is some(kept) { <p class="alert warning">{words.drop_warning(kept)}</p> }
      }
      <Problem message={@problem}/>
      <footer>
        <button type="button" on.click={on.close()}>"Cancel"</button>
        <button class="primary">{purpose.accept}</button>
      </footer>
    </form>
  </dialog.Dialog>
}

// The pool that follows a finished one is a year later, unless that was only the example.
fn proposed_days(purpose: Purpose) -> (Date?, Date?) {
  if purpose == :new_pool and saved.is_example { return days_of(saved.coming_spring) }
  is_next_year = purpose == :new_pool and saved.pool.went_out is not none
  days_of(saved.pool.season, months_later: if is_next_year { 12 } else { 0 })
}

fn days_of(season: Season, months_later: Int = 0) -> (Date?, Date?) {
  (first, last) = (minutes.date(season.first), minutes.date(season.last))
  (first.plus_months(months_later), last.plus_months(months_later))
}

fn season_of(first_day: Date?, last_day: Date?) -> Season? {
  (first, last) = (minutes.at(try first_day), minutes.at(try last_day, 23, 59))
  if last < first { none } else { Season.of(Span { first, last }) }
}

// It's refused if another tab has changed what the dialog has to warn of.
fn start_pool(river: Str, season: Season, keeps_record: Bool) {
  (shown_clash, shown_at_risk) = (next_pool.clash(saved.pool), copy saved.at_risk)
  saved.read_again()
  if keeps_record and next_pool.clash(saved.pool) != shown_clash { fail Refusal.pool_changed }

  fresh = if keeps_record {
    next_pool.after(saved.pool, river, season)
  } else {
    Pool(river, season)
  }

  saved.replace_pool(fresh, shown_at_risk)
}

data Settings { river: Text, season: Season }

fn settings_of(pool: Pool) -> Settings { Settings { river: pool.river, season: pool.season } }

// The dialog saves every field, so it's refused if what it started from is out of date.
fn change_pool(opened_with: Settings, river: Str, season: Season) {
  saved.change(it => {
    if settings_of(it) != opened_with { fail Refusal.settings_changed }
    it.set_season(season)
    it.river = river
  })
}
