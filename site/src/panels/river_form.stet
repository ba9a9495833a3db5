// The dialog's form for a river and its season, which Settings and New pool share.
import time { Date }
import widgets/dialog
import ../rules/minutes { Season, Span }
import ./forms { Problem }

// What's in the fields, where a day may be missing.
pub data Draft { river: Text, first_day: Date?, last_day: Date? }

pub fn Draft.new(river: Str, season: Season, years_later: Int = 0) -> Draft {
  Draft {
    river,
    first_day: minutes.date(season.first).plus_months(12 * years_later),
    last_day: minutes.date(season.last).plus_months(12 * years_later),
  }
}

fn Draft.season(self) -> Season? {
  (first, last) = (minutes.at(try @first_day), minutes.at(try @last_day, 23, 59))
  if last < first { none } else { Season.of(Span { first, last }) }
}

// A draft that will do.
pub data Settings { river: Text, season: Season }

// The fields begin as `proposed`, and the children go below them.
pub view RiverForm(
  title: Str,
  accept: Str,
  proposed: Draft,
  edit problem: Text?,
  children: view(),
  on.accept: Settings,
  on.close,
) {
  var draft = proposed

  fn submit() {
    if @draft.river.is_blank() { return refuse("Name the river.") }
    season = @draft.season() else return refuse(
      "A season runs from its first day to its last, for at most {minutes.max_season_days} days."
    )

    on.accept(Settings { river: @draft.river.trim(), season })
  }

  fn refuse(message: Str) { @problem = message }

  <dialog.Dialog aria-label={title} on.close={on.close()}>
    <form on.submit={submit()}>
      <h2>{title}</h2>
      <label>"River" <input maxlength="60" autocomplete="off" value={edit @draft.river}/></label>
      <label>"First day" <input type="date" value={edit @draft.first_day}/></label>
      <label>"Last day" <input type="date" value={edit @draft.last_day}/></label>
      children()
      <Problem message={@problem}/>
      <footer>
        <button type="button" on.click={on.close()}>"Cancel"</button>
        <button class="primary">{accept}</button>
      </footer>
    </form>
  </dialog.Dialog>
}
