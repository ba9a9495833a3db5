// The past breakups: a form to enter them, and the list of those on record.
import icons { Icon }
import ../readers/past_breakups { Mistake }
import ../rules/history { Blur, Breakup }
import ../state/odds
import ../state/saved
import ../words
import ./forms { Problem }

pub view PastForm() {
  var typed = ""
  var problem: Text? = none

  fn add() {
    breakups = past_breakups.read_lines(@typed) catch mistake {
      @problem = explain(mistake)
      return
    }

    saved.change(it => {
      for breakup in breakups { it.add_past(breakup) }
    })

    (@typed, @problem) = ("", none)
  }

  <form class="card stack" aria-label="Add past breakups" on.submit={add()}>
    <h2>"Add past breakups"</h2>
    <label>
      "Dates, one on each line"
      <textarea
        rows="3"
        placeholder="April 14, 2019, 3:20 pm\n1998-05-02"
        value={edit @typed}
      ></textarea>
    </label>
    <small class="muted">"The time is optional. Enter a year again to correct it."</small>
    <Problem message={@problem}/>
    <button disabled={@typed.is_blank()}>"Add to the record"</button>
  </form>
}

fn explain(mistake: Mistake) -> Text {
  match mistake {
    :unreadable(line) => "Nothing was added, because “{line}” isn't a date like April 14, 2019."
    :repeated(year) => "Nothing was added, because {year} is there twice."
  }
}

pub view PastList() {
  <section class="record">
    <h2>"The river's record"</h2>
    if saved.pool.past.is_empty() {
      <p class="muted">
        "Add the days when the ice went out before, and the floes can be sized by history."
      </p>
    } else {
      <ul tabindex="-1">
        for i, breakup in saved.pool.past key i { <Year breakup={breakup}/> }
      </ul>
      <BlurSetting/>
    }
  </section>
}

view Year(breakup: Breakup) {
  fn remove() {
    year = breakup.date.year
    saved.change(it => it.remove_past(year))
  }

  <li>
    <span class="year">
      <b>"{breakup.date.year} "</b>
      {words.breakup(breakup)}
      if not saved.pool.season.has(breakup.in_season(saved.pool.season)) {
        <small class="muted">" Outside this season"</small>
      }
    </span>
    <button class="ghost icon small" aria-label="Remove {breakup.date.year}" on.click={remove()}>
      <Icon name={icons.x}/>
    </button>
  </li>
}

view BlurSetting() {
  <label class="blur">
    <span>"Blur each date by " <b>{saved.pool.blur.with_noun("day", "days")}</b></span>
    <input
      type="range"
      aria-label="Blur"
      min="1"
      max="10"
      value={saved.pool.blur}
      on.input={set_blur(value)}
    />
  </label>
  <p class="muted">
    "The estimate puts a bell curve on each of these dates, with the blur as its standard deviation. The whole bells share 98% equally, and 2% is spread over the season for a spring like no other. What lies outside the season is then dropped, and the rest is scaled to 100%. So a date's pull fades with its distance from the season, and one over five blurs away doesn't count. The estimate knows nothing about this year's weather."
  </p>
}

// The floes are sized by history too, so that the change can be seen.
fn set_blur(days: Blur) {
  saved.change(it => it.blur = days)
  odds.weigh_by(:history)
}
