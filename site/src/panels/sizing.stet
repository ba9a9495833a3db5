// The switch between the two estimates.
import ../state/odds { Weighting }
import ../state/saved

pub view Sizing() {
  <div class="sizing">
    <div class="segmented" role="group" aria-label="Size the floes">
      for choice in Weighting.all {
        <button aria-pressed={choice == odds.weighting} on.click={odds.weigh_by(choice)}>
          {choice.label}
        </button>
      }
    </div>
    <p class="muted">{explain(odds.weighting, saved.pool.past.size, odds.years_counted)}</p>
  </div>
}

fn explain(weighting: Weighting, years: Int, counted: Int) -> Text {
  match weighting {
    :time =>
      "Each floe covers the minutes when its owner would win, and every minute counts the same."
    :history if years == 0 =>
      "There are no past breakups yet, so every minute still counts the same."
    :history if counted == 0 =>
      "No past breakup is near this season, so every minute still counts the same."
    :history => "The ice is broadest where it's likeliest to go, judging by {counted.with_noun("past breakup", "past breakups")}. Each one in the season is a stone on the bank."
  }
}
