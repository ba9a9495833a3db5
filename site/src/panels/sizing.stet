// The switch between the two estimates.
import ../state/odds { Weighting }
import ../state/saved

pub view Sizing() {
  <div class="sizing">
    <div class="segmented" role="group" aria-label="Size the floes">
      for choice in Weighting.all {
        <button aria-pressed={choice == odds.weighting} on.click={odds.weigh_by(choice)}>
          {choice.label}
        </button>
      }
    </div>
    <p class="muted">{explain(odds.weighting, saved.pool.past.size)}</p>
  </div>
}

fn explain(weighting: Weighting, years: Int) -> Text {
  match weighting {
    :time =>
      "Each floe covers the minutes when its owner would win, and every minute counts the same."
    :history if years == 0 =>
      "There are no past breakups yet, so every minute still counts the same."
    :history => "The ice is broadest where it's likeliest to go, judging by {years.with_noun("past breakup", "past breakups")}: the stones on the bank."
  }
}
