import site
import widgets/dialog
import widgets/toasts
import widgets/tooltips
import ./panels/announcement { Announcement }
import ./panels/clock_bar { ClockBar }
import ./panels/join { Join }
import ./panels/past { PastForm, PastList }
import ./panels/report_bar { ReportBar }
import ./panels/result { Result }
import ./panels/sizing { Sizing }
import ./panels/standings_table { StandingsTable }
import ./panels/toolbar { Toolbar }
import ./river/river { River }
import ./state/odds
import ./state/saved
import ./words

const config = site.Config { base: "./" }

view Page() {
  <main>
    if saved.is_unreadable {
      <p class="alert warning" role="alert">
        "The pool that was saved in this browser can't be read, so this is the example."
      </p>
    }
    <div class="sky">
      <header class="masthead">
        <hgroup>
          <p class="eyebrow">
            "The Ice Breakup Pool" if saved.has_example_label { " · A made-up example" }
          </p>
          <h1>{saved.pool.river}</h1>
          <p>
            "{words.days(saved.pool.season)} · Guess the minute the ice goes out. Closest wins."
          </p>
        </hgroup>
        <Toolbar/>
      </header>
      <div class="stage">
        <River/>
        if odds.winners is some(winners) { <Announcement winners={winners}/> }
      </div>
    </div>
    <div class="controls">
      <ClockBar/>
      <Sizing/>
      <ReportBar/>
    </div>
    <div class="panels">
      if saved.pool.has_breakup() { <Result/> } else { <Join/> }
      <StandingsTable/>
      <PastForm/>
      <PastList/>
    </div>
    <dialog.ConfirmDialog/>
    <toasts.ToastList/>
    <tooltips.Tooltips/>
  </main>
}
