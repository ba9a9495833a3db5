// The dialog that changes this pool's river and season.
import ../rules/pool { Pool, Refusal }
import ../state/saved
import ./forms
import ./river_form { Draft, RiverForm, Settings }

pub view SettingsDialog(on.close) {
  var opened_with = settings_of(saved.pool)
  var problem: Text? = none

  fn save(chosen: Settings) {
    change_settings(@opened_with, chosen) catch failure {
      @problem = match failure {
        StaleSettings(_) => "These settings have been changed in another tab. Open them again."
        Refusal(refusal) => forms.explain(refusal)
      }

      return
    }

    on.close()
  }

  <RiverForm
    title="River and season"
    accept="Save"
    proposed={Draft(@opened_with.river, @opened_with.season)}
    problem={edit @problem}
    on.accept={save(value)}
    on.close={on.close()}
  />
}

fn settings_of(pool: Pool) -> Settings { Settings { river: pool.river, season: pool.season } }

data StaleSettings {}

// The dialog saves every field, so it's refused if what it started from is out of date.
fn change_settings(opened_with: Settings, chosen: Settings) {
  saved.change(it => {
    if settings_of(it) != opened_with { fail StaleSettings {} }
    it.set_season(chosen.season)
    it.river = chosen.river
  })
}
