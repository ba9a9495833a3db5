// The organizer's buttons, at the top of the page.
import icons { Icon }
import ../icon_button { IconButton }
import ../state/saved
import ../state/sharing
import ../words
import ./new_pool_dialog { NewPoolDialog }
import ./settings_dialog { SettingsDialog }

type Dialog = settings | new_pool

pub view Toolbar() {
  var open: Dialog? = none

  <div class="row toolbar">
    <IconButton
      label="Undo"
      icon={icons.undo_2}
      disabled={not saved.can_undo}
      on.click={saved.undo_change()}
    />
    <IconButton
      label="Redo"
      icon={icons.redo_2}
      disabled={not saved.can_redo}
      on.click={saved.redo_change()}
    />
    <button aria-label="Share" on.click={sharing.copy_link()}>
      <Icon name={icons.link}/><span class="wide-only">"Share"</span>
    </button>
    <button aria-label="Settings" on.click={@open = :settings}>
      <Icon name={icons.settings_2}/><span class="wide-only">"Settings"</span>
    </button>
    <button on.click={@open = :new_pool}>
      <Icon name={icons.plus}/>
      if saved.has_example_label { "Start your own" } else { "New pool" }
    </button>
    if saved.kept_pool is some(kept) {
      <button class="bring-back" data-tip={words.days(kept.season)} on.click={saved.bring_back()}>
        <Icon name={icons.arrow_left_right}/><span>"Bring back {kept.river}"</span>
      </button>
    }
  </div>
  if @open == :settings { <SettingsDialog on.close={@open = none}/> }
  if @open == :new_pool { <NewPoolDialog on.close={@open = none}/> }
}
