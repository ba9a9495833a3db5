// The organizer's buttons, at the top of the page.
import icons { Icon }
import ../icon_button { IconButton }
import ../state/saved

pub view Toolbar() {
  <div class="row toolbar">
    <IconButton
      label="Undo"
      icon={icons.undo_2}
      disabled={not saved.can_undo}
      on.click={saved.undo_change()}
    />
    <IconButton
      label="Redo"
      icon={icons.redo_2}
      disabled={not saved.can_redo}
      on.click={saved.redo_change()}
    />
  </div>
}
