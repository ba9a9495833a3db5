// The dialog for correcting or removing a guess.
import widgets/dialog
import ../readers/minute_field
import ../rules/name { max_name_chars }
import ../rules/pool { Guess }
import ../state/saved
import ./forms { MinuteField, Problem }

pub view GuessDialog(guess: Guess, on.close) {
  var name = guess.name.written
  var typed = minute_field.text_of(guess.minute)
  var problem: Text? = none

  fn save() {
    (original, owner) = (guess, copy @name)
    @problem = forms.attempt_at(minute_field.read(@typed), minute => {
      saved.change(it => it.change_guess(original, owner, minute))
    })

    if @problem is none { on.close() }
  }

  fn remove() {
    original = copy guess
    @problem = forms.attempt(() => saved.change(it => it.remove_guess(original)))
    if @problem is none { on.close() }
  }

  <dialog.Dialog aria-label="Change a guess" on.close={on.close()}>
    <form novalidate on.submit={save()}>
      <h2>"{guess.name}'s guess"</h2>
      <label>
        "Whose guess" <input maxlength={max_name_chars} autocomplete="off" value={edit @name}/>
      </label>
      <MinuteField label="Their minute" text={@typed} on.enter={@typed = value}/>
      <Problem message={@problem}/>
      <footer>
        <button type="button" class="danger" on.click={remove()}>"Remove"</button>
        <button type="button" on.click={on.close()}>"Cancel"</button>
        <button class="primary">"Save"</button>
      </footer>
    </form>
  </dialog.Dialog>
}
