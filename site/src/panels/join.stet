// The form for a new guess.
import ../entry
import ../state/saved
import ./forms { MinuteField, Problem }

pub view Join() {
  var name = ""
  var typed = ""
  var problem: Text? = none

  fn add() {
    minute = entry.read_field(@typed) else {
      @problem = forms.no_minute
      return
    }

    owner = copy @name
    saved.change(it => it.add_guess(owner, minute)) catch refusal {
      @problem = forms.explain(refusal)
      return
    }

    (@name, @typed, @problem) = ("", "", none)
    Window.focus("new-name")
  }

  <form class="card stack" aria-label="Make a guess" novalidate on.submit={add()}>
    <h2>"Make a guess"</h2>
    <label>
      "Your name" <input id="new-name" maxlength="40" autocomplete="off" value={edit @name}/>
    </label>
    <MinuteField label="Your minute" text={edit @typed}/>
    <Problem message={@problem}/>
    <button class="primary">"Add this guess"</button>
  </form>
}
