// The form for a whole list of guesses.
import ../rules/pool { Guess, ListRefusal, Tally }
import ../readers/dates { Flaw }
import ../readers/guess_list { Line, Misreading }
import ../state/saved
import ./forms { Problem }

const sample_line = "Di, April 6, 3:20 pm"

// The form goes when entries close or the ice goes out, and a long list shouldn't go with it.
var typed = ""

// What a list did, and the guesses that it left.
data Outcome { tally: Tally, guesses: List<Guess> }

pub view PasteList() {
  var problem: Text? = none
  var outcome: Outcome? = none

  fn enter() {
    lines = guess_list.lines_of(@typed)
    tally = saved.change(it => it.enter_list(guess_list.read_lines(lines, it.season))) catch e {
      @problem = match e {
        Misreading(misreading) => blame(misreading.line, explain(misreading.flaw))
        ListRefusal(refusal) =>
          blame(refusal.at.map(at => lines[at]), forms.explain(refusal.reason))
      }

      return
    }

    (@typed, @problem, @outcome) = ("", none, Outcome { tally, guesses: saved.pool.guesses })
    Window.focus("list")
  }

  // The count goes once it's out of date, as it is after Undo.
  task forget_outcome {
    restart on @typed, saved.pool.guesses

    if @typed != "" or @outcome?.guesses != saved.pool.guesses { @outcome = none }
  }

  <form class="card stack" aria-label="Paste a list" on.submit={enter()}>
    <h2>"Paste a list"</h2>
    <label>
      "Guesses, one on each line"
      <textarea
        id="list"
        rows="3"
        spellcheck="false"
        placeholder={sample_line}
        value={edit @typed}
        on.input={@problem = none}
      ></textarea>
    </label>
    <small class="muted">"A name that's already in the pool moves that guess."</small>
    <Problem message={@problem}/>
    <div role="status">
      if @outcome?.tally is some(tally) {
        <p class="alert success">
          "{tally.added} added, {tally.moved} moved, {tally.unchanged} unchanged."
        </p>
      }
    </div>
    <button disabled={@typed.is_blank()}>"Enter these guesses"</button>
  </form>
}

fn explain(flaw: Flaw) -> Text {
  match flaw {
    :unreadable => "That isn't a name, a date and a time, like “{sample_line}”."
    :no_time => "A guess needs a time too, like 3:20 pm."
    :has_seconds => "A guess is a whole minute, so its seconds can only be 00."
  }
}

fn blame(line: Line?, reason: Str) -> Text {
  at_fault = line else return "Nothing was entered. {reason}"
  "Nothing was entered, because of line {at_fault.number}, “{at_fault.text.trim()}”. {reason}"
}
