// Takes the place of the form for guesses, once the ice has gone out.
import icons { Icon }
import ../state/odds
import ../state/saved
import ../words

pub view Result() {
  <section class="card stack result" aria-label="Result">
    if saved.pool.is_over() {
      <Winners/>
    } else {
      <h2>"Guessing is closed"</h2>
      <p>"The ice has already gone out, and this is a replay."</p>
    }
    <button on.click={saved.change(it => it.forget_breakup())}>"It was a false alarm"</button>
  </section>
}

view Winners() {
  <Icon name={icons.trophy} class="trophy"/>
  if odds.afloat.first() is some(winner) {
    <h2>
      "{words.names(odds.afloat)} "
      if odds.afloat.size == 1 { "has" } else { "share" }
      " the bragging rights"
    </h2>
    <p>{words.accuracy((winner.guess.minute - saved.pool.clock).abs())}</p>
  } else {
    <h2>"Nobody made a guess"</h2>
  }
}
