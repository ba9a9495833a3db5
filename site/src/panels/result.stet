// Takes the place of the form for guesses, once the ice has gone out.
import icons { Icon }
import ../rules/standings { Standing }
import ../state/odds
import ../state/saved
import ../words

pub view Result() {
  <section class="card stack result" aria-label="Result">
    if saved.pool.is_over() {
      <Winners/>
    } else {
      <h2>"Guessing is closed"</h2>
      <p>"The ice has already gone out, and this is a replay."</p>
    }
    <button on.click={saved.change(it => it.forget_breakup())}>"It was a false alarm"</button>
  </section>
}

view Winners() {
  <Icon name={icons.trophy} class="trophy"/>
  if odds.winners is some(winners) {
    <h2>
      "{words.names(in_joining_order(winners.people))} "
      if winners.people.size == 1 { "has" } else { "share" }
      " the bragging rights"
    </h2>
    <p>{words.accuracy(winners.miss)}</p>
  } else {
    <h2>"Nobody made a guess"</h2>
  }
}

// This card names people as the clock's news does, and not by their guesses.
fn in_joining_order(people: [Standing]) -> List<Standing> {
  ids = Set.of(people.map(standing => standing.guess.id))
  odds.everyone.filter(standing => ids.has(standing.guess.id))
}
