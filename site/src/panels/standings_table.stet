// Everyone's guess, their minutes and their chances, as a table.
import fields
import icons { Icon }
import extra/data_table
import ../river/flag
import ../rules/minutes { Minute, Span }
import ../rules/pool { Guess }
import ../rules/ranking
import ../rules/standings { Standing }
import ../state/newcomer
import ../state/odds
import ../state/saved
import ../words
import ./guess_dialog { GuessDialog }

data Row {
  id: Size,
  name: Text,
  hue: Int,
  guess: Minute,
  owned: Int,
  first: Minute,
  last: Minute,
  twins: Text,
  is_afloat: Bool,
  by_time: F64,
  by_history: F64,
}

pub Row is fields.Fields

fn row_for(standing: Standing, everyone: [Standing]) -> Row {
  Standing { guess, territory, by_time, by_history, .. } = standing
  twins =
    everyone.filter(other => other.guess.minute == guess.minute and other.guess.id != guess.id)
  Row {
    id: guess.id,
    name: guess.name.written,
    hue: flag.hue(guess),
    guess: guess.minute,
    owned: territory.size(),
    first: territory.first,
    last: territory.last,
    twins: words.list(twins.map(twin => twin.guess.name.written)),
    is_afloat: standing.is_afloat(),
    by_time,
    by_history,
  }
}

pub view StandingsTable() {
  var editing: Guess? = none

  live rows = ranking.afloat_first(odds.everyone).map(standing => row_for(standing, odds.everyone))
  live columns = [
    data_table.column("name", "Name"),
    data_table.column("guess", "Guess", width: 150),
    data_table.column("owned", "Time owned", width: 260),
    data_table.column("by_time", "By time", width: 100, numeric: true),
    data_table.column("by_history", "By history", width: 116, numeric: true),
    data_table.actions_column("Change"),
  ]
  live table = data_table.table(@rows, row => "{row.id}", @columns)

  <section class="standings">
    <h2>"Everyone's chances"</h2>
    <data_table.Table
      table={@table}
      label="Standings"
      empty={
        if saved.pool.has_breakup() {
          "Nobody guessed before the ice went out."
        } else if newcomer.is_invited {
          "The river is all one sheet of ice. Add the first guess to crack it."
        } else {
          "The river is all one sheet of ice."
        }
      }
    >
      view cell(row, field) {
        <Cell
          row={row}
          field={field}
          on.edit={@editing = saved.pool.guesses.first_where(guess => guess.id == row.id)}
        />
      }
    </data_table.Table>
    if @rows.size > 10 or @table.page_count > 1 { <data_table.Footer table={@table}/> }
    <p class="muted">
      "Every minute belongs to its nearest guess, and an exact tie is shared. The chances count only the minutes that the clock hasn't passed."
    </p>
    if @editing is some(guess) {
      <GuessDialog key={guess.id} guess={guess} on.close={@editing = none}/>
    }
  </section>
}

view Cell(row: Row, field: Str, on.edit) {
  match field {
    "name" => <span class="name" class.out={not row.is_afloat}>
      <span class="swatch" style.background-color="oklch(0.58 0.15 {row.hue})"></span>
      <b>{row.name}</b>
      if not row.is_afloat { <span class="badge">"Downstream"</span> }
    </span>
    "guess" => <span class="guess">
      {words.minute(row.guess)}
      if row.twins != "" { <small>" Shared with {row.twins}"</small> }
    </span>
    "owned" => <span class="owned">
      "{words.length(row.owned)} "
      <small>{words.span(Span { first: row.first, last: row.last })}</small>
    </span>
    "by_time" => <Chance chance={row.by_time} weighting={:time}/>
    "by_history" => <Chance chance={row.by_history} weighting={:history}/>
    else => if not saved.pool.has_breakup() {
      <button class="ghost icon small" aria-label="Change {row.name}'s guess" on.click={on.edit()}>
        <Icon name={icons.pencil}/>
      </button>
    }
  }
}

view Chance(chance: F64, weighting: odds.Weighting) {
  <span class="figure by-{weighting.name}" class.displayed={weighting == odds.weighting}>
    {words.percent(chance)}
  </span>
}
