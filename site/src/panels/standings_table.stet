// Everyone's guess, their minutes and their chances, as a table.
import fields
import icons { Icon }
import extra/data_table
import ../river/flag
import ../rules/minutes { Minute, Span }
import ../rules/pool { Guess }
import ../rules/ranking
import ../rules/standings { Standing }
import ../state/newcomer
import ../state/odds
import ../state/saved
import ../words
import ./guess_dialog { GuessDialog }

data Row {
  id: Size,
  name: Text,
  hue: Int,
  guess: Minute,
  owned: Int,
  first: Minute,
  last: Minute,
  shared_with: Text,
  is_afloat: Bool,
  by_time: F64,
  by_history: F64,
  place: Int? = none,
  miss: Int? = none,
}

pub Row is fields.Fields

fn row_for(standing: Standing) -> Row {
  Standing { guess, territory, by_time, by_history, .. } = standing
  others = odds.sharers_of(guess.minute).filter(other => other.id != guess.id)
  Row {
    id: guess.id,
    name: guess.name.written,
    hue: flag.hue(guess),
    guess: guess.minute,
    owned: territory.size(),
    first: territory.first,
    last: territory.last,
    shared_with: words.owners(others),
    is_afloat: standing.is_afloat(),
    by_time,
    by_history,
  }
}

fn columns_for(is_over: Bool) -> List<data_table.Column> {
  var columns: List<data_table.Column> = [data_table.column("name", "Name")]
  if is_over {
    columns.push(data_table.column("place", "Place", width: 76, numeric: true))
    columns.push(data_table.column("miss", "Off by", width: 112, numeric: true))
  }

  columns.extend([
    data_table.column("guess", "Guess", width: 150),
    data_table.column("owned", "Time owned", width: if is_over { 150 } else { 260 }),
    data_table.column("by_time", "By time", width: 100, numeric: true),
    data_table.column("by_history", "By history", width: 116, numeric: true),
  ])
  if not is_over { columns.push(data_table.actions_column("Change")) }
  columns
}

pub view StandingsTable() {
  var editing: Guess? = none

  live is_over = saved.pool.is_over()
  live rows = if @is_over {
    odds.placings.map(placing => Row {
      ..row_for(placing.standing),
      place: placing.place,
      miss: placing.miss,
    })
  } else {
    ranking.afloat_first(odds.everyone).map(row_for)
  }

  live columns = columns_for(@is_over)
  live table = data_table.table(@rows, row => "{row.id}", @columns)

  <section class="standings">
    <h2>
      if @is_over { "Everyone's places" } else { "Everyone's chances" }
    </h2>
    <data_table.Table
      table={@table}
      label="Standings"
      empty={
        if saved.pool.has_breakup() {
          "Nobody guessed before the ice went out."
        } else if newcomer.is_invited {
          "The river is all one sheet of ice. Add the first guess to crack it."
        } else {
          "The river is all one sheet of ice."
        }
      }
    >
      view cell(row, field) {
        <Cell
          row={row}
          field={field}
          on.edit={@editing = saved.pool.guesses.first_where(guess => guess.id == row.id)}
        />
      }
    </data_table.Table>
    if @rows.size > 10 or @table.page_count > 1 { <data_table.Footer table={@table}/> }
    <p class="muted">
      "Every minute belongs to its nearest guess, and an exact tie is shared. The chances count only the minutes that the clock hasn't passed."
    </p>
    if @editing is some(guess) {
      <GuessDialog key={guess.id} guess={guess} on.close={@editing = none}/>
    }
  </section>
}

view Cell(row: Row, field: Str, on.edit) {
  match field {
    "name" => <span class="name" class.out={not row.is_afloat}>
      <span class="swatch" style.background-color="oklch(0.58 0.15 {row.hue})"></span>
      <b>{row.name}</b>
      if not row.is_afloat { <span class="badge">"Downstream"</span> }
    </span>
    "place" => if row.place is some(place) { <b class="place">"{place}"</b> }
    "miss" => if row.miss is some(miss) { <span class="miss">{words.length(miss)}</span> }
    "guess" => <span class="guess">
      {words.minute(row.guess)}
      if row.shared_with != "" { <small>" Shared with {row.shared_with}"</small> }
    </span>
    "owned" => <span class="owned">
      "{words.length(row.owned)} "
      <small>{words.span(Span { first: row.first, last: row.last })}</small>
    </span>
    "by_time" => <Chance chance={row.by_time} weighting={:time}/>
    "by_history" => <Chance chance={row.by_history} weighting={:history}/>
    else => if not saved.pool.has_breakup() {
      <button class="ghost icon small" aria-label="Change {row.name}'s guess" on.click={on.edit()}>
        <Icon name={icons.pencil}/>
      </button>
    }
  }
}

view Chance(chance: F64, weighting: odds.Weighting) {
  <span class="figure by-{weighting.name}" class.displayed={weighting == odds.weighting}>
    {words.percent(chance)}
  </span>
}
