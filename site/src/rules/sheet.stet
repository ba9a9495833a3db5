// A list of guesses from a sign-up sheet. It's one change to the pool, so each line is judged by
// the pool as it was before the list, and never by what the earlier lines have done.
part of pool

pub const max_name_chars = 40

pub data Signup { name: Name, minute: Minute }

pub data Tally { added: Size, moved: Size, unchanged: Size }

// `at` is the position in the list of a signup that's at fault, if there is one.
pub data SheetRefusal { reason: Refusal, at: Size? = none }

pub fn Pool.enter_sheet(edit self, sheet: [Signup]) -> Tally {
  if @has_breakup() { fail SheetRefusal { reason: :closed } }
  if @are_entries_closed { fail SheetRefusal { reason: :entries_closed } }
  @check_signups(sheet)
  added = sheet.count(signup => not has_name(@guesses, signup.name))
  if @guesses.size + added > max_guesses { fail SheetRefusal { reason: :full } }

  after = with_sheet(@guesses, sheet)
  @check_nobody_returns(after) catch reason {
    fail SheetRefusal { reason, at: @move_that_brings_back(sheet, after) }
  }

  moved = sheet.count(signup => @guesses.any(guess => signup.moves(guess)))
  @guesses = after
  Tally { added, moved, unchanged: sheet.size - added - moved }
}

fn has_name(guesses: [Guess], name: Name) -> Bool {
  guesses.any(guess => guess.name.key == name.key)
}

fn Signup.is_for(self, guess: Guess) -> Bool { @name.key == guess.name.key }

fn Signup.moves(self, guess: Guess) -> Bool { @is_for(guess) and @minute != guess.minute }

fn Pool.check_signups(self, sheet: [Signup]) {
  var seen = Set<Text>()
  for at, signup in sheet {
    @check_signup(signup) catch reason { fail SheetRefusal { reason, at } }
    if not seen.add(signup.name.key) {
      fail SheetRefusal { reason: :listed_twice(signup.name.written), at }
    }
  }
}

// A guess that keeps its minute may be out, or before the report, since a sheet is pasted whole.
fn Pool.check_signup(self, signup: Signup) {
  if signup.name.key.is_empty() { fail Refusal.no_name }
  if signup.name.written.char_count() > max_name_chars { fail Refusal.long_name }
  if not @season.has(signup.minute) { fail Refusal.out_of_season }
  if @guesses.first_where(guess => signup.is_for(guess)) is some(guess) {
    if guess.minute == signup.minute { return }
    @check_movable(guess)
  }

  if @is_before_report(signup.minute) { fail Refusal.guess_before_report }
}

fn with_sheet(guesses: [Guess], sheet: [Signup]) -> List<Guess> {
  var after = List<Guess>()
  after.extend(guesses)
  for signup in sheet {
    if after.find_where(guess => signup.is_for(guess)) is some(index) {
      after[index].minute = signup.minute
    } else {
      after.push(Guess { id: free_id(after), name: signup.name, minute: signup.minute })
    }
  }

  after
}

// The first signup that moves a guess which was keeping out someone who'd come back.
fn Pool.move_that_brings_back(self, sheet: [Signup], after: [Guess]) -> Size? {
  returning = @brought_back(after)
  keepers = @guesses.filter(keeper => returning.any(guess => is_out(guess, [keeper], @report)))
  sheet.find_where(signup => keepers.any(keeper => signup.moves(keeper)))
}
