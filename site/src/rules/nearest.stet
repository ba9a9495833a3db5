// The first rule: every minute belongs to its nearest guess, and exact ties are shared.
//
// The spec functions say that a minute at a time, against every rival. The code gets the same
// answers from just the rivals on either side of a guess.
import ./minutes { Minute, Span }

must not panic

// A minute is cut into this many parts for sharing. Every number up to 16 divides it, so only a
// larger tie is rounded, and then by less than one part.
pub const parts = 720_720

pub spec fn distance(a: Int, b: Int) -> Int { (a - b).abs() }

// Whether a guess wins, alone or in a tie, if the ice goes out at this minute.
pub spec fn wins(guess: Int, rivals: [Minute], minute: Int) -> Bool {
  every rival in rivals { distance(guess, minute) <= distance(rival, minute) }
}

// How many parts of a minute belong to a guess.
pub spec fn fair_share(guess: Int, rivals: [Minute], minute: Int) -> Int {
  tied = rivals.count(rival => distance(rival, minute) == distance(guess, minute))
  if wins(guess, rivals, minute) { parts / (1 + tied) } else { 0 }
}

// A guess, the nearest rival minutes on each side of it, and how many rivals chose each of the
// three.
pub data Position {
  guess: Minute,
  earlier: Minute?,
  later: Minute?,
  rivals_here: Size,
  rivals_earlier: Size,
  rivals_later: Size,
}

pub spec fn Position.is_among(self, rivals: [Minute]) -> Bool {
  (every rival in rivals {
    if rival < @guess { @earlier is some(earlier) and rival <= earlier }
  })
    and (every rival in rivals {
      if rival > @guess { @later is some(later) and later <= rival }
    })
    and (if @earlier is some(earlier) { earlier < @guess and rivals.has(earlier) })
    and (if @later is some(later) { @guess < later and rivals.has(later) })
    and @rivals_here == rivals.count(rival => rival == @guess)
    and @rivals_earlier == rivals.count(rival => @earlier == rival)
    and @rivals_later == rivals.count(rival => @later == rival)
}

pub fn Position.new(guess: Minute, rivals: [Minute]) -> Position {
  claim result.guess == guess and result.is_among(rivals)

  earlier = rivals.filter(rival => rival < guess).max()
  later = rivals.filter(rival => rival > guess).min()
  Position {
    guess,
    earlier,
    later,
    rivals_here: rivals.count(rival => rival == guess),
    rivals_earlier: rivals.count(rival => earlier == rival),
    rivals_later: rivals.count(rival => later == rival),
  }
}

// Within one gap between rivals, the neighbors stay the same and needn't be found again.
pub fn Position.moved_to(self, guess: Minute, rivals: [Minute]) -> Position {
  proved require @is_among(rivals)
  claim result.guess == guess and result.is_among(rivals)

  is_past_later = @later is some(later) and later <= guess
  if @rivals_here > 0 or guess < @guess or is_past_later { return Position(guess, rivals) }
  Position { ..self, guess }
}

// The minutes of a span at which this guess wins. They reach halfway to the rival on each side.
pub fn Position.territory(self, span: Span) -> Span? {
  var first = span.first, last = span.last
  if @earlier is some(earlier) { first = max(first, @guess - (@guess - earlier) / 2) }
  if @later is some(later) { last = min(last, @guess + (later - @guess) / 2) }
  if first <= last { Span { first, last } } else { none }
}

// How many parts this guess gets of a minute that's in its territory.
pub fn Position.share(self, minute: Minute) -> Int {
  mirrored = 2 * minute - @guess
  var winners = 1 + @rivals_here
  if @earlier == mirrored { winners += @rivals_earlier }
  if @later == mirrored { winners += @rivals_later }
  parts / winners
}

pub proof fn territory_is_where_it_wins(
  position: Position,
  rivals: [Minute],
  span: Span,
  minute: Int,
) {
  require position.is_among(rivals) and span.first <= minute <= span.last
  claim wins(position.guess, rivals, minute)
    == (position.territory(span) is some(owned) and owned.first <= minute <= owned.last)
}

pub proof fn share_is_fair(position: Position, rivals: [Minute], minute: Minute) {
  require position.is_among(rivals) and wins(position.guess, rivals, minute)
  claim position.share(minute) == fair_share(position.guess, rivals, minute)
}
