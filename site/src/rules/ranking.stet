// The order in which the standings are listed.
import ./standings { Standing }

must not panic

// Those afloat by their guesses, and then the rest, latest guess first.
pub fn afloat_first(everyone: [Standing]) -> List<Standing> {
  claim is_permutation(result, everyone)
  claim every i in 1..result.size { may_precede(result[i - 1], result[i]) }

  everyone.sorted_by(entry => if entry.is_afloat() { (0, entry.guess.minute) } else { (1, -entry.guess.minute) })
}

spec fn may_precede(a: Standing, b: Standing) -> Bool {
  if b.is_afloat() {
    a.is_afloat() and a.guess.minute <= b.guess.minute
  } else {
    a.is_afloat() or a.guess.minute >= b.guess.minute
  }
}
