// The order in which the standings are listed, and the places at the finish.
import ./minutes { Minute }
import ./nearest { distance }
import ./standings { Standing }

must not panic

// Those afloat by their guesses, and then the rest, latest guess first.
pub fn afloat_first(everyone: [Standing]) -> List<Standing> {
  claim is_permutation(result, everyone)
  claim every i in 1..result.size { may_precede(result[i - 1], result[i]) }

  everyone.sorted_by(entry => if entry.is_afloat() {
    (0, entry.guess.minute)
  } else {
    (1, -entry.guess.minute)
  })
}

spec fn may_precede(a: Standing, b: Standing) -> Bool {
  if b.is_afloat() {
    a.is_afloat() and a.guess.minute <= b.guess.minute
  } else {
    a.is_afloat() or a.guess.minute >= b.guess.minute
  }
}

// `miss` is how many minutes the guess is from the breakup.
pub data Placing { standing: Standing, miss: Int, place: Int }

// Everyone by their miss, and then by their guess. Equal misses share a place, as in 1, 1, 3.
pub fn placings(everyone: [Standing], breakup: Minute) -> List<Placing> {
  claim is_permutation(result.map(placing => placing.standing), everyone)
  claim every placing in result {
    placing.miss == distance(placing.standing.guess.minute, breakup)
      and placing.place
        == 1 + everyone.count(other => distance(other.guess.minute, breakup) < placing.miss)
  }

  claim every i in 1..result.size {
    (a, b) = (result[i - 1], result[i])
    a.miss < b.miss or (a.miss == b.miss and a.standing.guess.minute <= b.standing.guess.minute)
  }

  // The harms to rule out: first place for someone who was beaten, or not for someone who wasn't.
  claim every placing in result {
    (placing.place == 1) == every other in everyone {
      distance(placing.standing.guess.minute, breakup) <= distance(other.guess.minute, breakup)
    }
  }

  everyone.sorted_by(entry => (miss_of(entry, breakup), entry.guess.minute)).map(standing => {
    miss = miss_of(standing, breakup)
    Placing { standing, miss, place: 1 + everyone.count(other => miss_of(other, breakup) < miss) }
  })
}

fn miss_of(entry: Standing, breakup: Minute) -> Int { (entry.guess.minute - breakup).abs() }
