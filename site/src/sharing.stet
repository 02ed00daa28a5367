// How one pull of the winch is divided among the spans.

// A span's give is how readily it stretches. As with springs in a row, it's the inverse of the
// span's stiffness, so a span that's twice as stiff takes half as much of a pull.
pub table Stiffness | value: Size | give: Size {
  soft              | 1           | 4
  firm              | 2           | 2
  stiff             | 4           | 1
}

claim every stiffness: Stiffness { stiffness.value * stiffness.give == 4 }

// Divides a pull in proportion to the gives. A clamped span is passed with a give of 0.
pub fn share(pull: Size, gives: [Size]) -> List<Int> {
  require gives.sum() > 0
  claim result.size == gives.size
  claim result.sum() == pull
  claim every i in 0..gives.size { result[i] >= 0 and (gives[i] > 0 or result[i] == 0) }
  claim every i in 0..gives.size { is_fair(result[i], pull, gives[i], gives.sum()) }

  total = gives.sum()

  // What one span loses to rounding is carried over to the next, so that none of the pull is lost.
  var shares = List<Int>(), carry = 0
  for at, give in gives {
    invariant 0 <= carry < total and shares.size == at
    invariant shares.sum() * total + carry == pull * gives[..at].sum()
    invariant every i in 0..at { shares[i] >= 0 and (gives[i] > 0 or shares[i] == 0) }

    due = pull * give + carry
    shares.push(due / total)
    carry = due % total
  }

  shares
}

// Whether a share is less than one unit away from the exact `pull * give / total`.
pub spec fn is_fair(taken: Int, pull: Int, give: Int, total: Int) -> Bool {
  -total < taken * total - pull * give < total
}
