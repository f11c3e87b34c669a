// Divides a tip into whole cents, by weight.
import random

// A million dollars is far more than any real tip, and keeps the arithmetic in range.
pub type TipCents = Int where 1 <= it <= 100_000_000
pub type Weight = Int where 0 <= it <= 10_000

// Returns a share for each weight, in the same order.
//
// Each share is rounded down, and what that leaves is carried to the next. The first carry is drawn
// from `seed`, so a share is rounded up about as often as its fraction of a cent calls for. With a
// fixed rule, the same people would get the odd cents of every small tip in a rush.
pub fn by_weight(cents: TipCents, weights: [Weight], seed: u64) -> List<Int> {
  require weights.sum() > 0
  claim result.size == weights.size

  // No cent is lost or made up, and nobody is charged.
  claim result.sum() == cents
  claim every share in result { share >= 0 }

  // Each share is less than a cent from its exact part.
  claim every i in 0..weights.size { is_rounded(result[i], cents * weights[i], weights.sum()) }

  whole: Int = weights.sum(weight => Int(weight))
  var draws = random.new(seed)
  first_carry = draws.below(whole)

  var shares = List<Int>(), carry: Int = first_carry
  for at, weight in weights {
    invariant 0 <= carry < whole and shares.size == at
    invariant shares.sum() * whole + carry == cents * weights[..at].sum() + first_carry
    invariant every i in 0..at {
      shares[i] >= 0 and is_rounded(shares[i], cents * weights[i], whole)
    }

    due = cents * weight + carry
    shares.push(due / whole)
    carry = due % whole
  }

  shares
}

pub spec fn is_rounded(share: Int, numerator: Int, denominator: Int) -> Bool {
  numerator - denominator < share * denominator < numerator + denominator
}
