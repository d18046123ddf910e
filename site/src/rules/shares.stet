// How a junction divides what reaches it among its ways out.
import ./rock { Amount }

pub const most_ease = 4_000_000

// How readily water takes a route, compared with the others from the same junction.
pub type Ease = Int where 1 <= it <= most_ease

// Divides `amount` in proportion to `eases`. What rounding leaves over takes the easiest route.
pub fn divide(amount: Amount, eases: [Ease]) -> List<Amount> {
  require eases.size > 0
  claim result.size == eases.size
  claim result.sum() == amount

  // An easier route never gets less than a harder one.
  claim every a in 0..eases.size {
    every b in 0..eases.size {
      if eases[a] > eases[b] { result[a] >= result[b] }
    }
  }

  // No route is starved. Each gets at least its exact share, rounded down.
  claim every route, ease in eases { result[route] >= amount * ease / eases.sum() }

  total = eases.sum()
  var shares = List<Amount>(), left_over = amount, easiest = 0
  for route, ease in eases {
    invariant shares.size == route and shares.sum() + left_over == amount
    invariant every k in 0..route { shares[k] == amount * eases[k] / total }
    invariant 0 <= easiest < eases.size and every k in 0..route { eases[k] <= eases[easiest] }

    share = amount * ease / total
    shares.push(share)
    left_over -= share
    if ease > eases[easiest] { easiest = route }
  }

  shares[easiest] += left_over
  shares
}
