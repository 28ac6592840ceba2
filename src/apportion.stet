// Divides an amount of money by running time, to the cent.
//
// This gives the same answers as std's `split_by_weights`, whose claims don't say which shares get
// the odd cents.
import ./money { Amount, Money }
import ./running_time { Seconds }

// Whether the amounts add up to `net`, and each is less than a cent from its exact proportion.
pub spec fn is_proportional(amounts: [Money], net: Money, times: [Seconds]) -> Bool {
  whole = times.sum()
  amounts.size == times.size
    and amounts.sum(amount => amount.units) == net.units
    and every i in 0..times.size {
      -whole < amounts[i].units * whole - net.units * times[i] < whole
    }
}

// Whether each amount that was rounded up would have lost more by rounding down than each that
// wasn't, or would have lost the same and comes earlier.
pub spec fn has_fair_odd_cents(amounts: [Money], net: Money, times: [Seconds]) -> Bool {
  whole = times.sum()
  amounts.size == times.size and every i in 0..times.size {
    every j in 0..times.size {
      exact_i = net.units * times[i]
      exact_j = net.units * times[j]
      if amounts[i].units * whole > exact_i and amounts[j].units * whole <= exact_j {
        exact_i % whole > exact_j % whole or (exact_i % whole == exact_j % whole and i < j)
      }
    }
  }
}

// A work's share, rounded down.
data Portion {
  position: Int,
  cents: Int,
  lost: i128,  // The part of a cent that rounding took off, times the whole running time.
}

// The order in which works get the odd cents.
fn comes_before(a: Portion, b: Portion) -> Bool {
  a.lost > b.lost or (a.lost == b.lost and a.position < b.position)
}

pub fn by_time(net: Money, times: [Seconds]) -> List<Money> {
  require times.size > 0
  claim is_proportional(result, net, times)
  claim has_fair_odd_cents(result, net, times)

  // An odd cent never puts a shorter work ahead of a longer one.
  claim every i in 0..times.size {
    every j in 0..times.size {
      if times[i] > times[j] { result[i] >= result[j] }
    }
  }

  var whole: i128 = 0
  for time in times { whole += time }
  prove whole == times.sum()

  portions =
    List.filled_by(times.size, position => round_down(net, position, times[position], whole))

  // What was lost adds up to whole cents, and to fewer of them than there are works.
  proof sum_scaled(times, net.units, time => time, time => net.units * time)
  prove portions.sum(p => p.cents * whole + p.lost) == times.sum(time => net.units * time)
  proof sum_scaled(portions, whole, p => p.cents, p => p.cents * whole)
  prove portions.sum(p => p.cents) * whole + portions.sum(p => p.lost) == net.units * whole
  proof sum_bounds(portions, p => p.lost, 0, whole - 1)
  prove 0 <= portions.sum(p => p.cents) <= net.units
  odd_cents = net.units - portions.sum(portion => portion.cents)
  prove portions.sum(p => p.lost) == odd_cents * whole
  prove 0 <= odd_cents < portions.size

  first_without = at_rank(portions, odd_cents)
  proof only_losers_gain(portions, first_without, whole)
  amounts: List<Money> = portions.map(portion => {
    Amount.units(
      if comes_before(portion, first_without) { portion.cents + 1 } else { portion.cents }
    )
  })

  prove amounts.sum(a => a.units)
    == portions.sum(p => p.cents + if comes_before(p, first_without) { 1 } else { 0 })
  amounts
}

fn round_down(net: Money, position: Int, time: Seconds, whole: i128) -> Portion {
  require time <= whole
  claim result.position == position
  claim result.cents * whole + result.lost == net.units * time and 0 <= result.lost < whole
  claim 0 <= result.cents <= net.units
  claim result.lost == 0 or result.cents < net.units
  claim result.lost == net.units * time % whole

  exact = i128(net.units) * time
  Portion { position, cents: Int(exact / whole), lost: exact % whole }
}

// The portion that has exactly `rank` others before it.
fn at_rank(portions: [Portion], rank: Int) -> Portion {
  proved require 0 <= rank < portions.size, every i, portion in portions { portion.position == i }
  claim portions.count(portion => comes_before(portion, result)) == rank

  var queue = copy portions
  queue.sort_with((a, b) => comes_before(a, b))
  queue[rank]
}

// A share that came out exact gets no odd cent, which would put it a whole cent over.
proof fn only_losers_gain(portions: [Portion], first_without: Portion, whole: Int) {
  require every p in portions { 0 <= p.lost < whole }
  require portions.sum(p => p.lost) == portions.count(p => comes_before(p, first_without)) * whole
  claim every p in portions {
    if comes_before(p, first_without) { p.lost > 0 }
  }

  if first_without.lost <= 0 and portions.size > 0 {
    sum_scaled(
      portions,
      whole - 1,
      p => if comes_before(p, first_without) { 1 } else { 0 },
      p => if comes_before(p, first_without) { whole - 1 } else { 0 },
    )
  }
}
