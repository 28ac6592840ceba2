// Works out what one agreement earns over a run.
import time
import ./box_office { Settlement }
import ./money { Money }
import ./run { Agreement, Name }

// What an agreement earns on one evening when its work was performed.
pub data Earning {
  date: time.Date,
  label: Name?,
  share: Money,       // The work's part of the net receipts.
  percentage: Money,  // The agreement's percent of that.
  earned: Money,      // The percentage, or the evening's guarantee if that's more.
}

pub data Royalty {
  agreement: Agreement,
  evenings: List<Earning>,
  percentage: Money,  // The total of the evenings' percentages.
  earned: Money,      // That total, once it has been raised to meet any guarantee that applies.
}

fn was_performed(work: Str, settlement: Settlement) -> Bool {
  settlement.shares.any(share => share.work == work)
}

pub spec fn is_earning(earning: Earning, agreement: Agreement, settlement: Settlement) -> Bool {
  share =
    settlement.shares.sum(each => if each.work == agreement.work { each.amount.units } else { 0 })

  earning.date == settlement.date
    and earning.label == settlement.label
    and earning.share.units == share
    and money.is_nearest(earning.percentage.units, share * agreement.percent.units, 1_000_000)
    and earning.earned == match agreement.guarantee {
      some(:per_evening(least)) => max(earning.percentage, least)
      else => earning.percentage
    }
}

pub spec fn is_royalty(
  royalty: Royalty,
  agreement: Agreement,
  settlements: [Settlement],
  is_final: Bool,
) -> Bool {
  performed =
    settlements.filter(settlement => settlement.shares.any(share => share.work == agreement.work))
  percentage = royalty.evenings.sum(earning => earning.percentage.units)

  royalty.agreement == agreement
    and royalty.evenings.size == performed.size
    and every i in 0..performed.size { is_earning(royalty.evenings[i], agreement, performed[i]) }
    and royalty.percentage.units == percentage
    and royalty.earned.units == match agreement.guarantee {
      none => percentage
      some(:per_evening(_)) => royalty.evenings.sum(earning => earning.earned.units)
      some(:per_run(least)) => if is_final and performed.size > 0 {
        max(percentage, least.units)
      } else {
        percentage
      }
    }
}

spec fn percentage_cents(agreement: Agreement, settlement: Settlement) -> Int {
  claim result >= 0

  share =
    settlement.shares.sum(each => if each.work == agreement.work { each.amount.units } else { 0 })
  money.nearest(share * agreement.percent.units, 1_000_000)
}

// What an agreement earns, with no limit on its size.
pub spec fn cents_earned(agreement: Agreement, settlements: [Settlement], is_final: Bool) -> Int {
  claim result >= 0

  performed =
    settlements.filter(settlement => settlement.shares.any(share => share.work == agreement.work))
  percentage = performed.sum(settlement => percentage_cents(agreement, settlement))

  match agreement.guarantee {
    none => percentage
    some(:per_evening(least)) =>
      performed.sum(settlement => max(percentage_cents(agreement, settlement), least.units))
    some(:per_run(least)) => if is_final and performed.size > 0 {
      max(percentage, least.units)
    } else {
      percentage
    }
  }
}

// A guarantee for the run waits for the final invoice.
pub fn earn(agreement: Agreement, settlements: [Settlement], is_final: Bool) -> Royalty {
  claim if succeeds { is_royalty(result, agreement, settlements, is_final) }
  claim if succeeds {
    result.earned.units == cents_earned(agreement, settlements, is_final)
  }

  claim if settlements.all(settlement => box_office.shares_fit(settlement)) {
    succeeds == money.fits(cents_earned(agreement, settlements, is_final))
  }

  // The company pays nothing for a work that it never danced.
  spec evenings_danced =
    settlements.count(settlement => settlement.shares.any(share => share.work == agreement.work))
  claim if succeeds and evenings_danced == 0 { result.earned == 0 }

  // A holder never gets less than the percentage, or less than was guaranteed.
  claim if succeeds { result.earned >= result.percentage }
  claim if succeeds and agreement.guarantee is some(:per_evening(least)) {
    result.earned.units >= least.units * evenings_danced
  }

  claim if succeeds and agreement.guarantee is some(:per_run(least)) and evenings_danced > 0 {
    if is_final { result.earned >= least } else { result.earned == result.percentage }
  }

  performed = settlements.filter(settlement => was_performed(agreement.work, settlement))
  evenings = performed.map(settlement => earn_on_evening(agreement, settlement))
  spec each_evening = if agreement.guarantee is some(:per_evening(least)) { least.units } else { 0 }
  prove every i in 0..performed.size {
    evenings[i].percentage.units == percentage_cents(agreement, performed[i])
      and evenings[i].earned.units == max(percentage_cents(agreement, performed[i]), each_evening)
  }

  prove evenings.sum(earning => earning.percentage.units)
    == performed.sum(settlement => percentage_cents(agreement, settlement))
  prove evenings.sum(earning => earning.earned.units)
    == performed.sum(settlement => max(percentage_cents(agreement, settlement), each_evening))
  proof sum_le(evenings, earning => earning.percentage.units, earning => earning.earned.units)

  prove evenings.sum(earning => earning.earned.units)
    <= cents_earned(agreement, settlements, is_final)

  percentage = money.total(evenings.map(earning => earning.percentage))
  var earned = money.total(evenings.map(earning => earning.earned))
  if is_final and agreement.guarantee is some(:per_run(least)) and not evenings.is_empty() {
    earned = max(earned, least)
  }

  proof sum_bounds(evenings, earning => earning.earned.units, each_evening, Int.max_value())

  Royalty { agreement, evenings, percentage, earned }
}

fn earn_on_evening(agreement: Agreement, settlement: Settlement) -> Earning {
  claim if succeeds { is_earning(result, agreement, settlement) }
  claim if succeeds {
    result.percentage.units == percentage_cents(agreement, settlement)
  }

  claim if box_office.shares_fit(settlement) { succeeds }

  // A work that's danced twice in an evening has two shares.
  shares = settlement.shares.filter(share => share.work == agreement.work)
  share = money.total(shares.map(each => each.amount))
  percentage = money.percent_of(share, agreement.percent)
  least: Money = if agreement.guarantee is some(:per_evening(amount)) { amount } else { 0 }

  Earning {
    date: settlement.date,
    label: settlement.label,
    share,
    percentage,
    earned: max(percentage, least),
  }
}
