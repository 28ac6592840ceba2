// Small runs that the tests build on.
import time
import ./money { Money }
import ./run { Agreement, Evening, Holder, Name, Program, Run }
import ./running_time { RunningTime }

pub fn march(day: Int) -> time.Date { time.Date.of(2027, 3, day) else panic("not a day in March") }

pub fn evening(day: Int, take program: Program, receipts: Money) -> Evening {
  Evening { date: march(day), program, receipts }
}

// Dawn lasts 30 minutes, Ember 20, and Folk and Gale 10 each.
pub fn season(take evenings: List<Evening>, take holders: List<Holder> = []) -> Run {
  Run {
    company: "Harbor Ballet",
    currency: "USD",
    permitted_costs: ["sales tax", "card fees"],
    works: Map.of_pairs([
      ("Dawn", RunningTime { seconds: 1800 }),
      ("Ember", RunningTime { seconds: 1200 }),
      ("Folk", RunningTime { seconds: 600 }),
      ("Gale", RunningTime { seconds: 600 }),
    ]),
    evenings,
    holders,
  }
}

// Dawn Passage takes 1,000.00 on one evening, and each of these composers has 10% of it.
pub fn premiere(composers: [Name]) -> Run {
  terms = Agreement { work: "Dawn Passage", role: :composer, percent: 10 }
  Run {
    company: "Harbor Ballet",
    currency: "USD",
    works: Map.of_pairs([("Dawn Passage", RunningTime { seconds: 1800 })]),
    evenings: [evening(5, ["Dawn Passage"], 1000)],
    holders: composers.map(name => Holder { name, agreements: [terms] }),
  }
}
