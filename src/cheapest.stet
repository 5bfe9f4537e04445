// Checks that a choice of subjects needs the fewest new grades, without trying any other choice.
//
// A subject costs a requirement 1 if it takes a new grade, and 0 if it doesn't. Each picked subject
// also has a price, and the rest are free. Suppose that each requirement's pick is its cheapest,
// price included. Any other choice pays at least as much in all, and no more in prices, since the
// picks pay every price. So it pays at least as much in new grades.
import ./eligibility { accepts }
import ./names { Code }
import ./results { Result }
import ./rules { Requirement }

// Requirement i has the subject `picks[i]`. `held[i]` is the result that fills it, or none if it
// takes a new grade.
pub data Assignment { picks: List<Code>, held: List<Result?> }

pub fn Assignment.missing_count(self) -> Size { @held.count(each => each is none) }

// Each requirement has a different one of its subjects, and each grade that's held is good enough.
pub spec fn Assignment.fits(self, requirements: [Requirement]) -> Bool {
  @picks.size == requirements.size
    and @held.size == requirements.size
    and @picks.all_distinct(subject => subject)
    and every i, requirement in requirements {
      requirement.subjects.has(@picks[i])
        and if @held[i] is some(each) {
          each.subject == @picks[i] and Int(each.grade) <= Int(requirement.minimum)
        }
    }
}

pub spec fn Assignment.draws_on(self, available: [Result]) -> Bool {
  every slot in @held {
    if slot is some(each) { available.has(each) }
  }
}

// `used[i]` would fill requirement i, whoever's results they are.
pub spec fn would_fill(used: [Result], requirements: [Requirement]) -> Bool {
  used.size == requirements.size
    and used.all_distinct(each => each.subject)
    and every i in 0..used.size {
      requirements[i].subjects.has(used[i].subject)
        and Int(used[i].grade) <= Int(requirements[i].minimum)
    }
}

pub spec fn new_grades(used: [Result], available: [Result]) -> Int {
  used.count(each => not available.has(each))
}

pub spec fn needs_at_least(count: Int, requirements: [Requirement], available: [Result]) -> Bool {
  every used: List<Result> {
    if would_fill(used, requirements) { new_grades(used, available) >= count }
  }
}

// `prices[i]` is the price of `picks[i]`. If a subject was passed twice, this holds the one that
// comes first in `available`.
pub fn check(
  requirements: [Requirement],
  available: [Result],
  take picks: List<Code>,
  prices: [Int],
) -> Assignment? {
  claim if result is some(found) {
    found.fits(requirements)
      and found.draws_on(available)
      and needs_at_least(found.missing_count(), requirements, available)
  }

  if picks.size != requirements.size or prices.size != requirements.size { return none }
  var held = List<Result?>()
  for i, requirement in requirements {
    invariant held.size == i
    invariant every j in 0..i {
      picks.find(picks[j]) == j and prices[j] >= 0 and requirements[j].subjects.has(picks[j])
    }

    // Each requirement so far has its cheapest subject, price included.
    invariant every j in 0..i {
      costs_at_least(Int(held[j] is none) + prices[j], requirements[j], available, picks, prices)
    }

    if picks.find(picks[i]) != i or prices[i] < 0 { return none }
    if not requirement.subjects.has(picks[i]) { return none }
    best = available.first_where(each => each.subject == picks[i] and accepts(requirement, each))
    paid = Int(best is none) + prices[i]
    if has_cheaper(requirement, paid, available, picks, prices) { return none }
    held.push(best)
  }

  prove needs_at_least(held.count(each => each is none), requirements, available) by {
    prove every used: List<Result> {
      if would_fill(used, requirements) {
        new_grades(used, available) >= held.count(each => each is none)
      }
    } by {
      pays_at_least(used, requirements, available, held, picks, prices, used.size)
      pays_each_price_once(used, picks, prices)
    }
  }

  Assignment { picks, held }
}

// No price is negative, so most requirements pay too little for anything to be cheaper.
fn has_cheaper(
  requirement: Requirement,
  paid: Int,
  available: [Result],
  picks: [Code],
  prices: [Int],
) -> Bool {
  require picks.size == prices.size
  claim result or costs_at_least(paid, requirement, available, picks, prices)

  (paid > 1 and requirement.subjects.any(subject => price_of(subject, picks, prices) < paid - 1))
    or (paid > 0 and available.any(each => {
      accepts(requirement, each) and price_of(each.subject, picks, prices) < paid
    }))
}

fn price_of(subject: Code, picks: [Code], prices: [Int]) -> Int {
  require picks.size == prices.size
  claim result == price(subject, picks, prices)

  at = picks.find(subject) else return 0
  max(prices[at], 0)
}

spec fn price(subject: Code, picks: [Code], prices: [Int]) -> Int {
  at = picks.find(subject) else return 0
  max(prices.get(at) else 0, 0)
}

// However the requirement is filled, with a new grade or with an available one.
spec fn costs_at_least(
  paid: Int,
  requirement: Requirement,
  available: [Result],
  picks: [Code],
  prices: [Int],
) -> Bool {
  (every subject in requirement.subjects { 1 + price(subject, picks, prices) >= paid })
    and every each in available {
      if accepts(requirement, each) { price(each.subject, picks, prices) >= paid }
    }
}

// For the first `count` requirements, another choice pays at least what the picks do.
proof fn pays_at_least(
  used: [Result],
  requirements: [Requirement],
  available: [Result],
  held: [Result?],
  picks: [Code],
  prices: [Int],
  count: Int,
) {
  require would_fill(used, requirements)
  require 0 <= count <= used.size, held.size == used.size, prices.size == used.size
  require every i, requirement in requirements {
    costs_at_least(Int(held[i] is none) + prices[i], requirement, available, picks, prices)
  }

  decreases count
  claim new_grades(used[..count], available)
      + used[..count].sum(each => price(each.subject, picks, prices))
    >= held[..count].count(each => each is none) + prices[..count].sum()

  if count > 0 {
    last = count - 1
    pays_at_least(used, requirements, available, held, picks, prices, last)
  }
}

proof fn pays_each_price_once(used: [Result], picks: [Code], prices: [Int]) {
  require used.all_distinct(each => each.subject)
  require picks.size == prices.size, every each in prices { each >= 0 }
  decreases picks.size
  claim used.sum(each => price(each.subject, picks, prices)) <= prices.sum()

  if picks.size > 0 {
    last = picks.size - 1
    pays_each_price_once(used, picks[..last], prices[..last])
    one_more_price(used, picks, prices)
  }
}

proof fn one_more_price(used: [Result], picks: [Code], prices: [Int]) {
  require used.all_distinct(each => each.subject)
  require picks.size == prices.size > 0, every each in prices { each >= 0 }

  spec last = picks.size - 1

  decreases used.size

  claim used.sum(each => price(each.subject, picks, prices))
    <= used.sum(each => price(each.subject, picks[..last], prices[..last]))
      + if (any each in used { each.subject == picks[last] }) { prices[last] } else { 0 }

  if used.size > 0 { one_more_price(used[..used.size - 1], picks, prices) }
}
