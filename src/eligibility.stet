// Decides whether an applicant's results qualify them for a course.
import ./combinations { covers, is_permitted }
import ./matching
import ./names { Code }
import ./results { Result, Sitting, best_first, sittings_of }
import ./rules { Course, Requirement, Route }

// `used[i]` is the result that fills the route's requirement i.
pub data Approval { route: Route, sittings: List<Sitting>, used: List<Result> }

// What it means to qualify.
pub spec fn is_valid(approval: Approval, course: Course, results: [Result]) -> Bool {
  course.routes.has(approval.route)
    and is_permitted(approval.route, approval.sittings)
    and fills_all(approval.used, approval.route.requirements, approval.sittings, results)
}

pub spec fn qualifies(course: Course, results: [Result]) -> Bool {
  any approval: Approval { is_valid(approval, course, results) }
}

// Each requirement has a good enough result from these sittings, and each is in a different
// subject.
pub spec fn fills_all(
  used: [Result],
  requirements: [Requirement],
  sittings: [Sitting],
  results: [Result],
) -> Bool {
  used.size == requirements.size
    and used.all_distinct(each => each.subject)
    and every i in 0..used.size {
      results.has(used[i])
        and sittings.has(used[i].sitting)
        and requirements[i].subjects.has(used[i].subject)
        and Int(used[i].grade) <= Int(requirements[i].minimum)
    }
}

// Tries the routes in the university's order, and for each, the fewest sittings first.
pub fn approve(course: Course, results: [Result]) -> Approval? {
  claim terminates
  claim if result is some(approval) { is_valid(approval, course, results) }

  // Nobody is turned away who could have been approved, by any route, sittings and subjects.
  claim if result is none {
    every other: Approval { not is_valid(other, course, results) }
  }

  for route in course.routes {
    if approve_by(route, results) is some(approval) { return approval }
  }

  none
}

// Entering more results never costs an applicant a course, however poor they are.
pub proof fn more_results_never_hurt(course: Course, fewer: [Result], more: [Result]) {
  require every each in fewer { more.has(each) }
  claim if approve(course, fewer) is not none { approve(course, more) is not none }
}

pub proof fn entry_order_is_ignored(course: Course, a: [Result], b: [Result]) {
  require is_permutation(a, b)
  claim (approve(course, a) is none) == (approve(course, b) is none)
}

fn approve_by(route: Route, results: [Result]) -> Approval? {
  claim if result is some(approval) {
    approval.route == route
      and is_permitted(route, approval.sittings)
      and fills_all(approval.used, route.requirements, approval.sittings, results)
  }

  claim if result is none {
    every other: Approval {
      not (is_permitted(route, other.sittings)
        and fills_all(other.used, route.requirements, other.sittings, results))
    }
  }

  // Most routes fail even with every sitting, and then no combination needs to be tried.
  if fill(route.requirements, sittings_of(results), results) is none { return none }

  permitted = combinations.permitted(route, results)
  for at, sittings in permitted {
    invariant every tried in permitted[..at] {
      every used: List<Result> { not fills_all(used, route.requirements, tried, results) }
    }

    if fill(route.requirements, sittings, results) is some(used) {
      return Approval { route, sittings, used }
    }
  }

  none
}

// If a subject was passed twice, this names the better grade.
fn fill(requirements: [Requirement], sittings: [Sitting], results: [Result]) -> List<Result>? {
  claim if result is some(used) { fills_all(used, requirements, sittings, results) }
  claim if result is none {
    every other: List<Result> { not fills_all(other, requirements, sittings, results) }
  }

  held = best_first(results, sittings)
  options = requirements.map(requirement => passed_subjects(requirement, held))
  picks = matching.find(options) else {
    prove every other: List<Result> { not fills_all(other, requirements, sittings, results) } by {
      prove not matching.is_matching(options, other.map(each => each.subject))
    }

    return none
  }

  var used = List<Result>()
  for i, requirement in requirements {
    invariant used.size == i
    invariant every j in 0..i {
      used[j].subject == picks[j] and held.has(used[j]) and accepts(requirements[j], used[j])
    }

    best = held.first_where(each => each.subject == picks[i] and accepts(requirement, each))
      else panic("each option came from a result")
    used.push(best)
  }

  used
}

fn passed_subjects(requirement: Requirement, held: [Result]) -> List<Code> {
  claim every each in held {
    if accepts(requirement, each) { result.has(each.subject) }
  }

  held.filter(each => accepts(requirement, each)).map(each => each.subject)
}

pub fn accepts(requirement: Requirement, held: Result) -> Bool {
  held.grade.is_at_least(requirement.minimum) and requirement.subjects.has(held.subject)
}
