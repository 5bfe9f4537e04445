// Finds the fewest new or better grades that would qualify an applicant for a course.
//
// It isn't enough to fill as many requirements as possible and report the rest. If a C5 in Maths
// fills a choice group while a B3 in Maths is compulsory, then earning the B3 empties the group.
// So every requirement is given a subject of its own, whether or not the applicant has passed it,
// in the way that needs the fewest new grades.
import ./assignment { CostTable }
import ./combinations
import ./names { Code }
import ./results { Result, Sitting, best_first }
import ./rules { Course, Requirement, Route }

// `held[i]` is the result that fills the route's requirement i, or none if that one is missing.
pub data Shortfall { route: Route, sittings: List<Sitting>, held: List<Result?> }

pub fn Shortfall.missing_count(self) -> Size { @held.count(each => each is none) }

// The missing requirements, each without the subjects that another one has to have.
pub fn Shortfall.missing(self) -> List<Requirement> {
  var missing = List<Requirement>()
  for i, requirement in @route.requirements {
    if @held[i] is none {
      missing.push(Requirement { ..requirement, subjects: @open_subjects(requirement) })
    }
  }

  missing
}

fn Shortfall.open_subjects(self, missing: Requirement) -> List<Code> {
  missing.subjects.filter(subject => {
    is_used = @held.any(each => each?.subject == subject)
    is_reserved = @route.requirements.any(other => other != missing and other.subjects == [subject])
    not is_used and not is_reserved
  })
}

// What the applicant's closest permitted combination lacks.
pub fn smallest(course: Course, results: [Result]) -> Shortfall {
  search(course, results, new_sittings: 0)
}

// What to pass in one new sitting, which may be of any of `exams`.
pub data Resit { gap: Shortfall, exams: List<Code> }

// The new sitting counts toward the course's limit, so it may push an old one out, and then the
// applicant has to pass more than what `smallest` finds missing.
pub fn plan_resit(course: Course, results: [Result]) -> Resit {
  gap = search(course, results, new_sittings: 1)
  Resit { gap, exams: combinations.exams_that_join(gap.route, gap.sittings) }
}

// Whatever is missing will take `new_sittings` more sittings. Ties go to the earlier route, and
// then to fewer sittings.
fn search(course: Course, results: [Result], new_sittings: Size) -> Shortfall {
  var best: Shortfall? = none
  for route in course.routes {
    costs = CostTable(route.requirements)

    // No combination can do better than all of the sittings together.
    lower_bound = costs.assign(results).missing_count()
    for sittings in combinations.permitted(route, results) {
      if best is some(known) and known.missing_count() <= lower_bound { break }
      held = costs.assign(best_first(results, sittings)).held
      missing = held.count(each => each is none)
      if missing > 0 and sittings.size + new_sittings > route.max_sittings { continue }
      if best is some(known) and known.missing_count() <= missing { continue }
      best = Shortfall { route, sittings, held }
    }
  }

  best else panic("a course has a route, and each route permits the empty combination")
}
