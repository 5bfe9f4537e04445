// Finds the fewest new or better grades that would qualify an applicant for a course.
//
// It isn't enough to fill as many requirements as possible and report the rest. If a C5 in Maths
// fills a choice group while a B3 in Maths is compulsory, then earning the B3 empties the group.
// So every requirement is given a subject of its own, whether or not the applicant has passed it,
// in the way that needs the fewest new grades.
import ./assignment { CostTable }
import ./cheapest { Assignment, needs_at_least, new_grades, would_fill }
import ./combinations { covers, is_permitted }
import ./eligibility { Approval, approve }
import ./names { Code }
import ./results { Result, Sitting, best_first, has_sat }
import ./rules { Course, Requirement, Route }

// `held[i]` is the result that fills the route's requirement i, or none if that one is missing.
pub type Shortfall {
  pub readonly route: Route,
  pub readonly sittings: List<Sitting>,
  pub readonly held: List<Result?>,
  picks: ProofOnly<List<Code>>,
}
  claim is_permitted(@route, @sittings)
  claim Assignment { picks: @picks, held: @held }.fits(@route.requirements)
  claim every slot in @held {
    if slot is some(each) { @sittings.has(each.sitting) }
  }

// It's a route of this course, and the grades that it holds are the applicant's own.
pub spec fn Shortfall.is_for(self, course: Course, results: [Result]) -> Bool {
  course.routes.has(@route) and every slot in @held {
    if slot is some(each) { results.has(each) }
  }
}

// No approval could be had with fewer new or better grades. Only those approvals count that have
// `new_sittings` sittings which the applicant hasn't sat yet, or need nothing new.
pub spec fn Shortfall.is_fewest(
  self,
  course: Course,
  results: [Result],
  new_sittings: Int,
) -> Bool {
  every other: Approval {
    if course.routes.has(other.route) and is_within_reach(other, results, new_sittings) {
      @missing_count() <= new_grades(other.used, results)
    }
  }
}

pub spec fn Shortfall.is_smallest(self, course: Course, results: [Result]) -> Bool {
  @is_for(course, results) and @is_fewest(course, results, new_sittings: 0)
}

spec fn is_within_reach(other: Approval, results: [Result], new_sittings: Int) -> Bool {
  is_permitted(other.route, other.sittings)
    and would_fill(other.used, other.route.requirements)
    and (every each in other.used { other.sittings.has(each.sitting) })
    and (new_grades(other.used, results) == 0
      or other.sittings.count(sitting => has_sat(results, sitting)) + new_sittings
        <= other.sittings.size)
}

pub spec fn Shortfall.has_room_for(self, new_sittings: Int) -> Bool {
  @missing_count() == 0 or @sittings.size + new_sittings <= @route.max_sittings
}

pub fn Shortfall.missing_count(self) -> Size { @held.count(each => each is none) }

// The positions of the requirements that are missing.
spec fn Shortfall.gaps(self) -> [Int] {
  claim result.size == @missing_count() and result.all_distinct(i => i)

  range_list(0, @held.size).filter(i => @held[i] is none)
}

// The missing requirements, each without the subjects that another one has to have.
pub spec fn Shortfall.lacking(self) -> [Requirement] {
  @gaps().map(i => @narrowed(@route.requirements[i]))
}

spec fn Shortfall.narrowed(self, missing: Requirement) -> Requirement {
  Requirement {
    ..missing,
    subjects: missing.subjects.filter(subject => @is_open(subject, missing)),
  }
}

pub fn Shortfall.missing(self) -> List<Requirement> {
  claim result == @lacking()

  var missing = List<Requirement>()
  for i, requirement in @route.requirements {
    invariant missing
      == range_list(0, i).filter(j => @held[j] is none).map(j => @narrowed(@route.requirements[j]))

    if @held[i] is none {
      subjects = requirement.subjects.filter(subject => @is_open(subject, requirement))
      missing.push(Requirement { ..requirement, subjects })
    }
  }

  missing
}

fn Shortfall.is_open(self, subject: Code, missing: Requirement) -> Bool {
  is_used = @held.any(each => each?.subject == subject)

  // Comparing whole requirements is slow, so it's left for the few that have just this subject.
  is_reserved = @route.requirements.any(other => other.subjects == [subject] and other != missing)
  not is_used and not is_reserved
}

// Each missing requirement lists a subject that none of the others needs.
pub proof fn advice_can_be_followed(gap: Shortfall) {
  spec missing = gap.lacking()
  claim missing.size == gap.missing_count()
  claim any subjects: List<Code> {
    subjects.size == missing.size
      and subjects.all_distinct(subject => subject)
      and every j in 0..missing.size { missing[j].subjects.has(subjects[j]) }
  }

  chosen = gap.gaps().map(i => gap.picks[i])
  prove chosen.all_distinct(subject => subject)
  prove every j in 0..missing.size { missing[j].subjects.has(chosen[j]) }
}

// The applicant earns a different subject for each missing requirement, from those that it lists,
// in sittings that may be combined with the ones that are kept. `later` is the results by then.
pub proof fn missing_grades_are_enough(
  gap: Shortfall,
  course: Course,
  earned: [Result],
  sittings: List<Sitting>,
  later: [Result],
) {
  require gap.is_for(course, later) and would_fill(earned, gap.lacking())
  require every each in earned { later.has(each) and sittings.has(each.sitting) }
  require is_permitted(gap.route, sittings), every kept in gap.sittings { sittings.has(kept) }
  claim approve(course, later) is not none

  used = range_list(0, gap.held.size).map(i => gap.held[i] else earned[gap.gaps().find(i) else 0])
  prove would_fill(used, gap.route.requirements)
  prove eligibility.is_valid(Approval { route: gap.route, sittings, used }, course, later)
}

// What the applicant's closest permitted combination lacks.
pub fn smallest(course: Course, results: [Result]) -> Shortfall {
  claim result.is_smallest(course, results)

  search(course, results, new_sittings: 0)
}

// What to pass in one new sitting, which may be of any of `exams`.
pub data Resit { gap: Shortfall, exams: List<Code> }

pub spec fn Resit.is_smallest(self, course: Course, results: [Result]) -> Bool {
  @gap.is_for(course, results)
    and @gap.is_fewest(course, results, new_sittings: 1)
    and every sitting: Sitting {
      // One more sitting, of any of those examinations, may be combined with those that it keeps.
      if @exams.has(sitting.exam) and @gap.missing_count() > 0 {
        is_permitted(@gap.route, @gap.sittings + [sitting])
      }
    }
}

// The new sitting counts toward the course's limit, so it may push an old one out, and then the
// applicant has to pass more than what `smallest` finds missing.
pub fn plan_resit(course: Course, results: [Result]) -> Resit {
  claim result.is_smallest(course, results)

  gap = search(course, results, new_sittings: 1)
  Resit { gap, exams: combinations.exams_that_join(gap.route, gap.sittings) }
}

// `later` is the results once the applicant has earned `added`, in any sittings, old or new.
pub proof fn no_fewer_would_do(
  course: Course,
  results: [Result],
  added: [Result],
  later: [Result],
) {
  require every each in later { results.has(each) or added.has(each) }
  claim if approve(course, later) is not none and smallest(course, results) returns gap {
    added.size >= gap.missing_count()
  }

  if approve(course, later) is some(approval) {
    pigeonhole(approval.used.filter(each => not results.has(each)), each => each, added)
  }
}

pub proof fn no_smaller_resit_would_do(
  course: Course,
  results: [Result],
  added: [Result],
  later: [Result],
) {
  require every each in later { results.has(each) or added.has(each) }
  require every each in added { not has_sat(results, each.sitting) }
  claim if approve(course, later) is not none and plan_resit(course, results) returns plan {
    added.size >= plan.gap.missing_count()
  }

  if approve(course, later) is some(approval) {
    prove is_within_reach(approval, results, 1)
    pigeonhole(approval.used.filter(each => not results.has(each)), each => each, added)
  }
}

// Whatever is missing will take `new_sittings` more sittings. Ties go to the earlier route, and
// then to fewer sittings.
fn search(course: Course, results: [Result], new_sittings: Size) -> Shortfall {
  claim result.is_for(course, results) and result.has_room_for(new_sittings)
  claim result.is_fewest(course, results, new_sittings)

  var best: Shortfall? = none
  for at, route in course.routes {
    invariant every other: Approval {
      if course.routes[..at].has(other.route) and is_within_reach(other, results, new_sittings) {
        is_no_worse(best, new_grades(other.used, results))
      }
    }

    try_route(edit best, course, route, results, new_sittings)
  }

  best else panic("a course has a route, and each route permits the empty combination")
}

spec fn is_no_worse(best: Shortfall?, count: Int) -> Bool {
  best is some(known) and known.missing_count() <= count
}

// Replaces `best` if one of this route's combinations lacks less.
fn try_route(
  edit best: Shortfall?,
  course: Course,
  route: Route,
  results: [Result],
  new_sittings: Size,
) {
  proved require course.routes.has(route)
  proved require if best is some(known) {
    known.is_for(course, results) and known.has_room_for(new_sittings)
  }

  claim if best is some(known) {
    known.is_for(course, results) and known.has_room_for(new_sittings)
  }

  claim if old best is some(earlier) { is_no_worse(best, earlier.missing_count()) }
  claim every other: Approval {
    if other.route == route and is_within_reach(other, results, new_sittings) {
      is_no_worse(best, new_grades(other.used, results))
    }
  }

  costs = CostTable(route.requirements)

  // No combination can do better than all of the sittings together.
  lower_bound = costs.assign(results).missing_count()
  permitted = combinations.permitted(route, results)
  for at, sittings in permitted {
    // What an earlier route found is only ever replaced by something as good.
    invariant if old best is some(earlier) { is_no_worse(best, earlier.missing_count()) }
    invariant every tried in permitted[..at] {
      every other: Approval {
        if other.route == route
            and is_within_reach(other, results, new_sittings)
            and covers(tried, other.sittings, results) {
          is_no_worse(best, new_grades(other.used, results))
        }
      }
    }

    if best is some(known) and known.missing_count() <= lower_bound { return }
    available = best_first(results, sittings)
    found = costs.assign(available)
    missing = found.missing_count()
    prove every other: Approval {
      if other.route == route
          and is_within_reach(other, results, new_sittings)
          and covers(sittings, other.sittings, results) {
        missing <= new_grades(other.used, results)
      }
    } by {
      count_same(other.used, each => not available.has(each), each => not results.has(each))
    }

    if missing > 0 and sittings.size + new_sittings > route.max_sittings { continue }
    if best is some(known) and known.missing_count() <= missing { continue }
    best = Shortfall { route, sittings, held: found.held, picks: proof_only(found.picks) }
  }
}
