// Which of an applicant's sittings may count together.
import ./names { Code }
import ./results { Result, Sitting, has_sat, sittings_of }
import ./rules { Route }

pub spec fn is_permitted(route: Route, sittings: [Sitting]) -> Bool {
  sittings.size <= route.max_sittings and any group in route.exam_groups {
    every sitting in sittings { group.has(sitting.exam) }
  }
}

// Every result that `chosen` would bring in, `combination` does too, and with no more sittings than
// those of `chosen` that have been sat.
pub spec fn covers(combination: [Sitting], chosen: [Sitting], results: [Result]) -> Bool {
  combination.size <= chosen.count(sitting => has_sat(results, sitting)) and every each in results {
    if chosen.has(each.sitting) { combination.has(each.sitting) }
  }
}

// Lists the combinations with the fewest sittings first, beginning with the empty one.
pub fn permitted(route: Route, results: [Result]) -> List<List<Sitting>> {
  claim every combination in result { is_permitted(route, combination) }
  claim every chosen: List<Sitting> {
    if is_permitted(route, chosen) {
      any combination in result { covers(combination, chosen, results) }
    }
  }

  sittings = sittings_of(results)
  candidates = subsets(sittings, route.max_sittings)
  found = candidates.filter(subset => has_one_group(route, subset)).sorted_by(subset => subset.size)

  prove every chosen: List<Sitting> {
    if is_permitted(route, chosen) {
      any combination in found { covers(combination, chosen, results) }
    }
  } by {
    shared = common(sittings, chosen)
    pigeonhole(shared, sitting => sitting, chosen)
    pigeonhole(shared, sitting => sitting, chosen.filter(sitting => has_sat(results, sitting)))
    prove candidates.has(shared)
    prove is_permitted(route, shared)
    prove found.has(shared)
  }

  found
}

// The examinations that may count together with these sittings.
pub fn exams_that_join(route: Route, sittings: [Sitting]) -> List<Code> {
  claim every exam: Code {
    result.has(exam) == any group in route.exam_groups {
      group.has(exam) and every sitting in sittings { group.has(sitting.exam) }
    }
  }

  groups = route.exam_groups.filter(group => are_all_in(group, sittings))
  Set.of(groups.flat_map(group => group)).keys()
}

fn has_one_group(route: Route, sittings: [Sitting]) -> Bool {
  route.exam_groups.any(group => are_all_in(group, sittings))
}

fn are_all_in(group: [Code], sittings: [Sitting]) -> Bool {
  sittings.all(sitting => group.has(sitting.exam))
}

fn subsets(sittings: [Sitting], max_size: Size) -> List<List<Sitting>> {
  claim terminates
  claim every subset in result { subset.size <= max_size }
  claim every chosen: List<Sitting> {
    if common(sittings, chosen).size <= max_size { result.has(common(sittings, chosen)) }
  }

  if sittings.is_empty() or max_size == 0 { return [[]] }
  earlier = sittings[..sittings.size - 1]
  last = sittings[sittings.size - 1]

  // allow(deep-input): there's one level for each of an applicant's sittings.
  subsets(earlier, max_size) + subsets(earlier, max_size - 1).map(subset => subset + [last])
}

// Those of `sittings` that are among the chosen, in the order that `subsets` gives them.
spec fn common(sittings: [Sitting], chosen: [Sitting]) -> [Sitting] {
  sittings.filter(sitting => chosen.has(sitting))
}
