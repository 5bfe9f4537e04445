// Gives each requirement a subject of its own. Taking the first subject that fits isn't enough,
// since a later requirement may need it, so this is bipartite matching by augmenting paths.
//
// Throughout, `options[i]` is the subjects that could fill requirement i, and `picks[i]` is the one
// that does.
import ./names { Code }

pub spec fn is_matching(options: [List<Code>], picks: [Code]) -> Bool {
  picks.size == options.size and fills_first(options, picks)
}

// The first requirements each have one of their options, and no two have the same.
spec fn fills_first(options: [List<Code>], picks: [Code]) -> Bool {
  picks.size <= options.size
    and picks.all_distinct(subject => subject)
    and every i in 0..picks.size { options[i].has(picks[i]) }
}

// Some requirement holds the subject, and all of its options have been tried.
spec fn is_stuck(options: [List<Code>], picks: [Code], tried: [Code], subject: Code) -> Bool {
  picks.find(subject) is some(holder)
    and holder < options.size
    and every other in options[holder] { tried.has(other) }
}

pub fn find(options: [List<Code>]) -> List<Code>? {
  claim if result is some(found) { is_matching(options, found) }
  claim if result is none {
    every other: List<Code> { not is_matching(options, other) }
  }

  var picks = List<Code>()
  for next in 0..options.size {
    var tried = List<Code>()
    subject = free_one_of(options[next], options, edit picks, edit tried) else {
      prove every other: List<Code> { not is_matching(options, other) } by {
        too_few_subjects(options, picks, tried, other)
      }

      return none
    }

    picks.push(subject)
  }

  picks
}

// Returns one of `wanted` that no requirement holds, after moving earlier picks if it has to.
fn free_one_of(
  wanted: [Code],
  options: [List<Code>],
  edit picks: List<Code>,
  edit tried: List<Code>,
) -> Code? {
  proved require fills_first(options, picks)
  decreases picks.count(subject => not tried.has(subject))
  claim terminates
  claim picks.size == old picks.size and fills_first(options, picks)
  claim every subject in old tried { tried.has(subject) }
  claim every i in 0..picks.size {
    if (old tried).has((old picks)[i]) { picks[i] == (old picks)[i] }
  }

  claim if result is some(freed) { wanted.has(freed) and not picks.has(freed) }
  claim if result is none { picks == old picks }
  claim if result is none {
    every subject in wanted { tried.has(subject) }
  }

  claim if result is none {
    every subject in tried {
      (old tried).has(subject) or is_stuck(options, picks, tried, subject)
    }
  }

  for candidate in wanted {
    invariant picks == old picks

    // A subject that couldn't be freed stays stuck, which is why none is tried twice.
    invariant every subject in tried {
      (old tried).has(subject) or is_stuck(options, picks, tried, subject)
    }

    if tried.has(candidate) { continue }
    tried.push(candidate)
    holder = picks.find(candidate) else return candidate

    // allow(deep-input): each level is for a different one of the requirements.
    if free_one_of(options[holder], options, edit picks, edit tried) is some(replacement) {
      picks[holder] = replacement
      return candidate
    }
  }

  none
}

// When the search fails, the next requirement and those that hold the tried subjects can only use
// the tried subjects. That's one subject too few for them, however they're shared out.
proof fn too_few_subjects(options: [List<Code>], picks: [Code], tried: [Code], other: [Code]) {
  require picks.size < options.size and fills_first(options, picks)
  require every subject in options[picks.size] { tried.has(subject) }
  require every subject in tried { is_stuck(options, picks, tried, subject) }
  claim not is_matching(options, other)

  if is_matching(options, other) {
    holders = holders_of(tried, picks)
    held = holders.map(i => picks[i])
    rivals = holders + [picks.size]
    prove every subject in tried { held.has(subject) }
    pigeonhole(rivals, i => other[i], held)
  }
}

// The requirements that hold any of the subjects.
spec fn holders_of(subjects: [Code], picks: [Code]) -> [Int] {
  claim every i in result { 0 <= i < picks.size and subjects.has(picks[i]) }
  claim every i in 0..picks.size {
    if subjects.has(picks[i]) { result.has(i) }
  }

  claim result.all_distinct(i => i)

  last = picks.last() else return []
  earlier = holders_of(subjects, picks[..picks.size - 1])
  if subjects.has(last) { earlier + [picks.size - 1] } else { earlier }
}
