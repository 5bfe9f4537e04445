// What's saved about an admission. It copies all that it needs from the rules, which may change.
import ./eligibility { Approval }
import ./names { Code }
import ./results { Result }

pub data Admission {
  course: Code,
  serial: Int,            // A later admission has a higher one.
  results: List<Result>,  // every grade, in the order of entry
  used: List<UsedGrade>,
}

pub data UsedGrade { requirement: Code, filler: Result }

pub fn used_grades(approval: Approval) -> List<UsedGrade> {
  requirements = approval.route.requirements
  List.filled_by(requirements.size, i => UsedGrade {
    requirement: requirements[i].name,
    filler: approval.used[i],
  })
}
