// What's saved about an admission. It copies all that it needs from the rules, which may change.
import ./eligibility { Approval }
import ./names { Code }
import ./results { Result }
import ./rules { Course }

pub data Admission {
  course: Code,
  serial: Int,            // A later admission has a higher one.
  results: List<Result>,  // every grade, in the order of entry
  used: List<UsedGrade>,
}

pub data UsedGrade { requirement: Code, filler: Result }

// It has exactly these grades, and names those of an approval of them for this course.
pub spec fn Admission.is_approved(self, course: Course, confirmed: [Result]) -> Bool {
  @course == course.code and @results == confirmed and any approval: Approval {
    eligibility.is_valid(approval, course, confirmed) and names_grades_of(@used, approval)
  }
}

spec fn names_grades_of(used: [UsedGrade], approval: Approval) -> Bool {
  used.size == approval.route.requirements.size and every i, each in used {
    each.requirement == approval.route.requirements[i].name and approval.used.get(i) == each.filler
  }
}

pub fn used_grades(approval: Approval) -> List<UsedGrade> {
  claim names_grades_of(result, approval)

  requirements = approval.route.requirements
  List.filled_by(requirements.size, i => UsedGrade {
    requirement: requirements[i].name,
    filler: approval.used[i],
  })
}
