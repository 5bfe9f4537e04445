// An admitted applicant who is put forward for another course. Their saved grades count as
// confirmed, and the register takes this only while it still holds those very grades.
import ./eligibility { Approval }
import ./names { Code }
import ./results { Result }
import ./rules { Course }

pub type Transfer {
  pub readonly applicant: Code,
  pub readonly from: Code,
  pub readonly to: Course,
  pub readonly results: List<Result>,
  pub readonly approval: Approval?,
}
  claim match @approval {
    some(found) => eligibility.is_valid(found, @to, @results)
    none => not eligibility.qualifies(@to, @results)
  }

pub fn Transfer.new(applicant: Code, from: Code, to: Course, results: [Result]) -> Transfer {
  Transfer { applicant, from, to, results, approval: eligibility.approve(to, results) }
}
