// An applicant who is put forward for a course. The register takes nothing else, so it never sees
// grades that weren't confirmed, or an approval of other grades.
import ./application { Application }
import ./eligibility { Approval }
import ./refusal { Refusal }
import ./rules { Course }

// One who doesn't qualify is put forward too, since ALREADY-ADMITTED comes before NOT-QUALIFIED.
pub type Candidate {
  pub readonly entry: Application,
  pub readonly course: Course,
  pub readonly approval: Approval?,
}
  claim @entry.is_confirmed()
  claim match @approval {
    some(found) => eligibility.is_valid(found, @course, @entry.entered())
    none => not eligibility.qualifies(@course, @entry.entered())
  }

pub fn Candidate.new(entry: Application, course: Course) -> Candidate fails Refusal {
  claim succeeds == entry.is_confirmed()
  claim if succeeds { identical(result.entry, entry) and result.course == course }

  Candidate { entry, course, approval: eligibility.approve(course, entry.confirmed_results()) }
}
