// The university's rules for admission.
import ./grade { Grade }
import ./names { Code, Title }
import ./refusal { Refusal }

pub data Rules { university: Title, exams: List<Code>, subjects: List<Code>, courses: List<Course> }

// A course with no `places` has no limit.
pub data Course { code: Code, name: Title, routes: List<Route>, places: Places? = none }

pub type Places = Int where it >= 0

// One way to qualify for a course, such as five credits at one sitting, or six at two.
pub data Route {
  max_sittings: Size,
  // Sittings count together only if one of these groups has all of their examinations.
  exam_groups: List<List<Code>>,
  requirements: List<Requirement>,
}

// Exactly one subject has to fill this. A compulsory subject is a requirement with nothing to
// choose from, and a group that asks for two subjects is two equal requirements.
pub data Requirement { name: Code, subjects: List<Code>, minimum: Grade }

pub fn Rules.course(self, code: Str) -> read Course fails Refusal {
  @courses.first_where(course => course.code == code) else fail Refusal.unknown_course
}
