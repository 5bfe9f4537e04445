// Small random applicants and courses, and a slow model of qualifying that's written from the
// spec's words. The model calls none of the program's functions.
import random { Rng }
import ./grade { Grade }
import ./names { Code }
import ./results { Result, Sitting }
import ./rules { Course, Requirement, Route }

// With so few, requirements often compete for a subject, and subjects are often taken twice.
pub const subjects: List<Code> = ["A", "B", "C", "D", "E"]
pub const exams: List<Code> = ["WAEC", "NECO", "NABTEB"]

pub fn one_of<T: Copy + Owned>(edit rng: Rng, choices: [T]) -> T {
  choices[rng.below(choices.size)]
}

// Some of the codes, which always include `wanted`.
fn some_of(edit rng: Rng, codes: [Code], wanted: [Code]) -> List<Code> {
  var chosen = copy wanted
  for code in codes {
    if rng.below(3) == 0 { chosen.push_unique(code) }
  }

  rng.shuffle(edit chosen)
  chosen
}

// A group asks for one, two or three subjects. It lists that many of its own, since the rules file
// refuses a route that nobody could meet.
fn random_route(edit rng: Rng) -> Route {
  var route = Route { max_sittings: 1 + rng.below(3), exam_groups: [], requirements: [] }
  for exam in exams[..1 + rng.below(2)] { route.exam_groups.push(some_of(edit rng, exams, [exam])) }

  size = 1 + rng.below(4)
  while route.requirements.size < size {
    own = subjects[route.requirements.size..size].first_items(one_of(edit rng, [1, 1, 2, 3]))
    minimum = one_of(edit rng, [Grade.b3, Grade.c6, Grade.e8])
    group = Requirement { name: own[0], subjects: some_of(edit rng, subjects, own), minimum }
    route.requirements.grow_by(own.size, group)
  }

  route
}

pub fn random_course(edit rng: Rng, code: Code) -> Course {
  var course = Course { code, name: "X", routes: [] }
  for _ in 0..=rng.below(2) { course.routes.push(random_route(edit rng)) }
  course
}

pub fn random_results(edit rng: Rng) -> List<Result> {
  var entered = List<Result>()
  for index in 0..1 + rng.below(4) {
    sitting = Sitting { year: 2020 + index, exam: one_of(edit rng, exams), number: "1" }
    first = one_of(edit rng, subjects)
    for subject in some_of(edit rng, subjects, [first]) {
      entered.push(Result { sitting, subject, grade: one_of(edit rng, Grade.all) })
    }
  }

  rng.shuffle(edit entered)
  entered
}

pub fn random_case(seed: u64) -> (Course, List<Result>) {
  var rng = random.new(seed)
  course = random_course(edit rng, "X")
  (course, random_results(edit rng))
}

pub fn qualifies(course: Course, entered: [Result]) -> Bool {
  course.routes.any(route => can_finish(route, entered, []))
}

// Tries every result for the next requirement.
pub fn can_finish(route: Route, entered: [Result], used: List<Result>) -> Bool {
  if Set.of(used.map(each => each.sitting)).size > route.max_sittings { return false }
  if not route.exam_groups.any(group => used.all(each => group.has(each.sitting.exam))) {
    return false
  }

  next = route.requirements.get(used.size) else return true
  entered.any(candidate => {
    next.subjects.has(candidate.subject)
      and candidate.grade.name[1] <= next.minimum.name[1]
      and used.all(each => each.subject != candidate.subject)
      and can_finish(route, entered, used + [candidate])
  })
}

pub fn new_sitting(exam: Code) -> Sitting { Sitting { year: 2030, exam, number: "1" } }

pub const new_sittings: List<Sitting> = exams.map(exam => new_sitting(exam))

// Tries adding an A1 in every set of subjects, to each of the sittings in turn.
pub fn fewest_new_grades(course: Course, entered: List<Result>, sittings: [Sitting]) -> Int {
  var fewest = Int.max_value()
  for sitting in Set.of(sittings) {
    for bits in 0..(1 << subjects.size) {
      var added = List<Result>()
      for i, subject in subjects {
        if ((bits >> i) & 1) == 1 { added.push(Result { sitting, subject, grade: :a1 }) }
      }

      if added.size < fewest and qualifies(course, entered + added) { fewest = added.size }
    }
  }

  fewest
}

// The new grades may go in any one sitting, old or new.
pub fn fewest_missing(course: Course, entered: List<Result>) -> Int {
  fewest_new_grades(course, entered, entered.map(each => each.sitting) + new_sittings)
}

// Every way to follow the advice: a different subject for each missing requirement, at the lowest
// grade that it allows.
pub fn ways_to_follow(lacking: [Requirement], sitting: Sitting) -> List<List<Result>> {
  var ways: List<List<Result>> = [[]]
  for missing in lacking {
    ways = ways.flat_map(way => {
      missing.subjects
        .filter(subject => way.all(each => each.subject != subject))
        .map(subject => way + [Result { sitting, subject, grade: missing.minimum }])
    })
  }

  ways
}

// ## As they're typed and shown

pub fn spelled(earned: Grade) -> Text { earned.name.upper_ascii() }

pub fn named(sitting: Sitting) -> Text { "{sitting.exam} {sitting.year} {sitting.number}" }

// ## For cases written by hand

pub fn waec(year: Int, subject: Code, earned: Grade) -> Result {
  Result { sitting: Sitting { year, exam: "WAEC", number: "1" }, subject, grade: earned }
}

pub fn course_of(max_sittings: Size, needs: [(List<Code>, Grade)]) -> Course {
  requirements = needs.map(need => Requirement { name: "R", subjects: need.0, minimum: need.1 })
  route = Route { max_sittings, exam_groups: [["WAEC"]], requirements }
  Course { code: "X", name: "X", routes: [route] }
}
