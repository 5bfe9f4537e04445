// Reads the university's rules from JSON. A slip in that file could turn applicants away, so
// anything doubtful stops the server from starting.
import json { Json }
import ./grade { Grade }
import ./matching
import ./names { Code, Title }
import ./rules { Course, Places, Requirement, Route, Rules }

type Count = Size where it >= 1

data RulesEntry is Json {
  university: Title,
  exam_groups: List<List<Code>>,
  subjects: List<Code>,
  courses: List<CourseEntry>,
}

data CourseEntry { code: Code, name: Title, routes: List<RouteEntry>, places: Places? }

data RouteEntry {
  max_sittings: Count,
  exam_groups: List<List<Code>>?,       // the university's, if it's left out
  compulsory: Map<Code, Text> = Map(),  // each subject's minimum grade
  choices: List<ChoiceEntry> = [],
}

data ChoiceEntry {
  name: Code,
  count: Count,
  grade: Text,
  from: List<Code>?,  // every subject, if it's left out
}

// An optional key may be left out, but a null may be an empty cell that was meant to be filled.
CourseEntry is Json { null_is_none = false }
RouteEntry is Json { null_is_none = false }
ChoiceEntry is Json { null_is_none = false }

pub data BadRules { reason: Text }

pub BadRules is Shown {
  fn text(self) -> Text { @reason }
}

// The location is empty if the problem is with the whole file.
fn bad(location: Str, problem: Str) -> BadRules {
  BadRules { reason: if location.is_empty() { problem } else { "{location}: {problem}" } }
}

// The route asks for exactly what its entry does: each compulsory subject, and then `count`
// requirements for each choice.
spec fn RulesEntry.is_route_of(self, route: Route, entry: RouteEntry) -> Bool {
  route.max_sittings == entry.max_sittings
    and route.exam_groups == (entry.exam_groups else @exam_groups)
    and spelled(route.requirements)
      == compulsory_requirements(entry.compulsory.entry_list())
        + @requirements_of_choices(entry.choices)
}

// A requirement, with its grade as the file spells it.
spec data SpelledRequirement { name: [u8], subjects: [Code], minimum: [u8] }

spec fn spelled(requirements: [Requirement]) -> [SpelledRequirement] {
  requirements.map(each => SpelledRequirement {
    name: each.name,
    subjects: each.subjects,
    minimum: each.minimum.spelling(),
  })
}

spec fn compulsory_requirements(entries: [MapEntry<Code, Text>]) -> [SpelledRequirement] {
  entries.map(each => SpelledRequirement {
    name: each.key,
    subjects: [each.key],
    minimum: each.value.upper_ascii(),
  })
}

spec fn RulesEntry.requirements_of_choices(self, choices: [ChoiceEntry]) -> [SpelledRequirement] {
  choices.flat_map(choice => @requirements_of_choice(choice))
}

spec fn RulesEntry.requirements_of_choice(self, choice: ChoiceEntry) -> [SpelledRequirement] {
  range_list(0, choice.count).map(_ => SpelledRequirement {
    name: choice.name,
    subjects: choice.from else @subjects,
    minimum: choice.grade.upper_ascii(),
  })
}

spec fn RulesEntry.is_course_of(self, course: Course, entry: CourseEntry) -> Bool {
  course.code == entry.code
    and course.places == entry.places
    and course.routes.size == entry.routes.size
    and every i, route in course.routes { @is_route_of(route, entry.routes[i]) }
}

pub fn parse(contents: [u8]) -> Rules {
  claim if succeeds {
    any json.decode_strict<RulesEntry>(given) returned entry {
      given == contents
        and result.courses.size == entry.courses.size
        and every i, course in result.courses { entry.is_course_of(course, entry.courses[i]) }
    }
  }

  // A json.Error's own text quotes its path, and the log would then escape those quotes.
  file = json.decode_strict<RulesEntry>(contents) catch e { fail bad(e.path, "{e.reason}") }
  file.check_exam_groups(file.exam_groups, "exam_groups")
  check_list(file.subjects, "subjects")
  check_list(file.courses.map(course => course.code), "courses")
  Rules {
    university: file.university,
    exams: file.exams(),
    subjects: file.subjects,
    courses: file.courses.map(course => file.read_course(course)),
  }
}

fn RulesEntry.exams(self) -> List<Code> { Set.of(@exam_groups.flat_map(group => group)).keys() }

fn RulesEntry.read_course(self, course: CourseEntry) -> Course {
  claim if succeeds { @is_course_of(result, course) }

  if course.routes.is_empty() { fail bad(course.code, "it has no routes") }
  var routes = List<Route>()
  for index, route in course.routes {
    routes.push(@read_route(route, "{course.code}, route {index + 1}"))
  }

  Course { code: course.code, name: course.name, routes, places: course.places }
}

fn RulesEntry.read_route(self, route: RouteEntry, location: Str) -> Route {
  claim if succeeds { @is_route_of(result, route) }

  exam_groups = route.exam_groups else @exam_groups
  @check_exam_groups(exam_groups, "{location}, exam_groups")
  check_list(route.compulsory.keys() + route.choices.map(choice => choice.name), location)
  check_known(route.compulsory.keys(), @subjects, location)

  var requirements = List<Requirement>()
  for name, grade in route.compulsory {
    invariant spelled(requirements)
      == compulsory_requirements(route.compulsory.entry_list()[..requirements.size])

    requirements.push(Requirement {
      name,
      subjects: [name],
      minimum: read_minimum(grade, location),
    })
  }

  for at, choice in route.choices {
    invariant spelled(requirements)
      == compulsory_requirements(route.compulsory.entry_list())
        + @requirements_of_choices(route.choices[..at])

    requirements.append(@read_choice(choice, "{location}, {choice.name}"))
  }

  if matching.find(requirements.map(requirement => requirement.subjects)) is none {
    fail bad(location, "nobody could meet it without using a subject twice")
  }

  Route { max_sittings: route.max_sittings, exam_groups, requirements }
}

fn RulesEntry.read_choice(self, choice: ChoiceEntry, location: Str) -> List<Requirement> {
  claim if succeeds { spelled(result) == @requirements_of_choice(choice) }

  subjects = choice.from else @subjects
  check_list(subjects, location)
  check_known(subjects, @subjects, location)
  if choice.count > subjects.size {
    fail bad(location, "it asks for more subjects than it lists")
  }

  minimum = read_minimum(choice.grade, location)
  List.filled(choice.count, Requirement { name: choice.name, subjects, minimum })
}

fn read_minimum(word: Str, location: Str) -> Grade {
  if Grade.parse(word) is some(grade) and grade is not :f9 { return grade }
  fail bad(location, "{word} isn't a grade from A1 to E8")
}

fn RulesEntry.check_exam_groups(self, groups: [List<Code>], location: Str) {
  if groups.is_empty() { fail bad(location, "it's empty") }
  for group in groups {
    check_list(group, location)
    check_known(group, @exams(), location)
  }
}

// Checks that a list has something in it, and nothing twice.
fn check_list(codes: [Code], location: Str) {
  if codes.is_empty() { fail bad(location, "it's empty") }
  var seen = Set<Code>()
  for code in codes {
    if not seen.add(code) { fail bad(location, "{code} is listed twice") }
  }
}

fn check_known(codes: [Code], known: [Code], location: Str) {
  for code in codes {
    if not known.has(code) {
      fail bad(location, "{code} isn't listed at the top of the file")
    }
  }
}
