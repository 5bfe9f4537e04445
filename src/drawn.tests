// A random university with its rules file, and random lines for a clerk to type.
import random { Rng }
import ./grade { Grade }
import ./model { one_of }
import ./names { Code }
import ./results { Sitting }
import ./rules { Course, Requirement, Route }

const usual_groups: List<List<Code>> = [["WAEC", "NECO"], ["NABTEB"]]
const course_codes: List<Code> = ["W", "X", "Y", "Z"]

// Some routes and groups are given the defaults, which the file then leaves out.
pub fn courses(edit rng: Rng) -> List<Course> {
  var drawn = course_codes.map(code => model.random_course(edit rng, code))
  for edit course in drawn {
    if rng.below(3) > 0 { course.places = rng.below(3) }
    for edit route in course.routes {
      if rng.below(2) == 0 { route.exam_groups = usual_groups }
      open_group = one_of(edit rng, model.subjects)
      for edit requirement in route.requirements {
        if requirement.name == open_group { requirement.subjects = model.subjects }
      }

      route.requirements.sort_by(requirement => not is_compulsory(requirement))
    }
  }

  drawn
}

fn is_compulsory(requirement: Requirement) -> Bool { requirement.subjects == [requirement.name] }

pub fn rules_file(offered: [Course]) -> Text {
  entries = offered.map(course => {
    routes = course.routes.map(route => route_json(route)).join(", ")
    places = if course.places is some(count) { "\"places\": {count}, " } else { "" }
    "\{\"code\": \"{course.code}\", \"name\": \"{course.name}\", {places}\"routes\": [{routes}]\}"
  })

  """
    \{"university": "Drawn", "exam_groups": {groups_json(usual_groups)},
      "subjects": {codes_json(model.subjects)}, "courses": [{entries.join(", ")}]\}
    """
}

fn route_json(route: Route) -> Text {
  var compulsory = List<Text>(), choices = List<Text>()
  for group in route.requirements.chunks_by(requirement => requirement.name) {
    first = group[0]
    minimum = "\"{model.spelled(first.minimum)}\""
    if is_compulsory(first) {
      compulsory.push("\"{first.name}\": {minimum}")
    } else {
      from = if first.subjects == model.subjects {
        ""
      } else {
        ", \"from\": {codes_json(first.subjects)}"
      }

      choices.push(
        "\{\"name\": \"{first.name}\", \"count\": {group.size}, \"grade\": {minimum}{from}\}"
      )
    }
  }

  exams = if route.exam_groups == usual_groups {
    ""
  } else {
    "\"exam_groups\": {groups_json(route.exam_groups)}, "
  }

  """
    \{"max_sittings": {route.max_sittings}, {exams}
      "compulsory": \{{compulsory.join(", ")}\}, "choices": [{choices.join(", ")}]\}
    """
}

fn groups_json(groups: [List<Code>]) -> Text {
  "[{groups.map(group => codes_json(group)).join(", ")}]"
}

fn codes_json(codes: [Code]) -> Text { "[{codes.map(code => "\"{code}\"").join(", ")}]" }

// ## What the clerk types

pub type Step =
  | applicant(Code)
  | sitting(Sitting)
  | grade(List<(Code, Grade)>)
  | remove(Code)
  | drop
  | read_back
  | confirm
  | check(Code)
  | nearest
  | resit
  | request(Request)
  | slip(line: Text, refusal: Text)

pub type Request =
  | admit(Code)
  | record(Code)
  | register(Code)
  | withdraw(Code, Code)
  | move(Code, Code, Code)
  | recall(Code)

pub const commands: List<Text> = [
  "APPLICANT", "SITTING", "GRADE", "REMOVE", "DROP", "READBACK", "CONFIRM",
  "CHECK", "NEAREST", "RESIT", "COURSES", "RULES", "HELP", "QUIT",
  "ADMIT", "RECORD", "REGISTER", "WITHDRAW", "MOVE", "RECALL",
]

const slips: List<(Text, Text)> = [
  ("GRAID A A1", "UNKNOWN-COMMAND"),
  ("GRADE A A1 B", "USAGE"),
  ("CONFIRM NOW", "USAGE"),
  ("GRADE A A1 B B4", "BAD-GRADE"),
  ("GRADE A A1 MAGIC A1", "UNKNOWN-SUBJECT"),
  ("SITTING WAEC 02024 1", "BAD-YEAR"),
  ("SITTING WACE 2024 1", "UNKNOWN-EXAM"),
  ("SITTING WAEC 2024 N.2", "BAD-WORD"),
  ("APPLICANT A.B", "BAD-WORD"),
  ("RECALL A.B", "BAD-WORD"),
  ("", "UNKNOWN-COMMAND"),
]

// The steps come in runs that a real clerk might type, or few would get as far as a verdict.
pub fn steps(edit rng: Rng) -> List<Step> {
  var drawn = List<Step>()
  for _ in 0..70 {
    match rng.below(23) {
      0 => drawn.push(:applicant(one_of(edit rng, ["ADA", "BAYO"])))
      1..=6 => drawn.append([sitting(edit rng), grades(edit rng)])
      7..=9 => drawn.append([:read_back, :confirm])
      10..=12 => drawn.append([:read_back, :confirm, check(edit rng), :nearest, :resit])
      13..=15 => drawn.append(unnoticed_slip(edit rng))
      else => drawn.push(any_step(edit rng))
    }
  }

  // A few lines come before the first applicant.
  drawn.insert(rng.below(4), :applicant("ADA"))
  drawn
}

// The clerk types on for a while. After a bad APPLICANT or RECALL, they then begin again.
fn unnoticed_slip(edit rng: Rng) -> List<Step> {
  var run: List<Step> = [slip(edit rng), any_step(edit rng), grades(edit rng)]
  if run[0] is :slip(line, _) and line.words().first() is some("APPLICANT" | "RECALL") {
    run.append([sitting(edit rng), grades(edit rng), :applicant("BAYO")])
  }

  run
}

fn any_step(edit rng: Rng) -> Step {
  choices: List<Step> = [
    sitting(edit rng),
    grades(edit rng),
    :remove(one_of(edit rng, model.subjects)),
    :drop,
    :read_back,
    :confirm,
    check(edit rng),
    :nearest,
    :resit,
    request(edit rng),
    slip(edit rng),
  ]

  one_of(edit rng, choices)
}

const applicants: List<Code> = ["ADA", "BAYO", "CHIDI", "DAYO"]

// A run of steps for a clerk who shares a register.
pub fn register_steps(edit rng: Rng) -> List<Step> {
  applicant = one_of(edit rng, applicants)
  wanted = one_of(edit rng, course_codes)
  admit = Step.request(:admit(wanted))
  passes = Step.grade(model.subjects.map(subject => (subject, one_of(edit rng, Grade.all[..4]))))
  match rng.below(12) {
    0 => [:applicant(applicant), sitting(edit rng), passes, :read_back, :confirm, admit]
    1 => [:applicant(applicant), borrowed(edit rng), passes, :read_back, :confirm, admit]
    2 => [:request(:recall(applicant)), any_step(edit rng), :read_back, :confirm, admit]
    3 => [sitting(edit rng), grades(edit rng), :read_back, :confirm, admit]
    4 => [check(edit rng), request(edit rng), :nearest]
    5 => unnoticed_slip(edit rng)
    6 => course_codes.map(code => :request(:withdraw(applicant, code)))
    7 | 8 => {
      // Whoever is admitted, and wherever, is put forward for one course.
      moves = applicants.flat_map(each => {
        course_codes.map(from => Step.request(:move(each, from, wanted)))
      })

      moves + [:request(:register(wanted)), :request(:record(applicant))]
    }
    else => [request(edit rng), any_step(edit rng)]
  }
}

fn request(edit rng: Rng) -> Step {
  applicant = one_of(edit rng, applicants)
  code = one_of(edit rng, course_codes + ["MAGIC"])
  choices: List<Request> = [
    :admit(code),
    :record(applicant),
    :register(code),
    :withdraw(applicant, code),
    :move(applicant, one_of(edit rng, course_codes), code),
    :recall(applicant),
  ]

  :request(one_of(edit rng, choices))
}

// Any command may have too many words, lose a letter or be too long.
fn slip(edit rng: Rng) -> Step {
  command = one_of(edit rng, commands)
  (line, refusal) = one_of(edit rng, slips)
  match rng.below(8) {
    0 | 1 => :slip("{command} WAEC 2024 1 2 3", "USAGE")
    2 => :slip("{command[1..]} WAEC 2024 1", "UNKNOWN-COMMAND")
    3 => :slip(one_of(edit rng, [command, ""]).pad_end(1025), "TOO-LONG")
    else => :slip(line, refusal)
  }
}

fn check(edit rng: Rng) -> Step { :check(one_of(edit rng, course_codes + ["MAGIC"])) }

// Each row is one number, spelled in several ways.
const numbers: List<List<Code>> = [
  ["1", "01", "0-0/1", "1-"],
  ["10", "1/0", "-010"],
  ["N/2", "N2", "0N-2"],
  ["0", "00", "/"],
]

// Two sittings often differ in just one part, or just in how the number is spelled.
fn sitting(edit rng: Rng) -> Step {
  exam = one_of(edit rng, model.exams)
  spellings = one_of(edit rng, numbers)
  :sitting(Sitting { year: 2023 + rng.below(2), exam, number: one_of(edit rng, spellings) })
}

// One certificate that's passed around, so that applicants often clash.
fn borrowed(edit rng: Rng) -> Step {
  :sitting(Sitting { year: 2024, exam: "WAEC", number: one_of(edit rng, numbers[0]) })
}

fn grades(edit rng: Rng) -> Step {
  var typed = List<(Code, Grade)>()
  for _ in 0..=rng.below(3) {
    typed.push((one_of(edit rng, model.subjects), one_of(edit rng, Grade.all)))
  }

  :grade(typed)
}

// In either case, and sometimes with extra space.
pub fn Step.typed(self, edit rng: Rng) -> Text {
  line = match self {
    :applicant(number) => "APPLICANT {number}"
    :sitting(named) => "SITTING {model.named(named)}"
    :grade(typed) => "GRADE " + typed.map(each => "{each.0} {model.spelled(each.1)}").join(" ")
    :remove(subject) => "REMOVE {subject}"
    :drop => "DROP"
    :read_back => "READBACK"
    :confirm => "CONFIRM"
    :check(code) => "CHECK {code}"
    :nearest => "NEAREST"
    :resit => "RESIT"
    :request(:admit(code)) => "ADMIT {code}"
    :request(:record(applicant)) => "RECORD {applicant}"
    :request(:register(code)) => "REGISTER {code}"
    :request(:withdraw(applicant, code)) => "WITHDRAW {applicant} {code}"
    :request(:move(applicant, from, to)) => "MOVE {applicant} {from} {to}"
    :request(:recall(applicant)) => "RECALL {applicant}"
    :slip(mistyped, _) => mistyped
  }

  one_of(edit rng, [line, line.lower_ascii(), " {line.replace(" ", " \t")} "])
}
