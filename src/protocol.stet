// Parses a clerk's line. Case doesn't matter, and nor does extra space.
import ./grade { Grade }
import ./names { Code }
import ./refusal { Refusal }
import ./results { Sitting, Year }

pub type Command =
  | applicant(Code)
  | sitting(Sitting)
  | grade(List<(Code, Grade)>)
  | remove(subject: Code)
  | drop
  | read_back
  | confirm
  | check(course: Code)
  | nearest
  | resit
  | courses
  | rules(course: Code)
  | request(Request)
  | help
  | quit

// A command that needs the register.
pub type Request =
  | admit(course: Code)
  | record(applicant: Code)
  | register(course: Code)
  | withdraw(applicant: Code, course: Code)
  | move(applicant: Code, from: Code, to: Code)
  | recall(applicant: Code)

pub fn Request.changes_register(self) -> Bool {
  match self {
    :admit(_) | :withdraw(_, _) | :move(_, _, _) => true
    :record(_) | :register(_) | :recall(_) => false
  }
}

// A line that spells no command still has a first word, which shows what it was meant to be.
pub type Line = command(Command) | invalid(FirstWord, Refusal)

pub type FirstWord = verb(Verb) | unknown | blank

// A line that's too long is skipped without being read, so it could have been meant as anything.
pub const too_long: Line = :invalid(:unknown, :line_too_long)

pub table Verb | usage: Str                                | purpose: Str {
  applicant    | "APPLICANT number"                        | "begin an applicant, and forget the last one"
  sitting      | "SITTING exam year candidate-number"      | "begin a sitting, or return to one"
  grade        | "GRADE subject grade [subject grade ...]" | "add grades to that sitting"
  remove       | "REMOVE subject"                          | "take a grade out of that sitting"
  drop         | "DROP"                                    | "take that whole sitting out"
  readback     | "READBACK"                                | "read back every grade"
  confirm      | "CONFIRM"                                 | "agree that the read-back was right"
  check        | "CHECK course"                            | "check the confirmed grades against a course"
  nearest      | "NEAREST"                                 | "advice: what each other course lacks"
  resit        | "RESIT"                                   | "advice: what to pass at one new sitting"
  courses      | "COURSES"                                 | "list the courses"
  rules        | "RULES course"                            | "show what a course asks for"
  admit        | "ADMIT course"                            | "admit the applicant, and save their grades"
  record       | "RECORD applicant"                        | "show the grades that an admission used"
  register     | "REGISTER course"                         | "list a course's admissions"
  withdraw     | "WITHDRAW applicant course"               | "remove an admission, and its grades"
  move         | "MOVE applicant old-course new-course"    | "move an admission, on its saved grades"
  recall       | "RECALL applicant"                        | "begin an applicant with their saved grades"
  help         | "HELP"                                    | "list the commands, examinations and subjects"
  quit         | "QUIT"                                    | "close the connection"
}

// The one way to type a command, once it's in capitals and split into words.
spec fn spells(words: [[u8]], command: Command) -> Bool {
  match command {
    :applicant(number) => words == ["APPLICANT", number]
    :sitting(named) => words == ["SITTING", named.exam, signed_decimal(named.year), named.number]
    :grade(grades) => words.size > 1 and words[0] == "GRADE" and spells_grades(words[1..], grades)
    :remove(subject) => words == ["REMOVE", subject]
    :drop => words == ["DROP"]
    :read_back => words == ["READBACK"]
    :confirm => words == ["CONFIRM"]
    :check(course) => words == ["CHECK", course]
    :nearest => words == ["NEAREST"]
    :resit => words == ["RESIT"]
    :courses => words == ["COURSES"]
    :rules(course) => words == ["RULES", course]
    :request(:admit(course)) => words == ["ADMIT", course]
    :request(:record(applicant)) => words == ["RECORD", applicant]
    :request(:register(course)) => words == ["REGISTER", course]
    :request(:withdraw(applicant, course)) => words == ["WITHDRAW", applicant, course]
    :request(:move(applicant, from, to)) => words == ["MOVE", applicant, from, to]
    :request(:recall(applicant)) => words == ["RECALL", applicant]
    :help => words == ["HELP"]
    :quit => words == ["QUIT"]
  }
}

spec fn spells_grades(words: [[u8]], grades: [(Code, Grade)]) -> Bool {
  words.size == 2 * grades.size and every i, typed in grades {
    words[2 * i] == typed.0 and words[2 * i + 1].upper_ascii() == typed.1.spelling()
  }
}

pub spec fn Line.is_reading_of(self, typed: [u8]) -> Bool {
  words = typed.utf8_lossy().upper_ascii().word_list()
  match self {
    :command(command) => spells(words, command)
    :invalid(first, _) => begins_with(words, first)
      and every command: Command { not spells(words, command) }
  }
}

spec fn begins_with(words: [[u8]], first: FirstWord) -> Bool {
  word = words.first() else return first is :blank
  match first {
    :verb(verb) => word.lower_ascii() == verb.name
    :unknown => every verb: Verb { word.lower_ascii() != verb.name }
    :blank => false
  }
}

pub fn interpret(typed: [u8]) -> Line {
  claim result.is_reading_of(typed)

  command = parse(typed) catch refusal { return :invalid(first_word(typed), refusal) }
  :command(command)
}

fn first_word(typed: [u8]) -> FirstWord {
  text = typed.utf8_lossy().upper_ascii()
  word = text.words().first() else return :blank
  verb = Verb.from_name(word.lower_ascii()) else return :unknown
  :verb(verb)
}

fn parse(line: [u8]) -> Command fails Refusal {
  spec typed = line.utf8_lossy().upper_ascii().word_list()
  claim if succeeds { spells(typed, result) }
  claim if fails {
    every command: Command { not spells(typed, command) }
  }

  text = line.utf8_lossy().upper_ascii()
  words = text.words().list()
  match words {
    ["APPLICANT", number] => :applicant(parse_code(number))
    ["SITTING", exam, year, number] => {
      :sitting(Sitting {
        exam: parse_code(exam),
        year: parse_year(year),
        number: parse_code(number),
      })
    }
    ["GRADE", _, _, ..] if words.size % 2 == 1 => :grade(parse_grades(words[1..]))
    ["REMOVE", subject] => :remove(parse_code(subject))
    ["DROP"] => :drop
    ["READBACK"] => :read_back
    ["CONFIRM"] => :confirm
    ["CHECK", course] => :check(parse_code(course))
    ["NEAREST"] => :nearest
    ["RESIT"] => :resit
    ["COURSES"] => :courses
    ["RULES", course] => :rules(parse_code(course))
    ["ADMIT", course] => :request(:admit(parse_code(course)))
    ["RECORD", applicant] => :request(:record(parse_code(applicant)))
    ["REGISTER", course] => :request(:register(parse_code(course)))
    ["WITHDRAW", applicant, course] =>
      :request(:withdraw(parse_code(applicant), parse_code(course)))
    ["MOVE", applicant, from, to] =>
      :request(:move(parse_code(applicant), parse_code(from), parse_code(to)))
    ["RECALL", applicant] => :request(:recall(parse_code(applicant)))
    ["HELP"] => :help
    ["QUIT"] => :quit
    [first, ..] if Verb.from_name(first.lower_ascii()) is some(verb) =>
      fail Refusal.usage(verb.usage)
    else => fail Refusal.unknown_command
  }
}

fn parse_grades(words: [Str]) -> List<(Code, Grade)> fails Refusal {
  claim if succeeds and words.size % 2 == 0 { spells_grades(words, result) }
  claim if fails {
    every grades: List<(Code, Grade)> { not spells_grades(words, grades) }
  }

  var grades = List<(Code, Grade)>()
  for i in 0..words.size / 2 {
    grades.push((parse_code(words[2 * i]), parse_grade(words[2 * i + 1])))
  }

  grades
}

fn parse_code(word: Str) -> Code fails Refusal { Code.of(word) else fail Refusal.bad_word }

fn parse_grade(word: Str) -> Grade fails Refusal { Grade.parse(word) else fail Refusal.bad_grade }

fn parse_year(word: Str) -> Year fails Refusal {
  claim if succeeds { signed_decimal(result) == word }
  claim if fails {
    every year: Year { signed_decimal(year) != word }
  }

  if word.size != 4 { fail Refusal.bad_year }
  number = word.parse_digits(10) else fail Refusal.bad_year
  proof one_decimal(word)
  Year.of(number) else fail Refusal.bad_year
}
