// Parses a clerk's line. Case doesn't matter, and nor does extra space.
import ./grade { Grade }
import ./names { Code }
import ./refusal { Refusal }
import ./results { Sitting, Year }

pub type Command =
  | applicant(Code)
  | sitting(Sitting)
  | grade(List<(Code, Grade)>)
  | remove(subject: Code)
  | drop
  | read_back
  | confirm
  | check(course: Code)
  | nearest
  | resit
  | courses
  | rules(course: Code)
  | help
  | quit

pub table Verb | usage: Str                                | purpose: Str {
  applicant    | "APPLICANT number"                        | "begin an applicant, and forget the last one"
  sitting      | "SITTING exam year candidate-number"      | "begin a sitting, or return to one"
  grade        | "GRADE subject grade [subject grade ...]" | "add grades to that sitting"
  remove       | "REMOVE subject"                          | "take a grade out of that sitting"
  drop         | "DROP"                                    | "take that whole sitting out"
  readback     | "READBACK"                                | "read back every grade"
  confirm      | "CONFIRM"                                 | "agree that the read-back was right"
  check        | "CHECK course"                            | "check the confirmed grades against a course"
  nearest      | "NEAREST"                                 | "advice: what each other course lacks"
  resit        | "RESIT"                                   | "advice: what to pass at one new sitting"
  courses      | "COURSES"                                 | "list the courses"
  rules        | "RULES course"                            | "show what a course asks for"
  help         | "HELP"                                    | "list the commands, examinations and subjects"
  quit         | "QUIT"                                    | "close the connection"
}

pub fn parse(line: [u8]) -> Command fails Refusal {
  text = line.utf8_lossy().upper_ascii()
  words = text.words().list()
  match words {
    ["APPLICANT", number] => :applicant(parse_code(number))
    ["SITTING", exam, year, number] => {
      :sitting(Sitting {
        exam: parse_code(exam),
        year: parse_year(year),
        number: parse_code(number),
      })
    }
    ["GRADE", _, _, ..] if words.size % 2 == 1 => {
      :grade(words[1..].chunks(2).map(pair => (parse_code(pair[0]), parse_grade(pair[1]))))
    }
    ["REMOVE", subject] => :remove(parse_code(subject))
    ["DROP"] => :drop
    ["READBACK"] => :read_back
    ["CONFIRM"] => :confirm
    ["CHECK", course] => :check(parse_code(course))
    ["NEAREST"] => :nearest
    ["RESIT"] => :resit
    ["COURSES"] => :courses
    ["RULES", course] => :rules(parse_code(course))
    ["HELP"] => :help
    ["QUIT"] => :quit
    [first, ..] if Verb.from_name(first.lower_ascii()) is some(verb) =>
      fail Refusal.usage(verb.usage)
    else => fail Refusal.unknown_command
  }
}

fn parse_code(word: Str) -> Code fails Refusal { Code.of(word) else fail Refusal.bad_word }

fn parse_grade(word: Str) -> Grade fails Refusal { Grade.parse(word) else fail Refusal.bad_grade }

fn parse_year(word: Str) -> Year fails Refusal {
  if word.size != 4 { fail Refusal.bad_year }
  number = word.parse_digits(10) else fail Refusal.bad_year
  Year.of(number) else fail Refusal.bad_year
}
