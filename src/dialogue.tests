// A model of one clerk's dialogue, written from README.md and NOTES.md. It sees only the lines that
// are typed and the text that comes back, and calls none of the program's functions.
import random { Rng }
import ./book { Book, Entry }
import ./drawn { Request, Step }
import ./judge
import ./model
import ./names { Code }
import ./results { Result, Sitting }
import ./rules { Course }

type Desk {
  applicant: Code? = none,
  open: Sitting? = none,
  entered: List<Result> = [],
  is_read_back: Bool = false,
  is_confirmed: Bool = false,
  failed: Course? = none,
}

type Refused { word: Text }

fn refused(word: Str) -> Refused { Refused { word } }

// Types random lines to a server with no register, and checks each reply. Returns the first two
// words of each one's last line.
pub fn play(edit rng: Rng, courses: [Course], send: fn(Str) -> Text) -> List<Text> {
  var desk = Desk {}, shared: Book? = none, outcomes = List<Text>()
  for step in drawn.steps(edit rng) {
    typed = step.typed(edit rng)
    outcomes.push(desk.judge(edit shared, courses, step, typed, send(typed)))
  }

  outcomes
}

// The same for two new clerks, who take turns with one register. MOVE shares its refusals with
// other commands, so its outcomes are marked.
pub fn play_together(
  edit rng: Rng,
  edit shared: Book?,
  courses: [Course],
  send: fn(Int, Str) -> Text,
) -> List<Text> {
  var desks = [Desk {}, Desk {}], outcomes = List<Text>()
  for _ in 0..30 {
    clerk = rng.below(2)
    for step in drawn.register_steps(edit rng) {
      typed = step.typed(edit rng)
      reply = send(clerk, typed)
      outcome = desks[clerk].judge(edit shared, courses, step, typed, reply)
      outcomes.push(if step is :request(:move(_, _, _)) { "MOVE: {outcome}" } else { outcome })
      if outcome == "ERR NOT-QUALIFIED" and rng.below(2) == 0 {
        desks[clerk].do_as_told(
          edit rng,
          edit shared,
          courses,
          step,
          reply,
          line => send(clerk, line),
        )
      }
    }
  }

  outcomes
}

// A clerk who sends the commands that a NOT-QUALIFIED names is advised on the very applicant,
// grades and course that were refused.
fn Desk.do_as_told(
  edit self,
  edit rng: Rng,
  edit shared: Book?,
  courses: [Course],
  refused_step: Step,
  refusal: Text,
  send: fn(Str) -> Text,
) {
  (applicant, grades, code) = match refused_step {
    :request(:admit(wanted)) => (@applicant, some(@entered), wanted)
    :request(:move(moved, _, to)) => (some(moved), shared?.entry(moved)?.grades, to)
    else => panic("only ADMIT and MOVE are refused as NOT-QUALIFIED")
  }

  words = refusal.words().map(word => copy word.trim_suffix(","))
  for at, word in words {
    step: Step = match word {
      "RECALL" => :request(:recall(words[at + 1]))
      "READBACK" => :read_back
      "CONFIRM" => :confirm
      "CHECK" => :check(if words[at + 1] == "to" { code } else { words[at + 1] })
      else => continue
    }

    typed = step.typed(edit rng)
    _ = @judge(edit shared, courses, step, typed, send(typed))
  }

  expect @applicant == applicant and grades == @entered and @failed?.code == code
}

fn Desk.judge(
  edit self,
  edit shared: Book?,
  courses: [Course],
  step: Step,
  typed: Str,
  reply: Str,
) -> Text {
  lines = reply.lines().map(line => copy line)
  expect reply == lines.join("\r\n") + "\r\n"
  outcome = lines[lines.size - 1].words().list().first_items(2).join(" ")

  // The model keeps its draft only if the step is accepted.
  var draft = copy self
  draft.follow(step, lines, courses, edit shared) catch Refused { word } {
    expect lines.size == 1 and reply.starts_with("ERR {word} ")
    @follow_refusal(typed)
    return outcome
  }

  self = draft
  outcome
}

fn Desk.follow(edit self, step: Step, lines: [Text], courses: [Course], edit shared: Book?) {
  details = lines[..lines.size - 1]
  match step {
    :slip(_, word) => fail refused(word)
    :request(request) => {
      edit kept = shared else fail refused("NO-REGISTER")
      @follow_request(request, lines, courses, edit kept)
    }
    :applicant(number) => {
      self = Desk { applicant: number }
      expect lines == ["OK APPLICANT {number}"]
    }
    :sitting(sitting) => {
      _ = @number()
      if Set.of(@entered.map(each => each.sitting) + [sitting]).size > 10 {
        fail refused("TOO-MANY-SITTINGS")
      }

      @open = sitting
      @end_confirmation()
      expect lines == ["OK SITTING {model.named(sitting)}"]
    }
    :grade(typed) => {
      sitting = @sitting()
      for (subject, grade) in typed {
        if @position(sitting, subject) is not none { fail refused("DUPLICATE") }
        @entered.push(Result { sitting, subject, grade })
      }

      @end_confirmation()
      expect lines == ["OK ADDED {typed.size} TO {model.named(sitting)}"]
    }
    :remove(subject) => {
      at = @position(@sitting(), subject) else fail refused("NOT-ENTERED")
      _ = @entered.remove(at)
      @end_confirmation()
      expect lines == ["OK REMOVED {subject}"]
    }
    :drop => {
      sitting = @sitting()
      @entered.retain(each => each.sitting != sitting)
      @open = none
      @end_confirmation()
      expect lines == ["OK DROPPED {model.named(sitting)}"]
    }
    :read_back => {
      number = @number()
      if @entered.is_empty() { fail refused("NO-GRADES") }
      @end_confirmation()
      @is_read_back = true
      expect lines == @listing() + ["OK READBACK {number} send CONFIRM if this is right"]
    }
    :confirm => {
      number = @number()
      if not @is_read_back { fail refused("NOT-READ-BACK") }
      @is_confirmed = true
      @failed = none
      expect lines == ["OK CONFIRMED {number}"]
    }
    :check(code) => {
      (number, course) = @checked(code, courses)
      if model.qualifies(course, @entered) {
        @failed = none
        expect lines.last() == "OK QUALIFIED {number} {code}"
        judge.approval(details, course, @entered)
      } else {
        @failed = course
        expect lines.last()
          == "OK NOT-QUALIFIED {number} {code} advice is open: send NEAREST or RESIT"
        judge.refusal(details, course, courses, @entered)
      }
    }
    :nearest => {
      course = @advised()
      expect lines.last() == "OK NEAREST"
      judge.nearest(details, course.code, courses, @entered)
    }
    :resit => {
      course = @advised()
      expect lines.last()
        == "OK RESIT {course.code} pass what's missing at one sitting of any of those"
      judge.resit(details, course, @entered)
    }
  }
}

fn Desk.follow_request(
  edit self,
  request: Request,
  lines: [Text],
  courses: [Course],
  edit kept: Book,
) {
  match request {
    :admit(code) => {
      (applicant, course) = @checked(code, courses)
      grades = @in_read_back_order()
      if kept.refusal(applicant, course, grades) is some(words) { fail refused(words) }
      expect lines.last() == "OK ADMITTED {applicant} {code}"
      used_lines = copy lines[..lines.size - 1]
      judge.approval(used_lines, course, grades)
      kept.entries.push(Entry { applicant, course: code, grades, used_lines })
    }
    :record(applicant) => {
      held = kept.entry(applicant) else fail refused("NOT-ADMITTED {applicant}")
      expect lines == held.used_lines + ["OK RECORD {applicant} {held.course}"]
    }
    :register(code) => {
      listing = kept.listing(code, courses) else fail refused("UNKNOWN-COURSE")
      expect lines == listing
    }
    :withdraw(applicant, code) => {
      if kept.entry(applicant)?.course != code { fail refused("NOT-ADMITTED {applicant}") }
      kept.entries.retain(each => each.applicant != applicant)
      expect lines == ["OK WITHDRAWN {applicant} {code}"]
    }
    :move(applicant, from, to) => {
      held = kept.entry(applicant) else fail refused("NOT-ADMITTED {applicant}")
      if held.course != from { fail refused("NOT-ADMITTED {applicant}") }
      course = courses.first_where(course => course.code == to) else fail refused("UNKNOWN-COURSE")
      if kept.refusal_to_move(held, course) is some(words) { fail refused(words) }
      expect lines.last() == "OK MOVED {applicant} {from} {to}"
      used_lines = copy lines[..lines.size - 1]
      judge.approval(used_lines, course, held.grades)
      kept.entries.retain(each => each.applicant != applicant)
      kept.entries.push(Entry { applicant, course: to, grades: held.grades, used_lines })
    }
    :recall(applicant) => {
      held = kept.entry(applicant) else fail refused("NOT-ADMITTED {applicant}")
      self = Desk { applicant, entered: held.grades }
      expect lines == ["OK RECALLED {applicant} {held.course}"]
    }
  }
}

// Only the line's length and its first word matter, and not why it was refused.
fn Desk.follow_refusal(edit self, typed: Str) {
  if typed.size > 1024 {
    @open = none
  } else if typed.upper_ascii().words().first() is some(first) {
    if first == "APPLICANT" or first == "RECALL" { self = Desk {} }
    if first == "SITTING" or not drawn.commands.has(first) { @open = none }
  }
}

fn Desk.number(self) -> Code { @applicant else fail refused("NO-APPLICANT") }

fn Desk.sitting(self) -> Sitting {
  _ = @number()
  @open else fail refused("NO-SITTING")
}

fn Desk.checked(self, code: Code, courses: [Course]) -> (Code, Course) {
  number = @number()
  course = courses.first_where(course => course.code == code) else fail refused("UNKNOWN-COURSE")
  if not @is_confirmed { fail refused("NOT-CONFIRMED") }
  (number, course)
}

fn Desk.advised(self) -> Course {
  _ = @number()
  @failed else fail refused("NO-ADVICE")
}

fn Desk.position(self, sitting: Sitting, subject: Code) -> Size? {
  @entered.find_where(each => each.sitting == sitting and each.subject == subject)
}

fn Desk.end_confirmation(edit self) {
  (@is_read_back, @is_confirmed, @failed) = (false, false, none)
}

// The oldest sitting is first, and its grades are in the order they were entered.
fn Desk.in_read_back_order(self) -> List<Result> {
  @entered.sorted_by(each => (each.sitting.year, model.named(each.sitting)))
}

fn Desk.listing(self) -> List<Text> {
  var lines = List<Text>(), above: Sitting? = none
  for each in @in_read_back_order() {
    if above != each.sitting { lines.push("SITTING {model.named(each.sitting)}") }
    lines.push("GRADE {each.subject} {model.spelled(each.grade)}")
    above = each.sitting
  }

  lines
}
