// The nine-point scale of the school examinations, best first. A1 to C6 are credits.
pub type Grade = a1 | b2 | b3 | c4 | c5 | c6 | d7 | e8 | f9

pub Grade is Shown {
  fn text(self) -> Text { @name.upper_ascii() }
}

pub fn Grade.parse(word: Str) -> Grade? { Grade.from_name(word.lower_ascii()) }

pub fn Grade.is_at_least(self, minimum: Grade) -> Bool { Int(self) <= Int(minimum) }

expect Grade.all.filter(grade => grade.is_at_least(:c6)).map(grade => "{grade}")
  == ["A1", "B2", "B3", "C4", "C5", "C6"]

expect Grade.parse("D7") == :d7
expect Grade.parse(each("", "A", "A2", "C7")) is none
