import server/store

// The nine-point scale of the school examinations, best first. A1 to C6 are credits.
pub type Grade = a1 | b2 | b3 | c4 | c5 | c6 | d7 | e8 | f9

pub Grade is store.Row

// How a certificate writes it.
pub spec fn Grade.spelling(self) -> [u8] {
  match self {
    :a1 => "A1"
    :b2 => "B2"
    :b3 => "B3"
    :c4 => "C4"
    :c5 => "C5"
    :c6 => "C6"
    :d7 => "D7"
    :e8 => "E8"
    :f9 => "F9"
  }
}

pub Grade is Shown {
  fn text(self) -> Text {
    claim result == @spelling()

    @name.upper_ascii()
  }
}

pub fn Grade.parse(word: Str) -> Grade? {
  claim every grade: Grade {
    (result == grade) == (word.upper_ascii() == grade.spelling())
  }

  Grade.from_name(word.lower_ascii())
}

pub fn Grade.is_at_least(self, minimum: Grade) -> Bool { Int(self) <= Int(minimum) }

expect Grade.all.filter(grade => grade.is_at_least(:c6)).map(grade => "{grade}")
  == ["A1", "B2", "B3", "C4", "C5", "C6"]

expect Grade.parse("D7") == :d7
expect Grade.parse(each("", "A", "A2", "C7")) is none
