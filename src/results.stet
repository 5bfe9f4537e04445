// An applicant's examination results.
import server/store
import ./grade { Grade }
import ./names { Code }

pub type Year = Int where 1000 <= it <= 9999

// The candidate's number tells apart two sittings of one examination in the same year.
pub data Sitting { year: Year, exam: Code, number: Code }

pub Sitting is Ordered
pub Sitting is store.Row

pub Sitting is Shown {
  fn text(self) -> Text { "{@exam} {@year} {@number}" }
}

// A sitting, however its number is spelled. It's only compared, and never saved or shown.
pub data SittingKey { year: Year, exam: Code, number: Text }

pub SittingKey is Ordered
pub SittingKey is store.Row

pub fn Sitting.key(self) -> SittingKey {
  // The number is what's left once hyphens and slashes are out, and then the zeros at the front.
  claim result.year == @year and result.exam == @exam and result.number.get(0) != '0'
  claim any zeros: List<u8> {
    zeros.all(byte => byte == '0')
      and zeros + result.number.bytes == @number.bytes.filter(byte => byte != '-' and byte != '/')
  }

  joined = @number.bytes.filter(byte => byte is not '-' | '/')
  number = joined[joined.skip(0, "0")..].utf8() else panic("a Code is ASCII")
  SittingKey { year: @year, exam: @exam, number }
}

pub data Result { sitting: Sitting, subject: Code, grade: Grade }

pub Result is store.Row

pub Result is Shown {
  fn text(self) -> Text { "{@subject} {@grade} FROM {@sitting}" }
}

pub spec fn has_sat(results: [Result], sitting: Sitting) -> Bool {
  any each in results { each.sitting == sitting }
}

// Each sitting once, oldest first, whatever order the results are in.
pub fn sittings_of(results: [Result]) -> List<Sitting> {
  claim every each in results { result.has(each.sitting) }
  claim every sitting in result { has_sat(results, sitting) }
  claim result.all_distinct(sitting => sitting)

  var sittings = List<Sitting>()
  for each in results { sittings.push_unique(each.sitting) }
  sittings.sorted()
}

// The results from some sittings, best grade first. Ties are broken in full, so that the grades
// that an answer names don't depend on the order of entry.
pub fn best_first(results: [Result], sittings: [Sitting]) -> List<Result> {
  claim every each in result { results.has(each) and sittings.has(each.sitting) }
  claim every each in results {
    if sittings.has(each.sitting) { result.has(each) }
  }

  results
    .filter(each => sittings.has(each.sitting))
    .sorted_by(each => (Int(each.grade), each.subject, each.sitting))
}
