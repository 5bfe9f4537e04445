fn neco(year: Int) -> Sitting { Sitting { year, exam: "NECO", number: "1" } }

fn confirmed() -> Application {
  var entry = Application("ADA")
  entry.open(neco(2024))
  _ = entry.add_grades([("A", :b2), ("B", :d7)])
  _ = entry.read_back()
  entry.confirm()
  entry
}

test "every change has to be read back and confirmed again" {
  var entry = confirmed()
  match each(0..4) {
    0 => entry.open(neco(2025))
    1 => _ = entry.add_grades([("C", :a1)])
    2 => entry.remove_grade("B")
    else => _ = entry.drop_sitting()
  }

  expect entry.confirmed_results() fails :not_confirmed
  expect entry.confirm() fails :not_read_back
}

test "a subject has one grade in a sitting, and a refused line adds none of its grades" {
  var entry = confirmed()
  expect entry.add_grades([("C", :a1), ("B", :c6)]) fails :duplicate("B")
  expect entry.add_grades([("C", :a1), ("C", :a1)]) fails :duplicate("C")
  expect entry.confirmed_results().map(each => each.grade) == [Grade.b2, Grade.d7]
}

test "corrections touch only the open sitting" {
  var entry = confirmed()
  entry.open(neco(2025))
  expect entry.remove_grade("B") fails :not_entered("B")
  _ = entry.add_grades([("A", :f9), ("B", :c6)])
  entry.remove_grade("A")
  expect entry.read_back().map(each => each.grade) == [Grade.b2, Grade.d7, Grade.c6]

  entry.open(neco(2024))
  expect entry.drop_sitting() == neco(2024)
  expect entry.add_grades([("C", :a1)]) fails :no_sitting
  expect entry.read_back() == [Result { sitting: neco(2025), subject: "B", grade: :c6 }]
}

test "an eleventh sitting is refused, but the ten can still be corrected" {
  var entry = Application("ADA")
  for year in 2010..2020 {
    entry.open(neco(year))
    _ = entry.add_grades([("A", :f9)])
  }

  expect entry.open(neco(2020)) fails :too_many_sittings(10)
  entry.open(neco(2010))
  _ = entry.drop_sitting()
  entry.open(neco(2020))
}
