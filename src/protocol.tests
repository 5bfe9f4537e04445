expect parse("\tgrade  maths b3 English C6 ") == :grade([("MATHS", :b3), ("ENGLISH", :c6)])

expect parse("SITTING neco 2024 12ab")
  == :sitting(Sitting { year: 2024, exam: "NECO", number: "12AB" })

expect parse(each("", " ", "GRAID MATHS B3")) fails :unknown_command
expect parse(each("GRADE", "GRADE MATHS", "GRADE MATHS B3 ENGLISH", "DROP MATHS")) fails :usage(_)
expect parse(each("GRADE MATHS B4", "GRADE B3 MATHS")) fails :bad_grade

expect parse(
  "SITTING WAEC {each("24", "20244", "-2024", "2O24", "9".repeat(30))} 1"
) fails :bad_year

expect parse("SITTING WAEC {each("02024", "0002024", "+2024", "0999")} 1") fails :bad_year
expect parse("SITTING WAEC {each("1000", "9999")} 1") succeeds

expect parse(each("APPLICANT Adé", "APPLICANT {"1".repeat(33)}")) fails :bad_word

expect interpret("drop") == :command(:drop)
expect interpret(" \tSitting NECO 25 222") == :invalid(:verb(:sitting), :bad_year)
expect interpret(each("SITING NECO 2025 222", "SITTINGS")) == :invalid(:unknown, :unknown_command)
expect interpret(each("", " \t\r")) == :invalid(:blank, :unknown_command)

test "any line is a command or a refusal" (verb: Verb, rest: List<u8>) {
  _ = parse(concat([verb.name, " ", rest])) catch reason {
    expect reason != :unknown_command
    return
  }
}
