// The kinds of text that go into replies. Neither can break a reply's lines.

// One word that a clerk types: a subject, a course, an examination or a registration number. It's
// always in capitals, so that one thing has one spelling.
pub type Code = Text
  where is_code(it), "must be 1 to 32 capital letters, digits, hyphens or slashes"

pub type Title = Text where is_title(it), "must be one line of 1 to 200 bytes"

fn is_code(text: Str) -> Bool {
  1 <= text.size <= 32 and text.bytes.all(byte => byte is 'A'..='Z' | '0'..='9' | '-' | '/')
}

fn is_title(text: Str) -> Bool {
  1 <= text.size <= 200 and not text.char_list().any(char => char.is_unsafe_to_print())
}

expect is_code("FURTHER-MATHS") and is_code("4250101/001")
expect not is_code(each("", "maths", "TWO WORDS", "É", "A".repeat(33)))
expect is_title("Yorùbá Studies")
expect not is_title(each("", "Law\nOK", "Law\r"))
