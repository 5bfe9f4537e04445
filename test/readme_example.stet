// Types README.md's example into the built server, and expects exactly the replies that it shows.
import ./server { connect, read_to_end, sample_rules }

const readme: Str = embed "../README.md"

fn main() {
  running = server.start(sample_rules, ["--data", "data"])
  clerk = connect()
  var shown = ""
  for line in example() {
    if line.strip_prefix("> ") is some(typed) {
      clerk.add("{typed}\n")
    } else {
      shown += "{line}\r\n"
    }
  }

  replies = read_to_end(clerk)
  if replies != shown { panic("the example's replies are really {replies}") }
  running.stop()
}

// The indented lines from the greeting to the next heading.
fn example() -> List<Str> {
  start = readme.find_bytes("    OK READY ") else panic("README.md has no example")
  (section, _) = readme[start..].cut_text("\n#")
  section.lines().filter_map(line => line.strip_prefix("    "))
}
