import random
import ./drawn

// Rules with one course, whose routes are given.
fn with_routes(routes: Str) -> Text {
  `{"university": "U", "exam_groups": [["WAEC", "NECO"], ["NECO", "NABTEB"]],`
    + `"subjects": ["A", "B", "C"], "courses": [{"code": "X", "name": "X", "routes": [`
    + routes
    + `]}]}`
}

fn with_route(fields: Str) -> Text { with_routes(`{"max_sittings": 2, ` + fields + `}`) }

fn with_choice(count: Int, from: Str) -> Text {
  choice = `{"name": "G", "grade": "C6", "count": ` + "{count}" + `, "from": ` + from + `}`
  with_route(`"compulsory": {"A": "B3"}, "choices": [` + choice + `]`)
}

fn problem(contents: Str) -> Text {
  _ = parse(contents) catch e { return e.reason }
  "none"
}

test "a group becomes one requirement for each subject that it asks for" {
  parsed = parse(with_choice(2, `["B", "C"]`))
  expect parsed.exams == ["WAEC", "NECO", "NABTEB"]

  group = Requirement { name: "G", subjects: ["B", "C"], minimum: :c6 }
  expect parsed.courses[0].routes[0] == Route {
    max_sittings: 2,
    exam_groups: [["WAEC", "NECO"], ["NECO", "NABTEB"]],
    requirements: [Requirement { name: "A", subjects: ["A"], minimum: :b3 }, group, group],
  }
}

test "a route may have its own examinations, and a group may take any subject" {
  fields = `"exam_groups": [["WAEC"]], "choices": [{"name": "G", "count": 1, "grade": "E8"}]`
  parsed = parse(with_route(fields))
  route = parsed.courses[0].routes[0]
  expect route.exam_groups == [["WAEC"]]
  expect route.requirements == [Requirement { name: "G", subjects: ["A", "B", "C"], minimum: :e8 }]
}

test "a course that everyone or nobody would qualify for is refused" {
  expect problem(with_routes("")) == "X: it has no routes"
  expect problem(with_route(`"choices": []`)) == "X, route 1: it's empty"
  expect problem(with_route(each(`"exam_groups": []`, `"exam_groups": [[]]`)))
    == "X, route 1, exam_groups: it's empty"
  expect problem(with_choice(2, `["A", "B"]`))
    == "X, route 1: nobody could meet it without using a subject twice"
  expect problem(with_choice(1 << 50, `["B"]`))
    == "X, route 1, G: it asks for more subjects than it lists"
  expect problem(with_choice(0, `["B"]`)).contains("count")
  expect problem(with_routes(`{"max_sittings": 0}`)).contains("max_sittings")
}

test "a slip in a name or a grade is refused" {
  expect problem(with_choice(1, `["B", "B"]`)) == "X, route 1, G: B is listed twice"
  expect problem(with_choice(1, `["D"]`)) == "X, route 1, G: D isn't listed at the top of the file"
  expect problem(with_route(`"compulsory": {"D": "C6"}`)).contains("D isn't listed")
  expect problem(with_route(`"exam_groups": [["GCE"]]`)).contains("GCE isn't listed")
  expect problem(with_route(`"compulsory": {"A": "F9"}`)).contains("F9 isn't a grade from A1 to E8")
  expect problem(with_route(`"compulsory": {"A": "C6", "A": "B3"}`)) != "none"
  expect problem(with_route(`"compulsary": {"A": "C6"}`)).contains("compulsary")
  expect problem(with_choice(1, `["b"]`)).contains("capital letters")
  expect problem(with_routes(`]}, {"code": "X", "name": "Y", "routes": [`))
    == "courses: X is listed twice"
}

fn with_places(value: Str) -> Text {
  with_choice(1, `["B"]`).replace(`"routes"`, `"places": ` + value + `, "routes"`)
}

test "a course's places are a whole number from 0 up, or are left out" {
  expect parse(with_choice(1, `["B"]`)).courses[0].places is none

  count = each(0, 2, 1 << 60)
  expect parse(with_places("{count}")).courses[0].places == count
}

test "any other value for places is refused, with where it is" {
  value = each("-1", "1.5", "null", `"2"`, "true", "[]")
  expect problem(with_places(value)).contains("courses[0].places")
}

// ## Any value, in any file

// The tree with one value replaced, for each value in it, and the location of that value.
fn replacements(tree: json.Tree, location: Str, wrong: json.Tree) -> List<(Text, json.Tree)> {
  var found: List<(Text, json.Tree)> = [(location.trim_prefix("."), wrong)]
  match tree {
    :list(items) => for i, item in items {
      for (at, changed) in replacements(item, "{location}[{i}]", wrong) {
        found.push((at, :list(items[..i] + [changed] + items[i + 1..])))
      }
    }
    :object(members) => for i, name in members.value.names {
      for (at, changed) in replacements(members.value.values[i], "{location}.{name}", wrong) {
        var whole = copy tree
        expect whole.put(name, changed)
        found.push((at, whole))
      }
    }
    else => {}
  }

  found
}

// A drawn file that's good but for one value, for each of its values.
fn spoiled(seed: u64, wrong: json.Tree) -> List<(Text, Text)> {
  var rng = random.new(seed)
  tree = json.parse(drawn.rules_file(drawn.courses(edit rng))).root().tree()
  replacements(tree, "", wrong)[1..].map(((location, changed)) => (location, changed.json()))
}

test "an error begins with the location of the value that's wrong" (seed: u64) {
  for (location, contents) in spoiled(seed, :bool(true)) {
    expect problem(contents).starts_with("{location}: must be ")
  }
}

test "a null anywhere is refused, with its location" (seed: u64) {
  for (location, contents) in spoiled(seed, :null) {
    expect problem(contents) == "{location}: is null"
  }
}
