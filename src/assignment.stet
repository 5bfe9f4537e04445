// Gives each requirement a subject of its own, in the way that needs the fewest new grades.
//
// A library proposes the subjects, and promises nothing that a proof could use. So its answer goes
// through `cheapest.check`, and a wrong one ends the connection before any advice is sent.
import graph
import ./cheapest { Assignment }
import ./names { Code }
import ./results { Result }
import ./rules { Requirement }

// The cost of giving each requirement (a row) each subject (a column), with no results to draw on.
pub type CostTable {
  pub readonly requirements: [Requirement],
  subjects: List<Code>,
  column_of: Map<Code, Int>,
  costs: List<u32>,
}

const already_held: u32 = 0
const new_grade: u32 = 1
const forbidden: u32 = 1 << 30

pub fn CostTable.new(requirements: [Requirement]) -> CostTable {
  claim result.requirements == requirements

  subjects = Set.of(requirements.flat_map(requirement => requirement.subjects)).keys()
  costs = requirements.flat_map(requirement => {
    allowed = Set.of(requirement.subjects)
    subjects.map(subject => if allowed.has(subject) { new_grade } else { forbidden })
  })

  column_of = Map.of_pairs(List.filled_by(subjects.size, column => (subjects[column], column)))
  CostTable { requirements, subjects, column_of, costs }
}

pub fn CostTable.assign(self, available: [Result]) -> Assignment {
  claim result.fits(@requirements) and result.draws_on(available)
  claim cheapest.needs_at_least(result.missing_count(), @requirements, available)

  (picks, prices) = @propose(available)
  cheapest.check(@requirements, available, picks, prices)
    else panic("every route can be met, and the library finds the cheapest way")
}

fn CostTable.propose(self, available: [Result]) -> (List<Code>, List<Int>) {
  var costs = copy @costs
  for each in available {
    column = @column_of.get(each.subject) else continue
    for row, requirement in @requirements {
      edit cost = costs[row * @subjects.size + column]
      if cost == new_grade and each.grade.is_at_least(requirement.minimum) { cost = already_held }
    }
  }

  columns = graph.min_cost_assignment(@requirements.size, @subjects.size, costs)
    .map(column => Int(column else panic("a route has a subject for each requirement")))
  (columns.map(column => @subjects[column]), lowest_prices(costs, @subjects.size, columns))
}

// Raises the price of each row's column until no other row would rather have it. A rise is passed
// along a chain that has each row at most once, so there's at most one round for each row.
fn lowest_prices(costs: [u32], width: Size, columns: [Int]) -> List<Int> {
  var prices = List.filled(columns.size, 0)
  for _ in columns {
    var has_risen = false
    for row, own in columns {
      paid = Int(costs[row * width + own]) + prices[row]
      for rival, column in columns {
        offer = paid - Int(costs[row * width + column])
        if offer > prices[rival] {
          prices[rival] = offer
          has_risen = true
        }
      }
    }

    if not has_risen { break }
  }

  prices
}
