// The race that the page opens with. Our plan is poor on purpose: both cars stop together, and
// then one rejoins behind a train that it could have cleared.
import ./caution { Caution }
import ./field { Car }
import ./scenario { Scenario }
import ./setup { Deficit }
import ./tires { Rubber, TireSet }

data Entry { car: Car, deficit: Deficit, starts_on: TireSet, stops: List<(Int, TireSet)> }

// From pole position back.
const entries: List<Entry> = [
  Entry { car: :moreau, deficit: 0, starts_on: :s1, stops: [(9, :m1), (31, :s2)] },
  Entry { car: :reyes, deficit: 150, starts_on: :s1, stops: [(9, :m1), (28, :m2)] },
  Entry { car: :okafor, deficit: 100, starts_on: :s1, stops: [(9, :m1), (26, :s2)] },
  Entry { car: :tanaka, deficit: 350, starts_on: :m2, stops: [(20, :h2)] },
  Entry { car: :lindqvist, deficit: 300, starts_on: :s3, stops: [(9, :m2), (34, :s1)] },
  Entry { car: :novak, deficit: 600, starts_on: :s2, stops: [(10, :h2)] },
  Entry { car: :bianchi, deficit: 650, starts_on: :h1, stops: [(29, :s1)] },
  Entry { car: :walsh, deficit: 900, starts_on: :m1, stops: [(9, :h1)] },
  Entry { car: :haddad, deficit: 800, starts_on: :m2, stops: [(10, :h2)] },
  Entry { car: :duarte, deficit: 1200, starts_on: :h2, stops: [(26, :m2)] },
]

pub fn scenario() -> Scenario {
  build() catch _ { panic("the example has a clash of tire sets") }
}

fn build() -> Scenario {
  var scenario = Scenario(44)
  scenario.apply(:caution(Caution { first: 9, last: 11 }))
  scenario.conditions.passing_margin = 1200

  // Our second set of softs was used in qualifying.
  scenario.apply(:rubber(:kestrel, :s2, Rubber { ..Rubber(:soft), used_laps: 3 }))
  for slot, entry in entries {
    scenario.apply(:grid_slot(entry.car, slot))
    scenario.apply(:deficit(entry.car, entry.deficit))
    scenario.apply(:change_set(entry.car, 1, entry.starts_on))
  }

  for entry in entries {
    for (lap, set) in entry.stops { scenario.apply(:add_stop(entry.car, lap, set)) }
  }

  scenario
}
