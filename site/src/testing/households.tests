// For page tests: households that use the sample factors.
import ../rules/household { Factor, Household, Line }
import ../samples/families { blank_household }

pub fn commute_and_heating() -> Household {
  var home = blank_household()
  home.lines["commute"] = Line {
    name: "Commute",
    category: :trips,
    unit: :km,
    factor: "petrol_car",
    amount: 50,
    times_a_year: 200,
  }

  home.lines["heating"] = Line {
    name: "Heating",
    category: :bills,
    unit: :kwh,
    factor: "gas",
    amount: 14_000,
  }

  home
}

// Adds a factor that's per mile.
pub fn with_own_factor(take home: Household = blank_household()) -> Household {
  home.factors["own"] = Factor {
    name: "Our van",
    category: :trips,
    unit: :mile,
    low: 0.3,
    high: 0.4,
  }

  home
}
