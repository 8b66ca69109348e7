// What the tests of several modules start from.
import ./weather { Day, Frost, Year, winter_days }

// A year of clear nights that all have the same frost, and a channel that runs well.
pub fn steady_year(frost: Frost) -> Year {
  Year { days: [Day { flow: 4, sky: :clear, frost }; winter_days], heats: [1, 1, 2, 2, 3] }
}
