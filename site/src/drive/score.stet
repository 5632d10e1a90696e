// What a trip is worth. Times are in hundredths of a second, so that nothing is ever rounded.
import ../law/court { ticks_per_second }
import ../law/docket { Docket }
import ./routes { Route }

pub fn time_of(ticks: Int) -> Int {
  claim result * ticks_per_second == ticks * 100

  ticks * (100 / ticks_per_second)
}

// Every $10 of fines is a second in court.
pub fn time_in_court(dollars: Int) -> Int { dollars * 10 }

pub fn final_time(docket: Docket) -> Int {
  // A tick is 0.02 seconds, and each dollar on the ticket is 0.1.
  claim result
    == 2 * docket.now + 10 * docket.readings.sum(reading => reading.fines.sum(fine => fine.dollars))

  time_of(docket.now) + time_in_court(docket.total)
}

pub fn time_for_three_stars(route: Route) -> Int { route.par_seconds * 100 }
pub fn time_for_two_stars(route: Route) -> Int { route.par_seconds * 150 }

pub fn stars_for(route: Route, time: Int) -> Int {
  if time <= time_for_three_stars(route) {
    3
  } else if time <= time_for_two_stars(route) {
    2
  } else {
    1
  }
}

expect [2700, 2701, 4050, 4051].map(time => stars_for(:avenue, time)) == [3, 2, 2, 1]
