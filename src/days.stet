// Credentials and deadlines go by whole days, which end at midnight UTC.
import time

// A count of days since 1970-01-01.
pub type Day = Int

const seconds_per_day = 86_400

pub fn day_of(moment: Moment) -> Day {
  // The claims about deadlines call this too, so only this one would notice a mistake in it.
  claim result * 86_400 <= moment.seconds() < (result + 1) * 86_400

  moment.seconds().floor_div(seconds_per_day)
}

pub fn start(day: Day) -> Moment { Moment.from_seconds(day * seconds_per_day) }
pub fn date(day: Day) -> time.Date { time.date(start(day)) }

expect day_of(start(20_826)) == 20_826 and day_of(start(20_826) - 1ms) == 20_825
expect "{date(20_826)}" == "2027-01-08"
