// The oak's year, which runs from one harvest to the next. Day 0 is the first of September.

pub const days_in_year = 365

pub type Day = Int where 0 <= it < days_in_year
pub data Date { year: Int, day: Day }

// The picture is ripe from 15 to 19 November, and fallen acorns sprout on 21 March.
pub const first_ripe_day = 75
pub const last_ripe_day = 79
pub const sprouting_day = 201

pub type Season = autumn | winter | spring | summer

pub table Month | title: Str  | first_day: Day | season: Season {
  september     | "September" | 0              | :autumn
  october       | "October"   | 30             | :autumn
  november      | "November"  | 61             | :autumn
  december      | "December"  | 91             | :winter
  january       | "January"   | 122            | :winter
  february      | "February"  | 153            | :winter
  march         | "March"     | 181            | :spring
  april         | "April"     | 212            | :spring
  may           | "May"       | 242            | :spring
  june          | "June"      | 273            | :summer
  july          | "July"      | 303            | :summer
  august        | "August"    | 334            | :summer
}

pub fn month_of(day: Day) -> Month {
  Month.all.last_where(month => month.first_day <= day) else panic("September begins on day 0")
}

pub fn date_of(day: Day) -> Text {
  month = month_of(day)
  "{day - month.first_day + 1} {month.title}"
}

// When it's next that day, counting today. One that has passed comes in the following year.
pub fn Date.next(self, day: Day) -> Date {
  Date { year: if day < @day { @year + 1 } else { @year }, day }
}

pub spec fn days_between(from: Date, to: Date) -> Int {
  (to.year - from.year) * 365 + to.day - from.day
}

pub fn is_ripe(day: Day) -> Bool { first_ripe_day <= day <= last_ripe_day }

// The basket stands under the oak until the ripe days are over.
pub fn is_harvest(day: Day) -> Bool { day <= last_ripe_day }
