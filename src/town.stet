// The six walls, the calendar, and the crowds that pass.
import ./clients { Trade }
import ./poster { Crew }
import ./wall { Wall }

// The month begins on a Monday, and ends on the morning of polling day.
pub const polling_day = 30

pub type Day = Int where 1 <= it <= polling_day

const weekday_names: List<Text> = [
  "Monday", "Tuesday", "Wednesday", "Thursday", "Friday", "Saturday", "Sunday",
]

fn weekday(day: Day) -> Int { (day - 1) % 7 }

pub fn weekday_name(day: Day) -> Text { weekday_names[weekday(day)] }

// Twice as many of a wall's crowd stop for the trade that they're `keen_on`.
pub table Site | title: Str | keen_on: Trade | on_weekdays: Size | on_saturday: Size
    | on_sunday: Size {
  station | "Station" | :dentist   | 900 | 500  | 200
  market  | "Market"  | :candidate | 600 | 1400 | 100
  docks   | "Docks"   | :candidate | 700 | 400  | 100
  tavern  | "Tavern"  | :circus    | 500 | 900  | 400
  park    | "Park"    | :circus    | 300 | 900  | 1100
  chapel  | "Chapel"  | :dentist   | 300 | 200  | 1300
}

pub fn Site.crowd(self, day: Day) -> Size {
  match weekday(day) {
    5 => @on_saturday
    6 => @on_sunday
    else => @on_weekdays
  }
}

pub type Town { walls: List<Wall> } where walls.size == Site.all.size

pub fn Town.new() -> Town { Town { walls: List.filled(Site.all.size, Wall()) } }

pub fn Town.wall(self, site: Site) -> edit Wall { @walls[Int(site)] }

pub spec fn Town.sheets_by(self, crew: Crew) -> Int { @walls.sum(wall => wall.sheets_by(crew)) }
