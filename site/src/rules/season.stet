// A season in one tank. Nothing in it is left to chance, so it follows from each day's layout.
import ./couple { Couple, Day }
import ./layout { Layout }
import ./swimming { Habitat }
import ./tanks { Tank }

pub const season_days = 28

// One day of the whole tank, with a Day for each couple.
pub data Entry { key number: Int, layout: Layout, habitat: Habitat, days: List<Day> }

pub type Season {
  pub readonly tank: Tank,
  pub readonly entries: List<Entry>,
  // The couples as the latest entry left them.
  pub readonly couples: List<Couple>,
}

pub fn Season.new(tank: Tank, layouts: [Layout]) -> Season {
  var season = Season { tank, entries: [], couples: tank.couples() }
  for layout in layouts {
    entry = season.next_entry(layout)
    season.couples = entry.days.map(day => day.after)
    season.entries.push(entry)
  }

  season
}

// What the next day would bring, with the tank arranged like this.
pub fn Season.next_entry(self, layout: Layout) -> Entry {
  number = @entries.size + 1
  habitat = @tank.habitat(layout, number)
  Entry { number, layout, habitat, days: @couples.map(couple => couple.live_day(habitat)) }
}

pub fn Season.is_over(self) -> Bool { @entries.size >= season_days }
pub fn Season.young_born(self) -> Int { @couples.sum(couple => couple.cycle.young_born) }
pub fn Season.dances(self) -> Int { @couples.sum(couple => couple.familiarity) }
