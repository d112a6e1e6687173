// A season in one tank. Nothing in it is left to chance, so it follows from each day's layout.
import ./couple { Couple, Day }
import ./layout { Layout }
import ./swimming { Habitat }
import ./tanks { Tank }

pub const season_days = 28

// One day of the whole tank, with a Day for each couple.
pub data Entry { key number: Int, layout: Layout, habitat: Habitat, days: List<Day> }

// The entry is what these couples do on that day, in the water that its own layout and tide make.
spec fn Entry.follows(self, couples: [Couple], tank: Tank, number: Int) -> Bool {
  @number == number
    and tank.habitat(@layout, number) returns _
    and @habitat == tank.habitat(@layout, number)
    and @days.size == couples.size
    and every position, couple in couples {
      couple.live_day(@habitat) returns _ and @days[position] == couple.live_day(@habitat)
    }
}

// The couples as the last of these entries left them.
spec fn couples_after(entries: [Entry], tank: Tank) -> [Couple] {
  if entries.last() is some(latest) { latest.days.map(day => day.after) } else { tank.couples() }
}

pub type Season {
  pub readonly tank: Tank,
  pub readonly entries: List<Entry>,
  // The couples as the latest entry left them.
  pub readonly couples: List<Couple>,
}
  // Each day starts where the last one ended, so every claim about a day holds all season long.
  claim every i, entry in @entries {
    entry.follows(couples_after(@entries[..i], @tank), @tank, i + 1)
  }
  claim @couples == couples_after(@entries, @tank)

pub fn Season.new(tank: Tank, layouts: [Layout]) -> Season {
  claim result.tank == tank and result.entries.map(entry => entry.layout) == layouts

  var season = Season { tank, entries: [], couples: tank.couples() }
  for layout in layouts {
    entry = season.next_entry(layout)
    season.couples = entry.days.map(day => day.after)
    season.entries.push(entry)
  }

  season
}

// What the next day would bring, with the tank arranged like this.
pub fn Season.next_entry(self, layout: Layout) -> Entry {
  claim result.layout == layout and result.follows(@couples, @tank, @entries.size + 1)

  number = @entries.size + 1
  habitat = @tank.habitat(layout, number)
  Entry { number, layout, habitat, days: @couples.map(couple => couple.live_day(habitat)) }
}

pub fn Season.is_over(self) -> Bool { @entries.size >= season_days }
pub fn Season.young_born(self) -> Int { @couples.sum(couple => couple.cycle.young_born) }
pub fn Season.dances(self) -> Int { @couples.sum(couple => couple.familiarity) }

// Letting a day pass adds just what was forecast, and changes none of the days before it.
pub proof fn the_forecast_is_exact(season: Season, layout: Layout, later: Season) {
  require later.tank == season.tank
  require later.entries.map(entry => entry.layout)
    == season.entries.map(entry => entry.layout) + [layout]
  claim if season.next_entry(layout) returns forecast {
    later.entries == season.entries + [forecast]
  }

  same_layouts_give_same_days(season, later, season.entries.size)
  spec gone = season.entries.size
  prove later.entries[..gone] == season.entries
  prove later.entries[gone].follows(season.couples, season.tank, gone + 1)
  prove later.entries[gone].layout == layout
  prove if season.next_entry(layout) returns forecast { later.entries[gone].days == forecast.days }
  prove if season.next_entry(layout) returns forecast { later.entries[gone] == forecast }
}

// Two seasons in one tank are alike for as long as their layouts are. So going back to a morning,
// or loading a saved season, brings back the very same days.
pub proof fn same_layouts_give_same_days(one: Season, other: Season, days: Size) {
  require one.tank == other.tank and days <= one.entries.size and days <= other.entries.size
  require every i in 0..days { one.entries[i].layout == other.entries[i].layout }
  claim one.entries[..days] == other.entries[..days]

  if days > 0 { same_layouts_give_same_days(one, other, days - 1) }
}

// The brief's rules, for any couple on any day of any season, set against the day before.
pub proof fn every_day_keeps_the_brief(season: Season, index: Size, position: Size) {
  require index < season.entries.size and position < season.entries[index].days.size

  spec entry = season.entries[index]
  spec day = entry.days[position]
  spec before = couples_after(season.entries[..index], season.tank)[position]
  spec water = season.tank.habitat(entry.layout, index + 1)
  spec have_met = day.her.dawn.end() == day.him.dawn.end()
  claim have_met or day.after.cycle.clocks() == before.cycle.clocks_tomorrow()
  claim day.after.cycle.clocks().hours_apart() <= before.cycle.clocks_tomorrow().hours_apart()
    or day.eggs_passed() is not none
  claim if day.eggs_passed() is not none {
    have_met and (before.cycle.pouch is none or day.night.birth is not none)
  }

  claim if day.night.birth is some(birth) { birth.young <= (before.cycle.pouch?.eggs else 0) }
  claim day.her.leads(before.her.perch, day.after.her.perch, water)
  claim day.him.leads(before.him.perch, day.after.him.perch, water)

  prove entry.follows(couples_after(season.entries[..index], season.tank), season.tank, index + 1)
  prove entry.habitat == water
  prove day == before.live_day(water)
  prove before.live_day(water) returns _
}
