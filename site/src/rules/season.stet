// A season in one tank. Nothing in it is left to chance, so it follows from each day's layout.
import ./couple { Couple, Day }
import ./layout { Layout }
import ./swimming { Habitat }
import ./tanks { Tank }

part proofs/season

pub const season_days = 28

// One day of the whole tank, with a Day for each couple.
pub data Entry { key number: Int, layout: Layout, habitat: Habitat, days: List<Day> }

// The entry is what these couples do on that day, in the water that its own layout and tide make.
spec fn Entry.follows(self, couples: [Couple], tank: Tank, number: Int) -> Bool {
  @number == number
    and tank.habitat(@layout, number) returns _
    and @habitat == tank.habitat(@layout, number)
    and @days.size == couples.size
    and every position, couple in couples {
      couple.live_day(@habitat) returns _ and @days[position] == couple.live_day(@habitat)
    }
}

// The couples as the last of these entries left them.
spec fn couples_after(entries: [Entry], tank: Tank) -> [Couple] {
  if entries.last() is some(latest) { latest.days.map(day => day.after) } else { tank.couples() }
}

pub type Season {
  pub readonly tank: Tank,
  pub readonly entries: List<Entry>,
  // The couples as the latest entry left them.
  pub readonly couples: List<Couple>,
}
  // Each day starts where the last one ended, so every claim about a day holds all season long.
  claim every i, entry in @entries {
    entry.follows(couples_after(@entries[..i], @tank), @tank, i + 1)
  }
  claim @couples == couples_after(@entries, @tank)

pub fn Season.new(tank: Tank, layouts: [Layout]) -> Season {
  claim result.tank == tank and result.entries.map(entry => entry.layout) == layouts

  var season = Season { tank, entries: [], couples: tank.couples() }
  for layout in layouts { season.pass_day(layout) }

  season
}

fn Season.pass_day(edit self, layout: Layout) {
  entry = @next_entry(layout)
  @couples = entry.days.map(day => day.after)
  @entries.push(entry)
}

// What the next day would bring, with the tank arranged like this.
fn Season.next_entry(self, layout: Layout) -> Entry {
  claim result.layout == layout and result.follows(@couples, @tank, @entries.size + 1)

  number = @entries.size + 1
  habitat = @tank.habitat(layout, number)
  Entry { number, layout, habitat, days: @couples.map(couple => couple.live_day(habitat)) }
}

// The outlook: the whole season as it would end, if the tank were left like this from today on.
pub fn Season.left_alone(self, layout: Layout) -> Season {
  claim result.tank == @tank and result.entries.size == max(@entries.size, 28)
  claim result.entries[..@entries.size] == @entries
  claim every i in @entries.size..result.entries.size { result.entries[i].layout == layout }

  var whole = self
  while not whole.is_over() { whole.pass_day(layout) }

  whole
}

// The number of the day whose dawn is next.
pub fn Season.today(self) -> Int { @entries.size + 1 }

// The couples as they are just before the dawn of this day, which may be today.
pub fn Season.couples_before(self, day: Int) -> List<Couple> {
  require 1 <= day <= @entries.size + 1
  claim result == couples_after(@entries[..day - 1], @tank)
  claim if @entries.get(day - 1) is some(entry) { entry.follows(result, @tank, day) }

  if day == 1 { @tank.couples() } else { @entries[day - 2].days.map(eve => eve.after) }
}

pub fn Season.is_over(self) -> Bool { @entries.size >= season_days }

// The score is all the births in the calendar.
pub fn Season.young_born(self) -> Int {
  claim result == @entries.sum(entry => entry.days.sum(births))

  proof totals_match_the_calendar(self, @entries.size)
  @couples.sum(couple => couple.cycle.young_born)
}

pub fn Season.dances(self) -> Int {
  claim result == @entries.sum(entry => entry.days.sum(meetings))

  proof totals_match_the_calendar(self, @entries.size)
  @couples.sum(couple => couple.familiarity)
}

pub fn Season.young_lost(self) -> Int {
  claim result == @entries.sum(entry => entry.days.sum(losses))

  proof totals_match_the_calendar(self, @entries.size)
  @couples.sum(couple => couple.cycle.young_lost)
}

pub fn Season.clutches_let_go(self) -> Int {
  @entries.sum(entry => entry.days.count(day => day.night.were_eggs_dropped))
}

spec fn losses(day: Day) -> Int { day.young_lost }
spec fn births(day: Day) -> Int { day.night.birth?.young else 0 }

spec fn meetings(day: Day) -> Int {
  if day.dance is none { 0 } else { 1 }
}
