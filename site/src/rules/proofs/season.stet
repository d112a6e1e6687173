// What follows, over a whole season, from the claims about a day.
part of season

// However many days pass with the tank left alone, they go as the outlook showed. The forecast is
// a day of the outlook, so it's exact too.
pub proof fn the_outlook_is_exact(season: Season, layout: Layout, days: Size, later: Season) {
  require later.tank == season.tank and later.entries.size <= season_days
  require later.entries.map(entry => entry.layout)
    == season.entries.map(entry => entry.layout) + List.filled(days, layout)
  claim if season.left_alone(layout) returns outlook {
    later.entries == outlook.entries[..later.entries.size]
  }

  if season.left_alone(layout) returns outlook {
    same_layouts_give_same_days(outlook, later, later.entries.size)
  }
}

// Two seasons in one tank are alike for as long as their layouts are. So going back to a morning,
// or loading a saved season, brings back the very same days.
pub proof fn same_layouts_give_same_days(one: Season, other: Season, days: Size) {
  require one.tank == other.tank and days <= one.entries.size and days <= other.entries.size
  require every i in 0..days { one.entries[i].layout == other.entries[i].layout }
  claim one.entries[..days] == other.entries[..days]

  if days > 0 { same_layouts_give_same_days(one, other, days - 1) }
}

// The brief's rules, for any couple on any day of any season, set against the day before.
pub proof fn every_day_keeps_the_brief(season: Season, index: Size, position: Size) {
  require index < season.entries.size and position < season.entries[index].days.size

  spec entry = season.entries[index]
  spec day = entry.days[position]
  spec before = couples_after(season.entries[..index], season.tank)[position]
  spec water = season.tank.habitat(entry.layout, index + 1)
  spec have_met = day.her.dawn.end() == day.him.dawn.end()
  claim have_met or day.after.cycle.clocks() == before.cycle.clocks_tomorrow()
  claim day.after.cycle.clocks().hours_apart() <= before.cycle.clocks_tomorrow().hours_apart()
    or day.eggs_passed() is not none
  claim if day.eggs_passed() is not none {
    have_met and (before.cycle.pouch is none or day.night.birth is not none)
  }

  claim if day.night.birth is some(birth) { birth.young <= (before.cycle.pouch?.eggs else 0) }
  claim day.her.leads(before.her.perch, day.after.her.perch, water)
  claim day.him.leads(before.him.perch, day.after.him.perch, water)

  prove entry.follows(couples_after(season.entries[..index], season.tank), season.tank, index + 1)
}

proof fn totals_match_the_calendar(season: Season, days: Size) {
  require days <= season.entries.size

  spec couples = couples_after(season.entries[..days], season.tank)
  claim couples.sum(couple => couple.cycle.young_born)
    == season.entries[..days].sum(entry => entry.days.sum(births))
  claim couples.sum(couple => couple.cycle.young_lost)
    == season.entries[..days].sum(entry => entry.days.sum(losses))
  claim couples.sum(couple => couple.familiarity)
    == season.entries[..days].sum(entry => entry.days.sum(meetings))

  if days > 0 {
    totals_match_the_calendar(season, days - 1)
    totals_grow(
      couples_after(season.entries[..days - 1], season.tank),
      season.entries[days - 1].days,
    )
  }
}

proof fn totals_grow(couples: [Couple], days: [Day]) {
  require couples.size == days.size
  require every i, day in days {
    day.after.cycle.young_born == couples[i].cycle.young_born + births(day)
      and day.after.cycle.young_lost == couples[i].cycle.young_lost + losses(day)
      and day.after.familiarity == couples[i].familiarity + meetings(day)
  }

  claim days.map(day => day.after).sum(couple => couple.cycle.young_born)
    == couples.sum(couple => couple.cycle.young_born) + days.sum(births)
  claim days.map(day => day.after).sum(couple => couple.cycle.young_lost)
    == couples.sum(couple => couple.cycle.young_lost) + days.sum(losses)
  claim days.map(day => day.after).sum(couple => couple.familiarity)
    == couples.sum(couple => couple.familiarity) + days.sum(meetings)

  if days.size > 0 { totals_grow(couples[1..], days[1..]) }
}

// Up to any day, the births in a couple's row of the calendar never outnumber the eggs that the row
// shows passing, with the 60 that he began with. The rest were reported lost, or are in his pouch.
pub proof fn no_row_has_more_young_than_eggs(season: Season, position: Size, days: Size) {
  require position < season.tank.couples().size and days <= season.entries.size

  spec so_far = season.entries[..days]
  spec young = so_far.sum(entry => entry.days.get(position)?.night.birth?.young else 0)
  spec lost = so_far.sum(entry => Int(entry.days.get(position)?.young_lost else 0))
  spec eggs = 60 + so_far.sum(entry => entry.days.get(position)?.eggs_passed() else 0)
  claim couples_after(so_far, season.tank).get(position) is some(couple)
    and couple.cycle.young_born == young
    and couple.cycle.young_lost == lost
    and couple.cycle.eggs_received == eggs
    and young + lost + (couple.cycle.pouch?.living else 0) == eggs
  claim young <= eggs

  if days > 0 { no_row_has_more_young_than_eggs(season, position, days - 1) }
}
