// Finds the first thing that goes wrong in a season.
import ./couple { Day }
import ./layout { Layout }
import ./season { Season, season_days }

// A day's number, and the position of a couple in their tank's list.
pub data Trouble { day: Int, position: Size }

// They meet, she keeps her eggs, and each has a meal and a night at home.
pub spec fn goes_well(day: Day) -> Bool {
  day.dance is not none
    and not day.night.were_eggs_dropped
    and day.her.has_eaten
    and day.him.has_eaten
    and day.after.her.perch == day.after.her.home
    and day.after.him.perch == day.after.him.home
}

fn has_trouble(day: Day) -> Bool {
  claim result == not goes_well(day)

  is_anyone_hungry = not day.her.has_eaten or not day.him.has_eaten
  is_anyone_stranded = not day.after.her.is_home() or not day.after.him.is_home()
  day.dance is none or day.night.were_eggs_dropped or is_anyone_hungry or is_anyone_stranded
}

// The first day of trouble from day `from` on, with the first couple listed who have it.
pub fn first_trouble(season: Season, from: Int) -> Trouble? {
  claim every i, entry in season.entries {
    if from <= i + 1 and (result is none or i + 1 < (result?.day else 0)) {
      entry.days.all(goes_well)
    }
  }

  claim if result is some(found) {
    found.day >= from
      and season.entries.get(found.day - 1) is some(entry)
      and entry.days.get(found.position) is some(day)
      and not goes_well(day)
      and entry.days[..found.position].all(goes_well)
  }

  for entry in season.entries {
    if entry.number >= from and entry.days.find_where(has_trouble) is some(position) {
      return Trouble { day: entry.number, position }
    }
  }

  none
}

// How many days can go by before the first trouble, or else the season's end, with this layout.
pub fn days_before_trouble(season: Season, layout: Layout) -> Size {
  require season.entries.size <= season_days

  // None of those days has trouble, and the next one does, if there is one.
  spec stop = season.entries.size + result
  claim stop <= 28
  claim if season.left_alone(layout) returns outlook {
    (every i in season.entries.size..stop { outlook.entries[i].days.all(goes_well) })
      and (stop == 28 or not outlook.entries[stop].days.all(goes_well))
  }

  trouble = first_trouble(season.left_alone(layout), season.today())
  (trouble?.day else (season_days + 1)) - season.today()
}
