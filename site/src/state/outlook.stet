// How the rest of the season would go, and which day and couple the keeper is looking at. None of
// this is saved.
import ../rules/season { Entry }
import ../rules/trouble { Trouble, first_trouble }
import ./arranging
import ./keeper
import ./playback

var followed_name = ""

// The day that has been picked in the calendar, since the date or the tank last changed.
pub var picked_day: Int? = none

pub live today = keeper.season.today()

// The days that have been played, and then the outlook's. This follows a drag as it happens.
pub live season = keeper.season.left_alone(arranging.layout)
pub live trouble: Trouble? = first_trouble(@season, @today)

// The tank shows this day while nothing is being watched. It's today, or a later one that's picked.
live shown_day = max(@picked_day else 0, @today)
pub live is_preview = @shown_day > @today

// The couples as they wake on that day.
pub live couples = @season.couples_before(@shown_day)

// This is none once the season is over.
pub live forecast: Entry? = @season.entries.get(@shown_day - 1)

// The position of the couple whose details are shown.
pub live followed = keeper.season.couples.find_where(it => it.her.name == @followed_name) else 0

pub fn follow(position: Size) { @followed_name = keeper.season.couples[position].her.name }

// A day that's still to come is shown in the tank, so it ends any show.
pub fn pick(day: Int) {
  if day >= @today { playback.stop() }
  @picked_day = day
}

pub fn back_to_today() { @picked_day = none }

// Watching the dawn changes the date, so that ends a preview too.
task follow_date {
  restart on @today, keeper.tank

  back_to_today()
}
