// Which day and which couple the keeper is looking at. Every view takes its day from here. None of
// this is saved.
import ../rules/season { Entry }
import ./keeper
import ./outlook
import ./playback

var followed_name = ""

// The day that has been picked in the calendar, since the date or the tank last changed.
var picked_day: Int? = none

// The diary tells the day that's picked, or else the latest to have been played. That's day 0,
// which has no diary, before the first dawn.
pub live diary_day = @picked_day else (outlook.today - 1)

// The day that's forecast is today, unless a later one is picked.
live forecast_day = max(@picked_day else 0, outlook.today)
pub live is_preview = @forecast_day > outlook.today

// The tank, its caption, the date and the cards all show this day. It's the one that's being
// watched, or else the one that's forecast, which is past the last once the season is over.
pub live tank_day = playback.entry?.number else @forecast_day

// What happens on the tank's day. This is none if that's past the last.
pub live entry: Entry? = playback.entry else outlook.season.entries.get(@tank_day - 1)

// The couples as they wake on the tank's day.
pub live couples = outlook.season.couples_before(@tank_day)

// The position of the couple whose details are shown.
pub live followed = keeper.season.couples.find_where(it => it.her.name == @followed_name) else 0

pub fn follow(position: Size) { @followed_name = keeper.season.couples[position].her.name }

// A day that's still to come is shown in the tank, so it ends any show.
pub fn pick(day: Int) {
  if day >= outlook.today { playback.stop() }
  @picked_day = day
}

pub fn back_to_today() { @picked_day = none }

// Watching the dawn changes the date, so that ends a preview too.
task follow_date {
  restart on outlook.today, keeper.tank

  back_to_today()
}
