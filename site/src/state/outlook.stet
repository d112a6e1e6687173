// How the rest of the season would go, and which couple the keeper is paying attention to.
import ../rules/season { Entry }
import ../rules/trouble { Trouble, first_trouble }
import ./arranging
import ./keeper

var followed_name = ""

pub live today = keeper.season.today()

// The days that have been played, and then the outlook's. This follows a drag as it happens.
pub live season = keeper.season.left_alone(arranging.layout)
pub live trouble: Trouble? = first_trouble(@season, @today)

// This is none once the season is over.
pub live forecast: Entry? = @season.entries.get(@today - 1)

// The position of the couple whose details are shown.
pub live followed = keeper.season.couples.find_where(it => it.her.name == @followed_name) else 0

pub fn follow(position: Size) { @followed_name = keeper.season.couples[position].her.name }
