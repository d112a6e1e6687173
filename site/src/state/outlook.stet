// How the rest of the season would go, if the tank were left as it is. None of this is saved.
import ../rules/trouble { Trouble, first_trouble }
import ./arranging
import ./keeper

pub live today = keeper.season.today()

// The days that have been played, and then the outlook's. This follows a drag as it happens.
pub live season = keeper.season.left_alone(arranging.layout)
pub live trouble: Trouble? = first_trouble(@season, @today)
