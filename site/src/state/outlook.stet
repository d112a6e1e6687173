// What the next day would bring, and which couple the keeper is paying attention to.
import ../rules/season { Entry }
import ./arranging
import ./keeper

var followed_name = ""

// This follows a drag as it happens, and is none once the season is over.
pub live forecast: Entry? = if keeper.season.is_over() {
  none
} else {
  keeper.season.next_entry(arranging.layout)
}

// The position of the couple whose details are shown.
pub live followed = keeper.season.couples.find_where(it => it.her.name == @followed_name) else 0

pub fn follow(position: Size) { @followed_name = keeper.season.couples[position].her.name }
