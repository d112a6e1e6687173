// All that the keeper has decided in one tank. This is what's saved and what Undo takes back. The
// seahorses are always worked out from it afresh, so no saved text can put them in a wrong state.
import json { Json }
import ./layout { Kind, Layout, Piece }
import ./season { Season, season_days }

// `past` has the layout of each day that has gone by, and `layout` is the next day's.
pub data Plan is Json { past: List<Layout> = [], layout: Layout = Layout {} }
  where past.size <= season_days

pub type Refusal = none_left(kind: Kind) | in_use(by: Text)

pub fn spare(season: Season, layout: Layout, kind: Kind) -> Int {
  max(season.tank.supply(kind) - layout.of_kind(kind).size, 0)
}

// Grass can't be taken from under a seahorse who's spending the night on it.
pub fn check_free(season: Season, piece: Piece) {
  if piece.kind != :grass { return }
  for sleeper in season.couples.flat_map(couple => [couple.her, couple.him]) {
    if sleeper.perch == piece.at and not sleeper.is_home() { fail Refusal.in_use(sleeper.name) }
  }
}

// Adds a piece, or changes the one that has its id.
pub fn Plan.put(edit self, season: Season, piece: Piece) {
  match @layout.find(piece.id) {
    some(before) => check_free(season, before)
    none => if spare(season, @layout, piece.kind) == 0 { fail Refusal.none_left(piece.kind) }
  }

  @layout.put(piece)
}

pub fn Plan.remove(edit self, season: Season, piece: Piece) {
  check_free(season, piece)
  @layout.remove(piece.id)
}

// Lets `count` days go by, or as many as the season has left.
pub fn Plan.pass_days(edit self, count: Size) {
  @past.grow_by(min(count, season_days - @past.size), @layout)
}

// Goes back to just before the dawn of `day`, with the tank as it was then.
pub fn Plan.rewind(edit self, day: Int) {
  @layout = @past.get(day - 1) else return
  @past.truncate(day - 1)
}

// Begins a new season, with the tank as it is now.
pub fn Plan.start_again(edit self) { @past.clear() }
