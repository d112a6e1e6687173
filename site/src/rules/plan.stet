// All that the keeper has decided in one tank. This is what's saved and what Undo takes back. The
// seahorses are always worked out from it afresh, so their clocks and broods are never saved.
import json { Json }
import ./layout { Kind, Layout, Piece }
import ./point { Point }
import ./season { Season, season_days }

// `past` has the layout of each day that has gone by, and `layout` is the next day's.
pub data Plan is Json { past: List<Layout> = [], layout: Layout = Layout() }
  where past.size <= season_days

pub type Refusal = none_left(kind: Kind) | in_use(by: Text)

pub fn spare(season: Season, layout: Layout, kind: Kind) -> Int {
  claim result == max(season.tank.supply(kind) - layout.count(kind), 0)

  max(season.tank.supply(kind) - layout.of_kind(kind).size, 0)
}

// There's a coral at that place, or one of these pieces is grass that's there.
spec fn has_perch(place: Point, pieces: [Piece], season: Season) -> Bool {
  any couple in season.couples { couple.her.home == place or couple.him.home == place }
    or any piece in pieces { piece.kind == :grass and piece.at == place }
}

// A seahorse has a perch with the pieces `before`, and would be in open water with those `after`.
spec fn drops_a_sleeper(before: [Piece], after: [Piece], season: Season) -> Bool {
  any couple in season.couples {
    any place in [couple.her.perch, couple.him.perch] {
      has_perch(place, before, season) and not has_perch(place, after, season)
    }
  }
}

// Some seahorse would be in open water without the piece that has this id.
spec fn is_needed(id: Int, layout: Layout, season: Season) -> Bool {
  drops_a_sleeper(layout.pieces, layout.pieces.filter(piece => piece.id != id), season)
}

// Grass can't be taken from under a seahorse who's spending the night on it, unless a coral or
// another tuft is in the same place.
pub fn check_free(season: Season, layout: Layout, id: Int) {
  claim fails == is_needed(id, layout, season)

  check_sleepers(season, layout.pieces, layout.pieces.filter(piece => piece.id != id))
}

// Refuses a change of pieces that would leave a sleeper in open water, and names the first such.
fn check_sleepers(season: Season, before: [Piece], after: [Piece]) {
  claim fails == drops_a_sleeper(before, after, season)

  for couple in season.couples {
    for one in [couple.her, couple.him] {
      if can_rest(one.perch, before, season) and not can_rest(one.perch, after, season) {
        fail Refusal.in_use(one.name)
      }
    }
  }
}

fn can_rest(place: Point, pieces: [Piece], season: Season) -> Bool {
  season.couples.any(couple => couple.her.home == place or couple.him.home == place)
    or pieces.any(piece => piece.kind == :grass and piece.at == place)
}

// Adds a piece, or changes the one that has its id.
pub fn Plan.put(edit self, season: Season, piece: Piece) {
  claim @past == old @past
  claim if fails { @layout == old @layout } else { @layout.pieces.has(piece) }
  claim every other in old @layout.pieces { other.id == piece.id or @layout.pieces.has(other) }
  claim every other in @layout.pieces { other == piece or old @layout.pieces.has(other) }

  // A piece that's moved leaves nothing behind.
  claim if succeeds {
    every other in @layout.pieces { other.id != piece.id or other == piece }
  }

  claim not drops_a_sleeper(old @layout.pieces, @layout.pieces, season)
  claim every kind: Kind {
    @layout.count(kind) <= max(season.tank.supply(kind), old @layout.count(kind))
  }

  // It's refused only for a sleeper, or when it would be one more than the tank supplies.
  spec replaced = old @layout.find(piece.id)
  spec disturbs_sleeper = is_needed(piece.id, old @layout, season)
  spec has_run_out = old @layout.count(piece.kind) >= season.tank.supply(piece.kind)
  claim fails == (disturbs_sleeper or (has_run_out and replaced?.kind != piece.kind))

  check_free(season, @layout, piece.id)
  is_new = @layout.find(piece.id)?.kind != piece.kind
  if is_new and spare(season, @layout, piece.kind) == 0 { fail Refusal.none_left(piece.kind) }
  @layout.put(piece)
}

pub fn Plan.remove(edit self, season: Season, id: Int) {
  spec before = old @layout
  claim @past == old @past
  claim fails == is_needed(id, before, season)
  claim if fails { @layout == before }
  claim if succeeds {
    @layout.pieces == before.pieces.filter(piece => piece.id != id)
  }

  // The keeper never loses more than the one piece.
  claim @layout.pieces.size >= before.pieces.size - 1
  claim not drops_a_sleeper(before.pieces, @layout.pieces, season)

  check_free(season, @layout, id)
  @layout.remove(id)
}

// Arranges today's tank as it was on `day`. It's all or nothing, so one sleeper holds it all back.
pub fn Plan.use_layout(edit self, season: Season, day: Int) {
  require 1 <= day <= @past.size

  spec wanted = old @past[day - 1]
  claim @past == old @past
  claim @layout == if fails { old @layout } else { wanted }
  claim fails == drops_a_sleeper(old @layout.pieces, wanted.pieces, season)
  claim not drops_a_sleeper(old @layout.pieces, @layout.pieces, season)

  earlier = @past[day - 1]
  check_sleepers(season, @layout.pieces, earlier.pieces)
  @layout = earlier
}

// Lets `count` days go by, or as many as the season has left.
pub fn Plan.pass_days(edit self, count: Size) {
  claim @layout == old @layout and @past.size == min(old @past.size + count, 28)
  claim every i, layout in @past { layout == (old @past.get(i) else @layout) }

  @past.grow_by(min(count, season_days - @past.size), @layout)
}

// Goes back to just before the dawn of `day`, with the tank as it was then.
pub fn Plan.rewind(edit self, day: Int) {
  claim if 1 <= day <= old @past.size {
    @past + [@layout] == (old @past)[..day]
  } else {
    self == old self
  }

  @layout = @past.get(day - 1) else return
  @past.truncate(day - 1)
}

// Begins a new season, with the tank as it is now.
pub fn Plan.start_again(edit self) {
  claim @past.is_empty() and @layout == old @layout

  @past.clear()
}
