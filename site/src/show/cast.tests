import ../rules/dance
import ../rules/layout { Layout }
import ../rules/samples { eventful, solution }
import ../rules/season { Season }
import ../rules/tanks { Tank }
import ./timeline { Act }

fn is_same_place(a: [Actor], b: [Actor]) -> Bool {
  for i in 0..a.size {
    (one, other) = (a[i].pose, b[i].pose)
    distance = (one.at.x - other.at.x).hypot(one.at.y - other.at.y)
    turn = (one.facing - other.facing).abs() + (one.tilt - other.tilt).abs()
    if distance > 0.01 or turn > 0.01 { return false }
  }

  true
}

test "nobody jumps between one act and the next, or between days" {
  tank = Tank.all[each(0..4)]
  season = Season(tank, List.filled(20, solution(tank)) + List.filled(2, Layout()))
  var last = at_rest(tank.couples())
  for entry in season.entries {
    for (act, _) in timeline.acts(entry) {
      expect is_same_place(last, on_cue(entry, Cue { act, progress: 0.0 }))
      last = on_cue(entry, Cue { act, progress: 1.0 })
    }
  }

  expect is_same_place(last, at_rest(season.couples))
}

test "a swimmer touches each perch of its route" {
  entry = Season(:first_light, [solution(:first_light)]).entries[0]
  her = on_cue(entry, Cue { act: :seeking, progress: 0.5 })[0]
  expect (her.pose.at.x - 340.0).abs() <= 14.0 and her.pose.at.y == 320.0
}

test "a familiar couple's show has more figures" {
  entries = Season(:first_light, List.filled(17, solution(:first_light))).entries
  counts = entries.map(entry => timeline.acts(entry).count(((act, _)) => act is :dancing(_)))
  expect counts == [1, 1, 2, 2, 3, 3, 3, 4, 4, 4, 4, 5, 5, 5, 5, 5, 6]
}

test "couples who share a perch lean away from each other, and one that's alone stands upright" {
  (shared, other) = (Point { x: 500, y: 300 }, Point { x: 100, y: 300 })
  held = [(shared, shared), (other, other), (other, shared)]
  expect resting(0, true, held).tilt == -21.0 and resting(2, true, held).tilt == 21.0
  expect resting(0, true, held[..2]).tilt == 0.0

  // Here the first couple's male and the second's female would otherwise be back to back.
  strangers = [(other, shared), (shared, other)]
  expect resting(0, true, strangers).tilt == 7.0 and resting(1, false, strangers).tilt == -7.0
}

// After two days in the bare lagoon, Rosa is on Opal's coral, and Kelp on Ember's.
test "one who looks at another's back is drawn in front of it" {
  actors = back_to_front(at_rest(Season(:lagoon, [Layout(), Layout()]).couples))
  expect actors.map(one => one.name) == ["Ember", "Rosa", "Marina", "Sol", "Opal", "Kelp"]
}

// A head is about 42 long.
test "however six seahorses share two perches, each holds its own, and no two heads touch" {
  for choice in 0..64 {
    perches = List.filled_by(6, i => Point { x: 250 + 500 * ((choice >> i) & 1), y: 300 })
    held = perches.chunks(2).map(pair => (pair[0], pair[1]))
    poses = List.filled_by(6, i => resting(i / 2, i % 2 == 1, held))
    for i, pose in poses {
      expect pose.at == Vector.of(perches[i])
      for other in poses[..i] {
        expect (pose.head().x - other.head().x).hypot(pose.head().y - other.head().y) > 42.0
      }
    }
  }
}

test "each partner is drawn as full as its own clock says" {
  actors = at_rest(Tank.first_light.couples())
  expect actors.map(one => (one.name, one.is_male)) == [("Juno", false), ("Pip", true)]
  expect actors[0].fullness.is_near(48.0 / 168.0, 0.001)
  expect actors[1].fullness.is_near(48.0 / 216.0, 0.001)
}

test "a couple sits out a figure that it hasn't learned" {
  entry = Season(:first_light, [solution(:first_light)]).entries[0]
  expect on_cue(entry, Cue { act: :dancing(:brightening), progress: 0.5 })[0].pose.at.y == 290.0
  expect on_cue(entry, Cue { act: :dancing(:rise), progress: 0.5 })[0].pose.at.y == 300.0
}

// A swimmer keeps 14 to the side of its perch, so that its partner can be seen.
test "everyone is seen at each perch on the way of its own three journeys" {
  for entry in Season(:lagoon, eventful(:lagoon)).entries {
    for index, outing in entry.days.flat_map(day => [day.her, day.him]) {
      for (act, route) in [
        (Act.seeking, outing.dawn),
        (Act.foraging, outing.noon),
        (Act.homing, outing.dusk),
      ] {
        for stop in 1..route.swims() {
          progress = F64(stop) / F64(route.swims())
          (drawn, perch) = (on_cue(entry, Cue { act, progress })[index].pose.at, route.stops[stop])
          expect (drawn.x - F64(perch.x)).abs() <= 14.01 and drawn.y.is_near(F64(perch.y), 0.01)
        }
      }
    }
  }
}

test "a show has time for each couple's news, figures and eggs, whatever the others do" {
  for entry in Season(:spring_tides, eventful(:spring_tides)).entries {
    planned = timeline.acts(entry)
    acts = planned.map(((act, _)) => act)
    for day in entry.days {
      if day.night.birth is not none or day.night.were_eggs_dropped { expect planned[0].1 > 3.0 }
      if day.dance is some(danced) {
        expect dance.figures(danced.familiarity).all(figure => acts.has(:dancing(figure)))
        if danced.exchange is :eggs_passed(_) { expect acts.has(:passing) }
      }
    }
  }
}
