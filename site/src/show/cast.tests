import ../rules/layout { Layout }
import ../rules/samples { solution }
import ../rules/season { Season }
import ../rules/tanks { Tank }

fn is_same_place(a: [Actor], b: [Actor]) -> Bool {
  for i in 0..a.size {
    (one, other) = (a[i].pose, b[i].pose)
    distance = (one.at.x - other.at.x).hypot(one.at.y - other.at.y)
    if distance > 0.01 or (one.facing - other.facing).abs() > 0.01 { return false }
  }

  true
}

test "nobody jumps between one act and the next, or between days" {
  tank = Tank.all[each(0..4)]
  season = Season(tank, List.filled(20, solution(tank)) + List.filled(2, Layout {}))
  var last = at_rest(tank.couples())
  for entry in season.entries {
    for (act, _) in timeline.acts(entry) {
      expect is_same_place(last, on_cue(entry, Cue { act, progress: 0.0 }))
      last = on_cue(entry, Cue { act, progress: 1.0 })
    }
  }

  expect is_same_place(last, at_rest(season.couples))
}

test "a swimmer touches each perch of its route" {
  entry = Season(:first_light, [solution(:first_light)]).entries[0]
  her = on_cue(entry, Cue { act: :seeking, progress: 0.5 })[0]
  expect (her.pose.at.x - 340.0).abs() <= 14.0 and her.pose.at.y == 320.0
}

test "a familiar couple's show has more figures" {
  entries = Season(:first_light, List.filled(17, solution(:first_light))).entries
  counts = entries.map(entry => timeline.acts(entry).count(((act, _)) => act is :dancing(_)))
  expect counts == [1, 1, 2, 2, 3, 3, 3, 4, 4, 4, 4, 5, 5, 5, 5, 5, 6]
}

test "couples who share a perch are drawn side by side" {
  (shared, other) = (Point { x: 500, y: 300 }, Point { x: 100, y: 300 })
  held = [(shared, shared), (other, other), (other, shared)]
  expect berth(shared, 0, held).x == 458.0 and berth(shared, 2, held).x == 542.0
  expect berth(shared, 0, held[..2]).x == 500.0

  // Here the first couple's male and the second's female would otherwise be back to back.
  strangers = [(other, shared), (shared, other)]
  expect berth(shared, 0, strangers).x == 542.0 and berth(shared, 1, strangers).x == 458.0
}

test "each partner is drawn as full as its own clock says" {
  actors = at_rest(Tank.first_light.couples())
  expect actors.map(one => (one.name, one.is_male)) == [("Juno", false), ("Pip", true)]
  expect actors[0].fullness.is_near(48.0 / 168.0, 0.001)
  expect actors[1].fullness.is_near(48.0 / 216.0, 0.001)
}

test "a couple sits out a figure that it hasn't learned" {
  entry = Season(:first_light, [solution(:first_light)]).entries[0]
  expect on_cue(entry, Cue { act: :dancing(:brightening), progress: 0.5 })[0].pose.at.y == 290.0
  expect on_cue(entry, Cue { act: :dancing(:rise), progress: 0.5 })[0].pose.at.y == 300.0
}
