// Puts a couple's day into words. They're in the present tense, which suits a forecast, a caption
// and a diary alike.
import ./rules/breeding { Cycle }
import ./rules/couple { Couple, Day }
import ./rules/dance
import ./rules/seahorse { Seahorse }
import ./rules/season { Season }
import ./rules/trouble { Trouble }

pub type Mood = glad | plain | sad
pub data Line { key text: Text, mood: Mood }

const expiring = "Her eggs won't keep until the next dawn."

pub fn names(couple: Couple) -> Text { "{couple.her.name} & {couple.him.name}" }

pub fn tell(day: Day) -> List<Line> { waking(day) + [meeting(day)] + outcome(day) + evening(day) }

// Runs some lines together, and is none if there aren't any.
pub fn join(lines: [Line]) -> Text? {
  if lines.is_empty() { none } else { lines.map(line => line.text).join(" ") }
}

pub fn waking(day: Day) -> List<Line> {
  var lines = List<Line>()
  if day.night.birth is some(birth) {
    text = "{day.after.him.name} gives birth to {birth.young} young, from {birth.eggs} eggs."
    lines.push(Line { text, mood: :glad })
  }

  if day.night.were_eggs_dropped {
    text = "{day.after.her.name}'s eggs can't wait any longer, and she lets them go."
    lines.push(Line { text, mood: :sad })
  }

  lines
}

pub fn meeting(day: Day) -> Line {
  if day.dance is some(danced) {
    return Line { text: "They dance for {dance.minutes(danced.familiarity)} minutes.", mood: :glad }
  }

  verb = if day.meeting() == :near_miss { "just miss each other, by" } else { "are kept apart by" }
  Line { text: "They {verb} {day.gap_in_centimeters()} cm.", mood: :sad }
}

// What the dance leads to, if there is one.
pub fn outcome(day: Day) -> List<Line> {
  danced = day.dance else return []
  (her, him) = (day.after.her.name, day.after.him.name)
  match danced.exchange {
    :eggs_passed(eggs) => [Line { text: "{her} passes {eggs} eggs to {him}.", mood: :glad }]
    :adjusted(0, 0) if day.after.cycle.are_eggs_expiring() => [Line { text: expiring, mood: :sad }]
    :adjusted(0, 0) => [Line { text: "They're in step already.", mood: :plain }]
    :adjusted(hers, his) => {
      moves = [(her, hers), (him, his)].filter(((_, hours)) => hours != 0)
      text = moves.map(((name, hours)) => adjustment(name, hours)).join(", and ")
      [Line { text: "{text}.", mood: :plain }]
    }
  }
}

fn adjustment(name: Str, hours: Int) -> Text {
  "{name} {if hours > 0 { "slows" } else { "hurries" }} by {hours.abs().with_noun("hour", "hours")}"
}

// What went wrong after the dawn, and what it cost.
pub fn evening(day: Day) -> List<Line> {
  loss = Line { text: "{day.after.him.name} loses {day.young_lost} young.", mood: :sad }
  if day.young_lost == 0 { hardships(day) } else { hardships(day) + [loss] }
}

pub fn hardships(day: Day) -> List<Line> {
  (her, him) = (day.after.her, day.after.him)
  hungry = who(her, not day.her.has_eaten, him, not day.him.has_eaten)
  stranded = who(her, not her.is_home(), him, not him.is_home())
  [(hungry, "reach food"), (stranded, "get home")].filter_map(((subject, aim)) => {
    Line { text: "{try subject} can't {aim}.", mood: :sad }
  })
}

fn who(her: Seahorse, includes_her: Bool, him: Seahorse, includes_him: Bool) -> Text? {
  match (includes_her, includes_him) {
    (true, true) => "{her.name} and {him.name}"
    (true, false) => her.name
    (false, true) => him.name
    (false, false) => none
  }
}

pub fn reaches(day: Day) -> Text {
  (her, him) = (day.after.her.name, day.after.him.name)
  load = if day.is_he_heavy { " He's heavy with young." } else { "" }
  "In still water, {her} swims {day.her.reach / 10} cm at a time, and {him} {day.him.reach / 10}.{load}"
}

pub fn timing(cycle: Cycle) -> Text {
  if cycle.are_eggs_expiring() { return expiring }
  hours = cycle.lead().abs().with_noun("hour", "hours")
  if cycle.lead().abs() <= 1 { return "Their clocks are in step." }
  if cycle.lead() > 0 { "Her eggs are {hours} ahead." } else { "His pouch is {hours} ahead." }
}

// When a couple's trouble comes, as in "Juno & Pip, on day 4".
pub fn whose_and_when(trouble: Trouble, season: Season) -> Text {
  when = if trouble.day == season.today() { "today, day" } else { "on day" }
  "{names(season.couples[trouble.position])}, {when} {trouble.day}"
}
