// The calendar's marks. A couple's day is a column: her eggs, then their meeting, then his pouch.
import ../rules/couple { Day, Meeting }
import ../rules/dance
import ../rules/seahorse { Outing, Seahorse }

const her_row = -25
const his_row = 25

const heart_path = "M 0 6 C -10 -1 -5 -9 0 -3.5 C 5 -9 10 -1 0 6 Z"

const star_path = "M 0 -14 L 4 -9.7 L 9.9 -9.9 L 9.7 -4 L 14 0 L 9.7 4 L 9.9 9.9 L 4 9.7 L 0 14"
  + " L -4 9.7 L -9.9 9.9 L -9.7 4 L -14 0 L -9.7 -4 L -9.9 -9.9 L -4 -9.7 Z"

data Row { hue: Int, fullness: F64, is_hungry: Bool, is_stranded: Bool }

// Just what a column shows. Most moves of a drag change a day's routes and none of this.
pub type Summary {
  meeting: Meeting,
  figures: Int,
  were_eggs_passed: Bool,
  were_eggs_dropped: Bool,
  is_ripe: Bool,
  young_born: Int?,
  is_pouch_empty: Bool,
  her: Row,
  him: Row,
}

pub fn summarize(day: Day) -> Summary {
  cycle = day.after.cycle
  Summary {
    meeting: day.meeting(),
    figures: dance.figures(day.dance?.familiarity else 0).size,
    were_eggs_passed: day.passes_eggs(),
    were_eggs_dropped: day.night.were_eggs_dropped,
    is_ripe: cycle.is_ripe(),
    young_born: day.night.birth?.young,
    is_pouch_empty: cycle.pouch is none,
    her: row_of(day.after.her, day.her, cycle.ripeness()),
    him: row_of(day.after.him, day.him, cycle.gestation()),
  }
}

fn row_of(one: Seahorse, outing: Outing, fullness: F64) -> Row {
  Row { hue: one.hue, fullness, is_hungry: not outing.has_eaten, is_stranded: not one.is_home() }
}

pub view Column(day: Summary) {
  <svg class="column" viewBox="-15 -40 30 80" aria-hidden="true">
    <path class="thread" d="M -15 {her_row} h 30 M -15 {his_row} h 30"/>
    match day.meeting {
      :danced => if day.were_eggs_passed { <Passing/> } else { <Danced figures={day.figures}/> }
      :near_miss => <NearMiss/>
      :apart => <Apart/>
    }
    <g transform="translate(0 {her_row})" style.--hue={day.her.hue}>
      if day.were_eggs_dropped {
        <Dropped/>
      } else if day.were_eggs_passed or day.is_ripe {
        <circle class="bead ripe" r="9"/>
      } else {
        <Bead fullness={day.her.fullness}/>
      }
      <Hardships row={day.her}/>
    </g>
    <g transform="translate(0 {his_row})" style.--hue={day.him.hue}>
      if day.young_born is some(young) {
        <Born text="{young}"/>
      } else if day.is_pouch_empty {
        <circle class="vacant" r="4"/>
      } else {
        <Bead fullness={day.him.fullness}/>
      }
      <Hardships row={day.him}/>
    </g>
  </svg>
}

view Bead(fullness: F64) {
  <circle class="bead" r={(2.0 + 7.0 * fullness).round_to(1)}/>
}

// The heart grows with the dance.
view Danced(figures: Int) {
  <path class="link" d="M 0 {her_row} V {his_row}"/>
  <path
    class="danced"
    transform="scale({(0.75 + 0.13 * F64(figures)).round_to(2)})"
    d={heart_path}
  />
}

view NearMiss() {
  <path class="near-miss" d={heart_path}/>
}

view Apart() {
  <path class="apart" d="M -3 0 h 6"/>
}

view Passing() {
  <path class="passing" d="M 0 -12 V 8 M -5 3 L 0 8 L 5 3"/>
}

view Dropped() {
  <path class="dropped" d="M -6 -6 L 6 6 M 6 -6 L -6 6"/>
}

// These sit on the shoulders of a seahorse's own mark, so that all three can be seen at once.
view Hardships(row: Row) {
  if row.is_hungry { <Hungry transform="translate(-8 -11)"/> }
  if row.is_stranded { <Stranded transform="translate(8 -11)"/> }
}

// An empty bowl.
view Hungry(...path) {<path class="hungry" d="M -5.5 -3 H 5.5 A 5.5 6.5 0 0 1 -5.5 -3 Z" .../>}

// A moon, for a night away from home.
view Stranded(...path) {
  <path class="stranded" d="M 0 -5 A 5 5 0 1 0 5 1.5 A 4.2 4.2 0 0 1 0 -5 Z" .../>
}

view Born(text: Str) {
  <g class="born">
    <path d={star_path}/>
    <text y="3.6">{text}</text>
  </g>
}

pub view Legend(has_outlook: Bool, has_tide: Bool) {
  <ul class="legend">
    <Key label="Dance"><path class="danced" transform="scale(1.3)" d={heart_path}/></Key>
    <Key label="Near miss"><NearMiss/></Key>
    <Key label="Apart"><Apart/></Key>
    <Key label="Eggs pass"><Passing/></Key>
    <Key label="Eggs lost"><Dropped/></Key>
    <Key label="Birth"><Born text=""/></Key>
    <Key label="Hungry"><Hungry transform="scale(2)"/></Key>
    <Key label="Stranded"><Stranded transform="scale(2)"/></Key>
    if has_outlook {
      <Key label="Outlook">
        <path class="hatching" d="M -12 0 L 0 -12 M -12 12 L 12 -12 M 0 12 L 12 0"/>
      </Key>
    }
    if has_tide {
      <Key label="Tide"><path class="tidal" d="M -7 -5 l 5 5 l -5 5 M 2 -5 l 5 5 l -5 5"/></Key>
    }
  </ul>
}

view Key(label: Str, children: view()) {
  <li>
    <svg viewBox="-15 -15 30 30" aria-hidden="true">children()</svg>
    {label}
  </li>
}
