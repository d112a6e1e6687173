// The paired calendar, and the diary of whichever day is picked in it.
import icons { Icon }
import ../drawing/marks
import ../rules/season { Entry }
import ../state/earlier_layouts
import ../state/keeper
import ../state/outlook
import ../state/playback
import ../state/viewing
import ../story
import ./couple_card { Name }
import ./lines { Lines }

// This is in pixels, and matches calendar.css.
const narrowest_day = 28

// This is for a calendar that's too wide for the screen.
pub fn scroll_to_day(number: Int) {
  Window.scroll("sheet", max(number - 6, 0) * narrowest_day, 0)
}

pub view Calendar() {
  live days_gone = keeper.season.entries.size

  task turn_page {
    restart on @days_gone, keeper.tank

    scroll_to_day(@days_gone)
  }

  <section class="calendar" aria-label="Calendar">
    <header>
      <h2>"Paired calendar"</h2>
      <marks.Legend
        has_outlook={not keeper.season.is_over()}
        has_tide={keeper.tank.spring_tide > 0}
      />
    </header>
    <div id="sheet" class="sheet">
      <div class="names">
        for couple in keeper.season.couples key couple.her.name {
          <div>
            <Name of={couple.her}/>
            <Name of={couple.him}/>
          </div>
        }
      </div>
      <Days/>
    </div>
    if outlook.season.entries.get(viewing.diary_day - 1) is some(entry) { <Diary entry={entry}/> }
  </section>
}

view Days() {
  live summaries = outlook.season.entries.map(entry => entry.days.map(marks.summarize))

  for index, columns in @summaries key index {
    number = index + 1
    <button
      class="plain day"
      class.foreseen={number >= outlook.today}
      aria-label="Day {number}"
      aria-current={if number == outlook.today { "date" } else { "false" }}
      aria-pressed={number == viewing.diary_day}
      on.click={viewing.pick(number)}
    >
      <Date number={number}/>
      for i, day in columns key i { <marks.Column day={day}/> }
    </button>
  }
}

// A day's number, with up to three arrowheads for its tide.
view Date(number: Int) {
  live tide = keeper.tank.tide(number)

  <span class="date">
    "{number}"
    <span class="tide">
      {(if @tide > 0 { "›" } else { "‹" }).repeat(@tide.abs().ceil_div(18))}
    </span>
  </span>
}

view Diary(entry: Entry) {
  // state/second_press.stet reads data-day, to tell that a button here has come to stand for
  // another day. Without it, a double-click on "Go back to this morning" would go back twice.
  <div class="diary" data-day={entry.number}>
    <header>
      <h3 id="diary-day" tabindex="-1">"Day {entry.number}"</h3>
      if entry.number < outlook.today {
        <button class="ghost small" on.click={playback.replay(entry)}>
          <Icon name={icons.play}/>
          "Watch again"
        </button>
        <button
          class="ghost small"
          disabled={keeper.plan.layout.is_arranged_like(entry.layout)}
          on.click={earlier_layouts.use_layout(entry.number)}
        >
          <Icon name={icons.copy_icon}/>
          "Use this layout"
        </button>
        <button class="ghost small" on.click={keeper.rewind(entry.number)}>
          <Icon name={icons.history}/>
          "Go back to this morning"
        </button>
      } else {
        <p class="unplayed">"Not played yet. Today is day {outlook.today}."</p>
      }
    </header>
    <div class="entries" class.changing={entry.number >= outlook.today}>
      for i, day in entry.days key i {
        <div>
          if entry.days.size > 1 { <h4>{story.names(day.after)}</h4> }
          <Lines lines={story.tell(day)}/>
        </div>
      }
    </div>
  </div>
}
