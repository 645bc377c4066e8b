// A thin strip with a cell for each day, and a numbered list of what's done on them.
import icons { Icon }
import time
import ./days
import ./diary { Axis, Diary, Entry, diary_for }
import ./estate { PlanDate }
import ./planner

pub view Timeline() {
  live dates = diary_for(planner.prospects.drawn, planner.estate)

  // The scale stays still while the key is being dragged along it.
  var held_axis: Axis? = none
  live axis = @held_axis else @dates.axis()

  fn drag_key(day: Int) {
    date = PlanDate.of(time.Date.from_day_number(day)) else return
    if @held_axis is none {
      @held_axis = @axis
      planner.move_handover(date)
    } else {
      planner.move_handover_further(date)
    }
  }

  <section class="timeline" aria-label="Timeline">
    <div class="strip">
      <input
        type="range"
        aria-label="Handover day"
        aria-valuetext={days.long_name(@dates.handover)}
        min="0"
        max={@axis.last + 1 - @axis.first}
        value={@dates.handover - @axis.first}
        on.input={drag_key(min(@axis.first + value, @axis.last))}
        on.change={@held_axis = none}
        on.pointerup={@held_axis = none}
        on.pointercancel={@held_axis = none}
        on.blur={@held_axis = none}
      />
      <div class="days" aria-hidden="true">
        for day in @axis.first..=@axis.last { <Day day={day} dates={@dates}/> }
      </div>
    </div>
    <ol class="diary">
      for at, entry in @dates.entries key at {
        <li class="topic-{entry.job.topic.name}" class.pencilled={is_pencilled(entry)}>
          <span>{entry.job.label} " " <small>{entry.dates()}</small></span>
        </li>
      }
    </ol>
    <p class="deadline">
      <span class.late={not planner.prospects.fits}>
        if planner.prospects.fits or @dates.go_ahead < @dates.start {
          {@dates.deadline()}
        } else {
          "There’s time for this, but it can’t go ahead while the choices clash."
        }
      </span>
      if @dates.saleroom_day() is some(day) {
        " The saleroom’s auction is on {days.long_name(day)}."
      }
    </p>
    <small class="hint">
      "Drag the key to try another handover."
      if planner.prospects.fits and @dates.entries.any(entry => is_pencilled(entry)) {
        " Hatched days are pencilled in, from the plan that leaves most for the estate."
      }
    </small>
  </section>
}

fn is_pencilled(entry: Entry) -> Bool { planner.current.open_topics().has(entry.job.topic) }

view Day(day: Int, dates: Diary) {
  <div
    class="day"
    class.weekend={days.weekday(day) >= 6}
    class.too-soon={day < dates.start and day < dates.handover}
    class.afterward={day >= dates.handover}
  >
    if dates.entries.find_where(entry => entry.days.has(day)) is some(at) {
      entry = dates.entries[at]
      <div
        class="work topic-{entry.job.topic.name}"
        class.pencilled={is_pencilled(entry)}
        data-tip="{days.short_name(day)}: {entry.job.label}"
      >
        if day == entry.days[0] { <b>"{at + 1}"</b> }
      </div>
    }
    if day == dates.go_ahead { <span class="go-ahead">"Go-ahead"</span> }
    if day == dates.handover { <span class="keys"><Icon name={icons.key_round}/></span> }
    if days.weekday(day) == 1 { <span class="monday">{days.format("%-d %b", day)}</span> }
  </div>
}
