// A thin strip with a cell for each day, and a numbered list of what's done on them.
import icons { Icon }
import ./days
import ./diary { Diary, Entry, diary_for }
import ./planner

pub view Timeline() {
  live dates = diary_for(planner.prospects.drawn, planner.estate)
  live axis = @dates.axis()

  <section class="timeline" aria-label="Timeline">
    <div class="strip">
      <div class="days" aria-hidden="true">
        for day in @axis.first..=@axis.last { <Day day={day} dates={@dates}/> }
      </div>
    </div>
    <ol class="diary">
      for at, entry in @dates.entries key at {
        <li class="topic-{entry.job.topic.name}" class.pencilled={is_pencilled(entry)}>
          <span>{entry.job.label} " " <small>{entry.dates()}</small></span>
        </li>
      }
    </ol>
    <p class="deadline">
      <span class.late={@dates.go_ahead < @dates.start}>{@dates.deadline()}</span>
      if @dates.saleroom_day() is some(day) {
        " The saleroom’s auction is on {days.long_name(day)}."
      }
    </p>
    if @dates.entries.any(entry => is_pencilled(entry)) and planner.prospects.fits {
      <small class="hint">
        "Hatched days are pencilled in, from the remaining plan that leaves most for the estate."
      </small>
    }
  </section>
}

fn is_pencilled(entry: Entry) -> Bool { planner.current.open_topics().has(entry.job.topic) }

view Day(day: Int, dates: Diary) {
  <div
    class="day"
    class.weekend={days.weekday(day) >= 6}
    class.too-soon={day < dates.start and day < dates.handover}
    class.afterward={day >= dates.handover}
  >
    if dates.entries.find_where(entry => entry.days.has(day)) is some(at) {
      entry = dates.entries[at]
      <div
        class="work topic-{entry.job.topic.name}"
        class.pencilled={is_pencilled(entry)}
        data-tip="{days.short_name(day)}: {entry.job.label}"
      >
        if day == entry.days[0] { <b>"{at + 1}"</b> }
      </div>
    }
    if day == dates.go_ahead { <span class="go-ahead">"Go-ahead"</span> }
    if day == dates.handover { <span class="keys"><Icon name={icons.key_round}/></span> }
    if days.weekday(day) == 1 { <span class="monday">{days.format("%-d %b", day)}</span> }
  </div>
}
