// A thin strip with a cell for each day, and a numbered list of what's done on them.
import icons { Icon }
import page
import ./axis { Axis, absences_for, axis_for, crowding }
import ./days
import ./deadline { auction_words, go_ahead_words, last_job_words }
import ./diary { Diary, Booking, diary_for }
import ./drag { Grip }
import ./plan_dates { plan_date }
import ./planner

pub view Timeline() {
  live dates = diary_for(planner.prospects.drawn, planner.estate, planner.current.days_in_hand)

  <section class="timeline" aria-label="Timeline">
    <Strip dates={@dates}/>
    <ol class="diary">
      for at, booking in @dates.bookings key at {
        <li class="topic-{booking.job.topic.name}" class.pencilled={is_pencilled(booking)}>
          <span>{booking.job.label} " " <small>{booking.dates()}</small></span>
        </li>
      }
    </ol>
    <p class="deadline">
      <span class.late={not planner.prospects.fits}>
        {go_ahead_words(@dates, planner.prospects.fits, planner.today)}
      </span>
      if last_job_words(@dates, planner.today) is some(words) { " {words}" }
      if auction_words(@dates, planner.today) is some(words) { " {words}" }
    </p>
    <small class="hint">
      "Drag the key to try another handover."
      if planner.prospects.fits and @dates.bookings.any(booking => is_pencilled(booking)) {
        " Hatched days are pencilled in, from the plan that leaves most for the estate."
      }
    </small>
    <Absences dates={@dates}/>
  </section>
}

view Absences(dates: Diary) {
  live absences = absences_for(dates)

  if not @absences.is_empty() {
    <ul class="absences" aria-label="Days off">
      for at, absence in @absences key at {
        <li>
          <span>
            {absence.name} " "
            <small>
              "{days.span_name(absence.first, absence.last, planner.today)}, {absence.kind.phrase}"
            </small>
          </span>
        </li>
      }
    </ul>
  }
}

fn is_pencilled(booking: Booking) -> Bool { planner.current.open_topics().has(booking.job.topic) }

// The slider is only for the keyboard and screen readers. Its thumb would jump to wherever it was
// touched, which on a phone can be days from the handover.
view Strip(dates: Diary) {
  // The scale stays still while the key is being dragged along it.
  live axis = planner.drag?.grip.axis else axis_for(dates)

  fn take_hold(press: PointerEvent) {
    if press.button != 0 { return }
    planner.begin_drag(Grip {
      pointer: press.id,
      x: press.client_x,
      y: press.client_y,
      handover: dates.handover,
      axis: @axis,
    })
  }

  fn follow(move: PointerEvent) {
    held = planner.drag else return
    if move.id != held.grip.pointer { return }
    strip = page.rect(".strip") else panic("the key is on the strip")
    planner.drag_handover(held.date_at(move.client_x, move.client_y, strip.width) else return)
  }

  <div class="strip">
    <input
      id="handover-day"
      type="range"
      aria-label="Handover day"
      aria-valuetext={days.full_name(dates.handover, planner.today)}
      min="0"
      max={@axis.last - @axis.first}
      value={dates.handover - @axis.first}
      on.input={planner.move_handover(plan_date(@axis.first + value) else return)}
    />
    <div
      class="grip"
      aria-hidden="true"
      style.left="{100.0 * F64(dates.handover - @axis.first) / F64(@axis.size())}%"
      on.pointerdown={take_hold(event)}
      on.pointermove={follow(event)}
      on.pointerup={
        planner.end_drag()
        Window.focus("handover-day")
      }
      on.pointercancel={planner.end_drag()}
    ></div>
    <div
      class="days"
      class.long={@axis.scale() > 1}
      style.--scale={@axis.scale()}
      aria-hidden="true"
    >
      for day in @axis.first..=@axis.last { <Day day={day} dates={dates} axis={@axis}/> }
    </div>
  </div>
}

view Day(day: Int, dates: Diary, axis: Axis) {
  <div
    class="day"
    class.weekend={days.weekday(day) >= 6}
    class.off={dates.days_off.covers(day)}
    class.too-soon={day < dates.start and day < dates.handover}
    class.afterward={day >= dates.handover}
  >
    if dates.bookings.find_where(booking => booking.days.has(day)) is some(at) {
      booking = dates.bookings[at]
      <div
        class="work topic-{booking.job.topic.name}"
        class.pencilled={is_pencilled(booking)}
        data-tip="{days.short_name(day)}: {booking.job.label}"
      >
        if day == booking.days[0] {
          <b
            style.--crowding={crowding(dates, at, axis.scale())}
            style.--jobs-before={at}
            style.--days-before={day - axis.first}
          >
            "{at + 1}"
          </b>
        }
      </div>
    }
    if day == dates.go_ahead {
      <div class="run-up" style.width="{100 * (dates.handover - day)}%">
        <span class="go-ahead">"Go-ahead"</span>
      </div>
    }
    if day == dates.handover { <span class="keys"><Icon name={icons.key_round}/></span> }

    // Weeks are counted from the end, so that the last label has as much room as the others.
    weeks = (axis.last - day) / 7 + 1
    if days.weekday(day) == 1 and weeks % axis.scale() == 0 {
      <div class="week" class.optional={(weeks / axis.scale()) % 2 == 1}>
        <span class="monday">{days.format("%-d %b", day)}</span>
      </div>
    }
  </div>
}
