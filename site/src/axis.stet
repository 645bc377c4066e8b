// The strip's geometry: which days it shows, and where the jobs' numbers stand on it.
import ./days { Rota }
import ./days_off { Absence }
import ./diary { Diary }

// The timeline leaves off idle days that are further than this from the handover.
const most_idle_days = 56

// The days that the timeline shows, with both ends included.
pub data Axis { first: Int, last: Int }

pub fn Axis.size(self) -> Int { @last + 1 - @first }

// The labels are spaced for a strip of up to 72 days, each of which has 4 pixels on a small phone.
// Days off can stretch it much further, and then it takes this many days to fill that room.
pub fn Axis.scale(self) -> Int { @size().ceil_div(72) }

// It runs on past the handover to a Sunday, so that there's room to drag the handover later.
pub fn axis_for(diary: Diary) -> Axis {
  Axis {
    first: min(diary.go_ahead, max(diary.start, diary.handover - most_idle_days)),
    last: Rota.sundays.last_before(diary.handover + 12),
  }
}

// The days off that the timeline reaches.
pub fn absences_for(diary: Diary) -> List<Absence> {
  shown = axis_for(diary)
  diary.days_off.between(shown.first, shown.last)
}

// On the narrowest strip, a job's number needs the width of three days, and the key's stem two,
// each times the strip's scale. This is how many days early the number has to stand there, to leave
// room for all that come after it.
pub fn crowding(diary: Diary, at: Int, scale: Int) -> Int {
  var place = diary.handover + scale
  for booking in reverse diary.bookings[at..] { place = min(booking.days[0], place - 3 * scale) }

  diary.bookings[at].days[0] - place
}
