import ./diary { diary_for }
import ./estate { House }
import ./helpers { estate_until }
import ./plans { Plan }

test "the narrowest strip has room for any plan's numbers" (
  plan: Plan,
  house: House,
  handover: i8,
) {
  diary = diary_for(plan, estate_until(handover, house: house), 0)

  // The styles count on a day being 4 pixels wide, of the 288 that a small phone has.
  expect axis_for(diary).size() <= 72
  places =
    List.filled_by(diary.bookings.size, at => diary.bookings[at].days[0] - crowding(diary, at, 1))
  for at, place in places {
    room = (places.get(at + 1) else (diary.handover + 1)) - place
    expect room == 3 or (room > 3 and crowding(diary, at, 1) == 0)
  }
}
