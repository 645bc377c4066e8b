// The saleroom's auction, which isn't a job at the house, and so may come after the handover.
import ./days { Rota }
import ./diary { Diary, diary_for }
import ./estate { Estate }
import ./in_hand { DaysInHand }
import ./jobs { Job }
import ./plans { Plan }

// Whether this job takes something to the saleroom, in a plan that sells there.
fn is_load(job: Job, plan: Plan) -> Bool {
  job == :carting or (job == :piano_movers and plan.piano == :sold)
}

// The saleroom sells on the first Wednesday that's at least a week after the last load arrives. It
// takes no notice of the house's days off, except that with the switch on it waits out a bank
// holiday.
pub fn auction_day(diary: Diary) -> Int? {
  claim if result is some(day) {
    days.weekday(day) == 3 and not diary.days_off.is_holiday(day)
  }

  claim if result is some(day) {
    every booking in diary.bookings {
      every loaded in booking.days { not is_load(booking.job, diary.plan) or loaded + 7 <= day }
    }
  }

  if not diary.bookings.any(booking => booking.job == :carting) { return none }
  loads = diary.bookings
    .filter(booking => is_load(booking.job, diary.plan))
    .flat_map(booking => booking.days)
  prove every booking in diary.bookings {
    every loaded in booking.days { not is_load(booking.job, diary.plan) or loads.has(loaded) }
  }

  var day = (try loads.max()) + 7
  while not Rota.wednesdays.allows(day) or diary.days_off.is_holiday(day) { day += 1 }

  day
}

// What the saleroom sells is spelled out again here, so that a load that `is_load` overlooks can't
// go unnoticed.
spec fn takes_lots_to_saleroom(job: Job, plan: Plan) -> Bool {
  job == :carting or (job.topic == :piano and plan.piano == :sold)
}

pub proof fn lots_leave_a_week_before_their_auction(
  plan: Plan,
  estate: Estate,
  in_hand: DaysInHand,
) {
  claim if diary_for(plan, estate, in_hand) returns diary {
    if auction_day(diary) returns some(auction) {
      every booking in diary.bookings {
        every day in booking.days {
          not takes_lots_to_saleroom(booking.job, plan) or day + 7 <= auction
        }
      }
    }
  }
}
