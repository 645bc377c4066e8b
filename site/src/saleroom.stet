// That the saleroom has what it's to sell, in time for its auction. What it sells is spelled out
// here from the plan, so that a load that the diary overlooks can't go unnoticed.
import ./diary { diary_for }
import ./estate { Estate }
import ./in_hand { DaysInHand }
import ./jobs { Job }
import ./plans { Plan }

spec fn takes_lots_to_saleroom(job: Job, plan: Plan) -> Bool {
  job == :carting or (job.topic == :piano and plan.piano == :sold)
}

pub proof fn lots_leave_a_week_before_their_auction(
  plan: Plan,
  estate: Estate,
  in_hand: DaysInHand,
) {
  claim if diary_for(plan, estate, in_hand) returns diary {
    if diary.saleroom_day() returns some(auction) {
      every booking in diary.bookings {
        every day in booking.days {
          not takes_lots_to_saleroom(booking.job, plan) or day + 7 <= auction
        }
      }
    }
  }
}
