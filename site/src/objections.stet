// What rules a plan out, however much time there is.
import ./estate { House }
import ./plans { Plan }

pub table Objection  | reason: Str {
  auction_crowd      | "A sale to all comers draws a crowd, and the narrow lane can’t take one."
  preview_crowd      | "An open preview at the house draws a crowd, and the narrow lane can’t take one."
  pickup_crowd       | "If every online buyer comes on the same day, their vans will block the narrow lane."
  nothing_to_bid_on  | "Online bidders need a photograph of each lot, and a roomful has none."
  nothing_to_reserve | "A reserve needs a lot with its own estimate, and a roomful has none."
  nothing_to_insure  | "The carrier only delivers what has been listed piece by piece."
  unseen_furniture   | "Nobody meets a reserve on everyday furniture that they couldn’t look over."
  unplayed_piano     | "Nobody buys a piano that they haven’t been allowed to play."
  too_big_for_cars   | "Reserves throughout leave more unsold furniture at the house than relatives can find room for."
}

fn Objection.applies(self, plan: Plan, house: House) -> Bool {
  is_at_house = plan.venue != :saleroom
  match self {
    :auction_crowd => house.has_narrow_lane and plan.venue == :all_comers
    :preview_crowd => house.has_narrow_lane and is_at_house and plan.preview == :open
    :pickup_crowd => house.has_narrow_lane and plan.venue == :online and plan.pickup == :one_day
    :nothing_to_bid_on => plan.catalogue == :roomfuls and plan.venue == :online
    :nothing_to_reserve => plan.catalogue == :roomfuls and plan.reserves != :unreserved
    :nothing_to_insure => plan.catalogue == :roomfuls and plan.pickup == :delivery
    :unseen_furniture => plan.preview == :unseen and plan.reserves == :throughout
    :unplayed_piano => house.has_piano and plan.preview == :unseen and plan.piano == :sold
    :too_big_for_cars =>
      is_at_house and plan.reserves == :throughout and plan.leftovers == :relatives
  }
}

pub fn objections_to(plan: Plan, house: House) -> List<Objection> {
  Objection.all.filter(objection => objection.applies(plan, house))
}
