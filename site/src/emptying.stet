// That a plan's work really does empty the house. The timetable is proved to keep the work's order,
// so what comes later here is done on a later day.
import ./estate { House }
import ./jobs { Job }
import ./plans { Plan }
import ./work { work_for }

spec fn stage(job: Job) -> Int {
  match job {
    :cataloguing => 1
    :private_previews | :open_preview => 2
    :bidding => 3
    :public_auction | :invited_auction | :bidding_closes | :carting => 4
    :collection | :deliveries => 5
    :hauling => 6
    :piano_movers | :specialist_movers => 7
    :relatives | :charity_van | :clearance => 8
  }
}

spec fn is_in_order(work: [Job]) -> Bool {
  every later in 0..work.size {
    every earlier in 0..later { stage(work[earlier]) <= stage(work[later]) }
  }
}

// Nothing is sold before it's listed or shown, or taken from a sale that hasn't ended.
pub proof fn work_is_in_order(plan: Plan, house: House) { claim is_in_order(work_for(plan, house)) }

pub proof fn nothing_is_left_behind(plan: Plan, house: House) {
  spec work = work_for(plan, house)

  // The contents are listed, and there's a sale of the kind that was chosen.
  claim work.has(:cataloguing)
  claim match plan.venue {
    :all_comers => work.has(:public_auction)
    :invited => work.has(:invited_auction)
    :online => work.has(:bidding) and work.has(:bidding_closes)
    :saleroom => work.has(:carting)
  }

  // What's sold at the house leaves it, and so does what misses its reserve there.
  spec is_at_house = plan.venue != :saleroom
  claim if is_at_house and plan.pickup == :delivery { work.has(:deliveries) }
  claim if is_at_house and plan.pickup != :delivery { work.has(:collection) }
  claim if is_at_house and plan.reserves != :unreserved { work.has(:hauling) }

  // A preview at the house has its day, and the piano waits for the movers that were chosen.
  claim if is_at_house and plan.preview == :private { work.has(:private_previews) }
  claim if is_at_house and plan.preview == :open { work.has(:open_preview) }
  claim if house.has_piano and plan.piano == :specialist { work.has(:specialist_movers) }
  claim if house.has_piano and plan.piano != :specialist { work.has(:piano_movers) }

  // The leftovers go last, to whoever was chosen.
  claim match plan.leftovers {
    :relatives => work.last() == some(Job.relatives)
    :charity => work.last() == some(Job.charity_van)
    :cleared => work.last() == some(Job.clearance)
  }
}
