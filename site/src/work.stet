// The work that a plan needs at the house, and whether there's time for it.
import ./estate { Estate, House }
import ./jobs { Job }
import ./objections { objections_to }
import ./options { Catalogue, Leftovers, Pickup, Preview, Reserves, Venue }
import ./plans { Plan }
import ./timetable

// Whether the plan empties the house in time. Everything that the page offers comes from this.
pub fn works(plan: Plan, estate: Estate) -> Bool {
  claim result
    == (objections_to(plan, estate.house).is_empty()
      and timetable.can_be_done(
        work_for(plan, estate.house),
        estate.start_day(),
        estate.handover_day(),
        estate.days_off,
      ))

  // No crowd is ever invited down a narrow lane.
  claim if result and estate.house.has_narrow_lane {
    plan.venue != :all_comers
      and (plan.preview != :open or plan.venue == :saleroom)
      and not (plan.venue == :online and plan.pickup == :one_day)
  }

  objections_to(plan, estate.house).is_empty()
    and estate.start_day() <= last_chance_for(plan, estate)
}

// The last day on which a go-ahead still empties the house by the handover. Days in hand can make
// the diary's go-ahead earlier than this.
pub fn last_chance_for(plan: Plan, estate: Estate) -> Int {
  timetable.latest_start(work_for(plan, estate.house), estate.handover_day(), estate.days_off)
}

// Each day's job, in order. emptying.stet proves that it leaves nothing behind.
pub fn work_for(plan: Plan, house: House) -> List<Job> {
  cataloguing(plan.catalogue, house)
    + selling(plan, house)
    + piano_moving(plan, house)
    + clearing(plan.leftovers, house)
}

fn days_of(job: Job, count: Size) -> List<Job> { List.filled(count, job) }

fn cataloguing(catalogue: Catalogue, house: House) -> List<Job> {
  days_a_load = match catalogue {
    :roomfuls => 1
    :lots => 2
    :researched => 4
  }

  days_of(:cataloguing, days_a_load * house.size.loads)
}

fn selling(plan: Plan, house: House) -> List<Job> {
  // Once the contents are at the saleroom, what happens to them doesn't hold up the house.
  if plan.venue == :saleroom { return sale(plan.venue, house) }
  previews(plan.preview)
    + sale(plan.venue, house)
    + pickups(plan.pickup, house)
    + hauling(plan.reserves, house)
}

fn previews(preview: Preview) -> List<Job> {
  match preview {
    :unseen => []
    :private => days_of(:private_previews, 3)
    :open => [:open_preview]
  }
}

fn sale(venue: Venue, house: House) -> List<Job> {
  match venue {
    :all_comers => [:public_auction]
    :invited => [:invited_auction]
    :online => days_of(:bidding, 6) + days_of(:bidding_closes, 1)
    // Each load also takes a day to pack.
    :saleroom => days_of(:carting, house.days_to_haul(house.size.loads) + house.size.loads)
  }
}

fn pickups(pickup: Pickup, house: House) -> List<Job> {
  match pickup {
    :one_day => [:collection]
    :slots => days_of(:collection, house.size.loads + 1)
    :delivery => days_of(:deliveries, house.days_to_haul(house.size.loads) + 1)
  }
}

fn hauling(reserves: Reserves, house: House) -> List<Job> {
  match reserves {
    :unreserved => []
    :few => days_of(:hauling, house.days_to_haul(1))
    :throughout => days_of(:hauling, house.days_to_haul(house.size.loads))
  }
}

fn piano_moving(plan: Plan, house: House) -> List<Job> {
  if not house.has_piano { return [] }
  match plan.piano {
    :sold | :kept => [:piano_movers]
    :specialist => [:specialist_movers]
  }
}

fn clearing(leftovers: Leftovers, house: House) -> List<Job> {
  match leftovers {
    :relatives => days_of(:relatives, house.size.loads + 1)
    :charity => days_of(:charity_van, house.size.loads)
    :cleared => [:clearance]
  }
}
