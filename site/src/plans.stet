// A complete plan has one option for every topic. There are few enough to try them all.
import ./options { Catalogue, Leftovers, Option, Piano, Pickup, Preview, Reserves, Topic, Venue }

pub data Plan {
  venue: Venue,
  catalogue: Catalogue,
  preview: Preview,
  reserves: Reserves,
  pickup: Pickup,
  piano: Piano,
  leftovers: Leftovers,
}

pub fn Plan.option(self, topic: Topic) -> Option {
  claim result.topic() == topic

  match topic {
    :venue => :venue(@venue)
    :catalogue => :catalogue(@catalogue)
    :preview => :preview(@preview)
    :reserves => :reserves(@reserves)
    :pickup => :pickup(@pickup)
    :piano => :piano(@piano)
    :leftovers => :leftovers(@leftovers)
  }
}

pub fn Plan.has(self, option: Option) -> Bool { @option(option.topic()) == option }

pub fn Plan.has_all(self, options: [Option]) -> Bool { options.all(option => @has(option)) }

// The same plan, but for this option on its topic.
pub fn Plan.taking(self, option: Option) -> Plan {
  claim every other: Option {
    result.has(other) == (other == option or (other.topic() != option.topic() and @has(other)))
  }

  match option {
    :venue(venue) => Plan { ..self, venue }
    :catalogue(catalogue) => Plan { ..self, catalogue }
    :preview(preview) => Plan { ..self, preview }
    :reserves(reserves) => Plan { ..self, reserves }
    :pickup(pickup) => Plan { ..self, pickup }
    :piano(piano) => Plan { ..self, piano }
    :leftovers(leftovers) => Plan { ..self, leftovers }
  }
}

pub fn all_plans() -> List<Plan> {
  claim every plan: Plan { result.has(plan) }

  Venue.all.flat_map(venue => Catalogue.all.flat_map(catalogue => {
    Preview.all.flat_map(preview => plans_beginning(venue, catalogue, preview))
  }))
}

fn plans_beginning(venue: Venue, catalogue: Catalogue, preview: Preview) -> List<Plan> {
  claim every plan: Plan {
    if plan.venue == venue and plan.catalogue == catalogue and plan.preview == preview {
      result.has(plan)
    }
  }

  Reserves.all.flat_map(reserves => Pickup.all.flat_map(pickup => {
    Piano.all.flat_map(piano => Leftovers.all.map(leftovers => {
      Plan { venue, catalogue, preview, reserves, pickup, piano, leftovers }
    }))
  }))
}

test "each plan is listed once" {
  expect all_plans().size == 4 * 3.pow(6)
  expect Set.of(all_plans()).size == all_plans().size
}
