// What there is to settle, and the ways of settling it. A phrase is how an option reads in the
// plan's paragraph. An effect is what it adds to the prices, and like a commission is in percent.
import json { Json }

pub table Topic | label: Str  | expense: Str {
  venue         | "Sale"      | "Sale and carting"
  catalogue     | "Catalogue" | "Cataloguing"
  preview       | "Preview"   | "Previews"
  reserves      | "Reserves"  | "Hauling unsold lots"
  pickup        | "Pickup"    | "Pickup"
  piano         | "Piano"     | "Piano movers"
  leftovers     | "Leftovers" | "Leftovers"
}

pub table Venue | phrase: Str             | effect: Int | commission: Int {
  all_comers    | "on site to all comers" | 10          | 15
  invited       | "on site by invitation" | -2          | 15
  online        | "online"                | 0           | 12
  saleroom      | "at the saleroom"       | -15         | 20
}

pub table Catalogue | phrase: Str          | effect: Int {
  roomfuls          | "by the roomful"     | -25
  lots              | "lot by lot"         | 0
  researched        | "with full research" | 15
}

pub table Preview | phrase: Str        | effect: Int {
  unseen          | "no preview"       | -10
  private         | "private previews" | 0
  open            | "an open preview"  | 4
}

pub table Reserves | phrase: Str           | effect: Int {
  unreserved       | "no reserves"         | 0
  few              | "a few reserves"      | 6
  throughout       | "reserves throughout" | 11
}

pub table Pickup | phrase: Str              | effect: Int {
  one_day        | "collect in one day"     | -3
  slots          | "collect in timed slots" | 0
  delivery       | "take delivery"          | 7
}

pub table Piano | phrase: Str            | price: Int {
  sold          | "sells with the rest"  | 900
  specialist    | "goes to a specialist" | 2_400
  kept          | "stays in the family"  | 0
}

pub table Leftovers | phrase: Str {
  relatives         | "to relatives"
  charity           | "to charity"
  cleared           | "to a clearance firm"
}

pub type Option =
  | venue(Venue)
  | catalogue(Catalogue)
  | preview(Preview)
  | reserves(Reserves)
  | pickup(Pickup)
  | piano(Piano)
  | leftovers(Leftovers)

pub Option is Json

pub fn Option.topic(self) -> Topic {
  match self {
    :venue(_) => :venue
    :catalogue(_) => :catalogue
    :preview(_) => :preview
    :reserves(_) => :reserves
    :pickup(_) => :pickup
    :piano(_) => :piano
    :leftovers(_) => :leftovers
  }
}

pub fn Option.phrase(self) -> Text {
  match self {
    :venue(venue) => venue.phrase
    :catalogue(catalogue) => catalogue.phrase
    :preview(preview) => preview.phrase
    :reserves(reserves) => reserves.phrase
    :pickup(pickup) => pickup.phrase
    :piano(piano) => piano.phrase
    :leftovers(leftovers) => leftovers.phrase
  }
}

pub fn Topic.options(self) -> List<Option> {
  claim every option: Option { result.has(option) == (option.topic() == self) }

  match self {
    :venue => Venue.all.map(it => Option.venue(it))
    :catalogue => Catalogue.all.map(it => Option.catalogue(it))
    :preview => Preview.all.map(it => Option.preview(it))
    :reserves => Reserves.all.map(it => Option.reserves(it))
    :pickup => Pickup.all.map(it => Option.pickup(it))
    :piano => Piano.all.map(it => Option.piano(it))
    :leftovers => Leftovers.all.map(it => Option.leftovers(it))
  }
}

pub fn choice_for(choices: [Option], topic: Topic) -> Option? {
  choices.first_where(choice => choice.topic() == topic)
}

pub fn choices_besides(choices: [Option], topic: Topic) -> List<Option> {
  choices.filter(choice => choice.topic() != topic)
}
