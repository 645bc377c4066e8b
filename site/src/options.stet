// What there is to settle, and the ways of settling it. A phrase is how an option reads in the
// plan's paragraph.
import json { Json }

pub table Topic | label: Str {
  venue         | "Sale"
  catalogue     | "Catalogue"
  preview       | "Preview"
  reserves      | "Reserves"
  pickup        | "Pickup"
  piano         | "Piano"
  leftovers     | "Leftovers"
}

pub table Venue | phrase: Str {
  all_comers    | "on site to all comers"
  invited       | "on site by invitation"
  online        | "online"
  saleroom      | "at the saleroom"
}

pub table Catalogue | phrase: Str {
  roomfuls          | "by the roomful"
  lots              | "lot by lot"
  researched        | "with full research"
}

pub table Preview | phrase: Str {
  unseen          | "no preview"
  private         | "private previews"
  open            | "an open preview"
}

pub table Reserves | phrase: Str {
  unreserved       | "no reserves"
  few              | "a few reserves"
  throughout       | "reserves throughout"
}

pub table Pickup | phrase: Str {
  one_day        | "collect in one day"
  slots          | "collect in timed slots"
  delivery       | "take delivery"
}

pub table Piano | phrase: Str {
  sold          | "sells with the rest"
  specialist    | "goes to a specialist"
  kept          | "stays in the family"
}

pub table Leftovers | phrase: Str {
  relatives         | "to relatives"
  charity           | "to charity"
  cleared           | "to a clearance firm"
}

pub type Option =
  | venue(Venue)
  | catalogue(Catalogue)
  | preview(Preview)
  | reserves(Reserves)
  | pickup(Pickup)
  | piano(Piano)
  | leftovers(Leftovers)

pub Option is Json

pub fn Option.topic(self) -> Topic {
  match self {
    :venue(_) => :venue
    :catalogue(_) => :catalogue
    :preview(_) => :preview
    :reserves(_) => :reserves
    :pickup(_) => :pickup
    :piano(_) => :piano
    :leftovers(_) => :leftovers
  }
}

pub fn Option.phrase(self) -> Text {
  match self {
    :venue(venue) => venue.phrase
    :catalogue(catalogue) => catalogue.phrase
    :preview(preview) => preview.phrase
    :reserves(reserves) => reserves.phrase
    :pickup(pickup) => pickup.phrase
    :piano(piano) => piano.phrase
    :leftovers(leftovers) => leftovers.phrase
  }
}

pub fn Topic.options(self) -> List<Option> {
  claim every option: Option { result.has(option) == (option.topic() == self) }

  match self {
    :venue => Venue.all.map(it => Option.venue(it))
    :catalogue => Catalogue.all.map(it => Option.catalogue(it))
    :preview => Preview.all.map(it => Option.preview(it))
    :reserves => Reserves.all.map(it => Option.reserves(it))
    :pickup => Pickup.all.map(it => Option.pickup(it))
    :piano => Piano.all.map(it => Option.piano(it))
    :leftovers => Leftovers.all.map(it => Option.leftovers(it))
  }
}
