// What the auctioneer would say about each option.
import ./jobs { Job }
import ./options { Option }

pub fn note_on(option: Option) -> Text {
  match option {
    :venue(:all_comers) => "A Saturday sale on the lawn, advertised for {Job.public_auction.notice} days. It gets the best prices, and draws a crowd."
    :venue(:invited) =>
      "A quiet day’s sale to dealers and neighbours. It’s quick, but fewer people bid."
    :venue(:online) => "A week of bidding that closes on a Sunday, for the lowest commission."
    :venue(:saleroom) => "Everything is carted away first, so the sale itself can come after the handover. Everyday things fetch less there."
    :catalogue(:roomfuls) =>
      "Job lots, with no photographs. It’s quick, and good things go cheaply."
    :catalogue(:lots) => "A line and a photograph for every lot."
    :catalogue(:researched) =>
      "Makers, marks and provenance. It takes twice as long, and lifts the prices."
    :preview(:unseen) => "Nobody is shown round, so people bid cautiously."
    :preview(:private) => "Three days of visits by appointment, a car at a time."
    :preview(:open) => "One day with the doors open to anyone. It draws a crowd."
    :reserves(:unreserved) => "Everything sells for what it makes, so there’s no furniture to haul."
    :reserves(:few) => "Protects the best pieces. Any left unsold at the house need hauling days."
    :reserves(:throughout) =>
      "Protects all the furniture. More goes unsold, and has to be hauled from the house."
    :pickup(:one_day) => "Everyone comes at once. It’s quick, but puts off a few bidders."
    :pickup(:slots) => "One van at a time, over a few days."
    :pickup(:delivery) =>
      "Our carrier does the rounds on weekdays, which brings in distant bidders."
    :piano(:sold) => "It makes a modest price. Movers need {Job.piano_movers.notice} days’ notice."
    :piano(:specialist) => "It makes far more in a music sale, but their movers come on Thursdays, at {Job.specialist_movers.notice} days’ notice."
    :piano(:kept) =>
      "It isn’t sold, but it still needs movers, at {Job.piano_movers.notice} days’ notice."
    :leftovers(:relatives) => "It costs nothing, but they can only come at weekends."
    :leftovers(:charity) => "It costs little, but the van only calls on Tuesdays and Fridays."
    :leftovers(:cleared) => "Gone in a day, at a price."
  }
}
