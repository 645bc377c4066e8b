// The work that empties a house. There's room for one job a day.
import ./days { Rota }
import ./options { Topic }

// Whether a job needs the house to be open, both that and the auctioneer, or neither.
pub type Needs = house | both | neither

// `notice` is how many days have to pass between the go-ahead and the job, to advertise a sale or
// to book a van. `day_rate` is in pounds.
pub table Job | label: Str | topic: Topic | rota: Rota | needs: Needs | notice: Int
    | day_rate: Int {
  cataloguing       | "Cataloguing"                 | :catalogue | :weekdays             | :both    | 0  | 180
  private_previews  | "Private previews"            | :preview   | :not_sundays          | :both    | 5  | 90
  open_preview      | "Open preview"                | :preview   | :not_sundays          | :both    | 10 | 320
  public_auction    | "Auction at the house"        | :venue     | :saturdays            | :both    | 14 | 1100
  invited_auction   | "Auction for invited bidders" | :venue     | :not_sundays          | :both    | 7  | 650
  bidding           | "Online bidding"              | :venue     | :any_day              | :neither | 0  | 40
  bidding_closes    | "Bidding closes"              | :venue     | :sundays              | :neither | 0  | 60
  carting           | "Carting to the saleroom"     | :venue     | :weekdays             | :both    | 7  | 260
  collection        | "Buyers collect"              | :pickup    | :not_sundays          | :both    | 0  | 120
  deliveries        | "Deliveries"                  | :pickup    | :weekdays             | :house   | 5  | 220
  hauling           | "Hauling unsold furniture"    | :reserves  | :weekdays             | :house   | 5  | 240
  piano_movers      | "Piano movers"                | :piano     | :weekdays             | :house   | 7  | 380
  specialist_movers | "Specialist’s piano movers"   | :piano     | :thursdays            | :house   | 21 | 540
  relatives         | "Relatives take the rest"     | :leftovers | :weekends             | :house   | 0  | 0
  charity_van       | "Charity van"                 | :leftovers | :tuesdays_and_fridays | :house   | 10 | 60
  clearance         | "Clearance firm"              | :leftovers | :not_sundays          | :house   | 3  | 680
}
