// The work that empties a house. There's room for one job a day.
import ./days { Rota }
import ./options { Topic }

// `notice` is how many days have to pass between the go-ahead and the job, to advertise a sale or
// to book a van.
pub table Job       | label: Str                    | topic: Topic | rota: Rota            | notice: Int {
  cataloguing       | "Cataloguing"                 | :catalogue   | :weekdays             | 0
  private_previews  | "Private previews"            | :preview     | :not_sundays          | 5
  open_preview      | "Open preview"                | :preview     | :not_sundays          | 10
  public_auction    | "Auction at the house"        | :venue       | :saturdays            | 14
  invited_auction   | "Auction for invited bidders" | :venue       | :not_sundays          | 7
  bidding           | "Online bidding"              | :venue       | :any_day              | 0
  bidding_closes    | "Bidding closes"              | :venue       | :sundays              | 0
  carting           | "Carting to the saleroom"     | :venue       | :weekdays             | 7
  collection        | "Buyers collect"              | :pickup      | :not_sundays          | 0
  deliveries        | "Deliveries"                  | :pickup      | :weekdays             | 5
  hauling           | "Hauling unsold furniture"    | :reserves    | :weekdays             | 5
  piano_movers      | "Piano movers"                | :piano       | :weekdays             | 7
  specialist_movers | "Specialist’s piano movers"   | :piano       | :thursdays            | 21
  relatives         | "Relatives take the rest"     | :leftovers   | :weekends             | 0
  charity_van       | "Charity van"                 | :leftovers   | :tuesdays_and_fridays | 10
  clearance         | "Clearance firm"              | :leftovers   | :not_sundays          | 3
}
