// Why a player can't do something. The client is sent a row's status, code and message, and never
// its name. Two rows share a code where only their messages differ.
import error

pub table Refusal | status: u16 | code: error.Sentence | message: error.Sentence {
  no_mill         | 404         | "no_mill"            | "You haven't opened a mill."
  not_invited     | 403         | "not_invited"        | "You need an unused invitation from the trainer to open a mill."
  has_mill        | 409         | "has_mill"           | "You already have a mill."
  name_taken      | 409         | "name_taken"         | "Another mill has that name."
  region_full     | 409         | "region_full"        | "The region has no room for another mill."
  no_such_lot     | 404         | "no_such_lot"        | "There's no such lot."
  on_tender       | 409         | "on_tender"          | "That lot is on tender this week, so it takes bids."
  too_late        | 409         | "on_tender"          | "That lot is on tender, so its bales would arrive too late for the order."
  sold_out        | 409         | "sold_out"           | "The lot doesn't have that many bales left."
  not_on_tender   | 409         | "not_on_tender"      | "That lot isn't on tender, so buy it at its listed price."
  below_reserve   | 409         | "below_reserve"      | "Your price is below the lot's reserve."
  no_bid          | 404         | "no_bid"             | "You have no bid on that lot."
  yard_full       | 409         | "yard_full"          | "Your yard has no room for that many bales."
  trucks_full     | 409         | "trucks_full"        | "Your trucks can't haul that much more wastepaper this week."
  bid_trucks_full | 409         | "trucks_full"        | "Your trucks can't haul that much more wastepaper next week."
  fresh_pulp      | 409         | "fresh_pulp"         | "Fresh pulp is always as listed, so there's no need to sample it."
  fully_sampled   | 409         | "fully_sampled"      | "You've taken all the samples that you may of that lot."
  no_such_order   | 404         | "no_such_order"      | "There's no such order this week."
  no_order_to_try | 404         | "no_such_order"      | "There's no such order this week or next."
  no_recipe       | 404         | "no_recipe"          | "You have no recipe for that order."
  not_in_yard     | 409         | "not_in_yard"        | "Your yard doesn't have that many spare bales of each lot."
  machine_full    | 409         | "machine_full"       | "Your machine can't make another roll this week."
}

pub fn Refusal.error(self) -> error.Error { error.new(@status, @message, code: @code) }
