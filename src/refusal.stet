// Why a player can't do something. A case's name is the code that the client gets, unless it shares
// another's in `code_for`.
import error

pub table Refusal | status: u16 | message: error.Sentence {
  no_mill         | 404         | "You haven't opened a mill."
  not_invited     | 403         | "You need an unused invitation from the trainer to open a mill."
  has_mill        | 409         | "You already have a mill."
  name_taken      | 409         | "Another mill has that name."
  region_full     | 409         | "The region has no room for another mill."
  no_such_lot     | 404         | "There's no such lot."
  on_tender       | 409         | "That lot is on tender this week, so it takes bids."
  too_late        | 409         | "That lot is on tender, so its bales would arrive too late for the order."
  sold_out        | 409         | "The lot doesn't have that many bales left."
  not_on_tender   | 409         | "That lot isn't on tender, so buy it at its listed price."
  below_reserve   | 409         | "Your price is below the lot's reserve."
  no_bid          | 404         | "You have no bid on that lot."
  yard_full       | 409         | "Your yard has no room for that many bales."
  trucks_full     | 409         | "Your trucks can't haul that much more wastepaper this week."
  bid_trucks_full | 409         | "Your trucks can't haul that much more wastepaper next week."
  fresh_pulp      | 409         | "Fresh pulp is always as listed, so there's no need to sample it."
  fully_sampled   | 409         | "You've taken all the samples that you may of that lot."
  no_such_order   | 404         | "There's no such order this week."
  no_order_to_try | 404         | "There's no such order this week or next."
  no_recipe       | 404         | "You have no recipe for that order."
  not_in_yard     | 409         | "Your yard doesn't have that many spare bales of each lot."
  machine_full    | 409         | "Your machine can't make another roll this week."
}

// These differ from another refusal only in their message.
table code_for(refusal: Refusal) -> Refusal {
  :too_late        => :on_tender
  :bid_trucks_full => :trucks_full
  :no_order_to_try => :no_such_order
  else             => refusal
}

pub fn Refusal.error(self) -> error.Error { error.new(@status, @message, code: "{code_for(self)}") }
