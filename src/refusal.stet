// Why a change to a drama's schedule was refused.
import error

pub table Refusal  | status: u16 | reason: Literal {
  no_such_deal     | 404         | "this drama has no such deal"
  no_such_trigger  | 422         | "the deal that it starts after isn't one of this drama's"
  outside_calendar | 422         | "a date would fall outside the years 1900 to 8999"
  circle           | 409         | "deals' dates would depend on each other in a circle"
  conflict         | 409         | "it could overlap the exclusive period or a holdback of a deal that's been sold"
  trigger_not_sold | 409         | "the deal that it starts after has to be confirmed or secured first"
  stale_revision   | 409         | "the deal's terms aren't at that revision, so read them again"
  is_sold          | 409         | "the deal has been sold, so amending or canceling it takes sold=true"
  has_dependents   | 409         | "another deal starts after this one, so amend or cancel that first"
  has_aired        | 409         | "a deal that has aired can't be canceled"
  not_sold         | 409         | "the deal has to be confirmed or secured before an airing is recorded"
  out_of_order     | 409         | "a finale can only be recorded with a premiere on or before its day"
  outside_range    | 409         | "that date is outside the airing's range, so it takes force"
  not_yet_aired    | 422         | "an airing can't be recorded before its day"
  not_yet_stale    | 422         | "reservations can't be cleared before a date that's later than today"
  not_allowed      | 403         | "an agent can only change their own reservations"
  too_many_deals   | 409         | "this drama has as many deals as it can have"
}

pub fn Refusal.to_error(self) -> error.Error { error.new(@status, "{@reason}", code: "{self}") }
