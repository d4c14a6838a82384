// One drama's deals, and every change that can be made to them.
import server/store
import ./chains { is_chained }
import ./deal { Deal, Window, Windows }
import ./refusal { Refusal }
import ./terms { Terms }

pub const max_deals = 1000

// A schedule is saved as one row, so that these claims cover all that's saved.
pub type Schedule { pub readonly windows: Windows }
  claim is_chained(@windows)

pub Schedule is store.Row

pub fn Schedule.new() -> Schedule { Schedule { windows: Map() } }

pub fn Schedule.window(self, id: Str) -> read Window {
  @windows.get(id) else fail Refusal.no_such_deal
}

// A reservation may overlap other deals. That's only settled when it's confirmed.
pub fn Schedule.reserve(edit self, id: Str, terms: Terms, agent: Str) {
  require not @windows.has(id)
  claim if fails { identical(self, old self) }
  claim if succeeds {
    @windows.get(id) is some(window) and identical(window.deal.terms, terms)
  }

  claim every other: Text {
    other == id or identical(@windows.get(other), old @windows.get(other))
  }

  if @windows.size >= max_deals { fail Refusal.too_many_deals }
  window = chains.place(Deal { terms, agent }, @windows) else fail Refusal.no_such_trigger
  @windows[id] = window
}
