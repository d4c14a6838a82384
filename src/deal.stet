// A deal, and the window that it gets once its dates have been worked out.
import server/store
import ./dates { Aired, Dates }
import ./terms { Terms }

// A deal is approved once a manager has confirmed or secured it, and `shown_status` tells those two
// apart. It becomes disputed if a forced or withdrawn airing pushes it into another's way. It still
// keeps others out, until a manager cancels it or approves it again.
pub type Status = reserved | approved | disputed

// Saved data has the name that earlier releases gave this case.
pub Status is store.Row { approved as "confirmed" }

pub data Deal {
  terms: Terms,
  agent: Text,  // the id of whoever reserved it
  status: Status = :reserved,
  revision: Int = 1,  // counts the versions of its terms
  aired: Aired = Aired {},
}

// Whether the buyer has been promised these rights.
pub fn Deal.is_sold(self) -> Bool { @status is not :reserved }

// `depth` counts the deals that come before this one in its chain.
pub data Window { deal: Deal, dates: Dates, depth: Size }

// One drama's deals, by id.
pub type Windows = Map<Text, Window>

// A window, with the id of its deal. That's how another deal's start would name it.
pub data Entry { id: Str, window: read Window }

pub fn Entry.new(id: Str, window: Window) -> Entry { Entry { id, window } }

// One deal's window before a change, and after it.
pub data Versions { id: Str, was: read Window, now: read Window }
