// A deal, and the window that it gets once its dates have been worked out.
import ./dates { Aired, Dates }
import ./terms { Terms }

// A confirmed deal becomes disputed if an airing outside its range pushes it into another's way. It
// still keeps others out, until a manager amends it, cancels it or confirms it again.
//
// A secured deal is saved as confirmed too. Only `shown_status` tells those two apart.
pub type Status = reserved | confirmed | disputed

pub data Deal {
  terms: Terms,
  agent: Text,  // the id of whoever reserved it
  status: Status = :reserved,
  revision: Int = 1,  // counts the versions of its terms
  aired: Aired = Aired {},
}

// Whether the buyer has been promised these rights.
pub fn Deal.is_sold(self) -> Bool { @status is not :reserved }

// `depth` counts the deals that come before this one in its chain.
pub data Window { deal: Deal, dates: Dates, depth: Size }

// One drama's deals, by id.
pub type Windows = Map<Text, Window>
