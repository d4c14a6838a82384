// A deal, and the window that it gets once its dates have been worked out.
import ./dates { Aired, Dates }
import ./terms { Terms }

pub data Deal {
  terms: Terms,
  agent: Text,  // the id of whoever reserved it
  aired: Aired = Aired {},
}

// `depth` counts the deals that come before this one in its chain.
pub data Window { deal: Deal, dates: Dates, depth: Size }

// One drama's deals, by id.
pub type Windows = Map<Text, Window>
