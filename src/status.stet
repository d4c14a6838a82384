// Whether a deal that a manager has approved is confirmed or secured. That follows from its dates
// and those of the deal before it, so it's worked out when it's needed, and no change can leave it
// stale.
import ./conflicts { is_waited_out }
import ./deal { Entry, Window, Windows }

pub type ShownStatus = reserved | confirmed | secured | disputed

// Whether the deal's widest period overlaps a holdback that binds it and that it waits out.
pub fn has_to_wait(window: Window, windows: Windows) -> Bool {
  window.deal.terms.start is :after(trigger)
    and windows.get(trigger.deal) is some(earlier)
    and is_waited_out(Entry(trigger.deal, earlier), window)
}

pub fn shown_status(window: Window, windows: Windows) -> ShownStatus {
  claim (result is :confirmed | :secured) == (window.deal.status is :approved)
  claim (result is :disputed) == (window.deal.status is :disputed)
  claim if window.deal.status is :approved {
    (result is :secured) == any id, holder in windows {
      holder.deal.terms.buyer != window.deal.terms.buyer
        and any holdback in holder.deal.terms.holdbacks {
          window.deal.terms.start.waits_out(id, holdback)
            and holdback.rights.overlaps(window.deal.terms.rights)
            and holder.dates.widest_holdback(holdback).overlaps(window.dates.widest_period())
        }
    }
  }

  match window.deal.status {
    :reserved => :reserved
    :approved => if has_to_wait(window, windows) { :secured } else { :confirmed }
    :disputed => :disputed
  }
}
