// Whether a deal that a manager has approved is confirmed or secured. That follows from its dates
// and those of the deal before it, so it's worked out when it's needed, and no change can leave it
// stale.
import ./conflicts { is_waited_out }
import ./deal { Window, Windows }

pub type ShownStatus = reserved | confirmed | secured | disputed

// Whether the deal's widest period overlaps a holdback that binds it and that it waits out.
pub fn has_to_wait(window: Window, windows: Windows) -> Bool {
  window.deal.terms.start is :after(trigger)
    and windows.get(trigger.deal) is some(earlier)
    and is_waited_out(trigger.deal, earlier, window)
}

pub fn shown_status(window: Window, windows: Windows) -> ShownStatus {
  match window.deal.status {
    :reserved => :reserved
    :confirmed => if has_to_wait(window, windows) { :secured } else { :confirmed }
    :disputed => :disputed
  }
}
