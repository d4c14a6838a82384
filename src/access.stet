// Who may change which deals. All of the staff may read everything, and routes that are only for
// managers say so by taking a `Staff`.
import ./deal { Deal, Windows }

// Everyone who can sign in is staff. Sales agents have role 0.
pub const manager_role = 1
pub const first_head_role = 2

// A manager can only disable someone with a lower role, and that's all that sets a head manager
// apart. So each new one gets a role above everyone's, in case an earlier account was stolen.
pub fn new_head_role(roles: [Int]) -> Int {
  claim result > manager_role and every role in roles { result > role }

  if roles.max() is some(highest) { max(highest + 1, first_head_role) } else { first_head_role }
}

// Whether this person may amend or cancel the deal.
pub fn may_change(user_id: Str, role: Int, deal: Deal) -> Bool {
  role >= manager_role or deal.agent == user_id and not deal.is_sold()
}

spec fn is_sold(deal: Deal?) -> Bool { deal is some(found) and found.status is not :reserved }

spec fn is_anothers(deal: Deal?, agent: Str) -> Bool {
  deal is some(found) and found.agent != agent
}

// Whether a change touched only this agent's reservations. Other reservations' dates may have moved
// with them, but a sold deal's may not.
pub fn is_agents_own_change(agent: Str, before: Windows, after: Windows) -> Bool {
  // An agent never confirms a deal, records an airing, or changes, moves or cancels a sold deal.
  claim if result {
    every id: Text {
      if is_sold(before.get(id)?.deal) or is_sold(after.get(id)?.deal) {
        before.get(id)?.deal == after.get(id)?.deal
          and before.get(id)?.dates == after.get(id)?.dates
      }
    }
  }

  // Nor do they amend, cancel or take over a colleague's reservation, or make one in their name.
  claim if result {
    every id: Text {
      if is_anothers(before.get(id)?.deal, agent) or is_anothers(after.get(id)?.deal, agent) {
        before.get(id)?.deal == after.get(id)?.deal
      }
    }
  }

  are_others_kept(agent, before, after) and are_others_kept(agent, after, before)
}

fn are_others_kept(agent: Str, from: Windows, to: Windows) -> Bool {
  from.all((id, window) => {
    if window.deal.is_sold() {
      return to.get(id) is some(kept) and kept.deal == window.deal and kept.dates == window.dates
    }

    window.deal.agent == agent or to.get(id)?.deal == window.deal
  })
}
