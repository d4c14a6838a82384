// A deal's terms as clients send and see them, with rights by name. Keep their JSON derived: the
// tests that make up requests can't see into a reader that's written by hand.
import error
import json { Json }
import ./rights { NamedRights, Rights }
import ./terms { can_last_a_day, Days, Holdback, Leeway, max_holdbacks, Name, Point, Start, Terms }

pub data NamedHoldback { rights: NamedRights, from: Point, until: Point }

pub type NamedHoldbacks = List<NamedHoldback> where it.size <= max_holdbacks

pub data NamedTerms {
  buyer: Name,
  rights: NamedRights,
  start: Start,
  days: Days,
  premiere: Leeway,
  finale: Leeway,
  holdbacks: NamedHoldbacks?,  // none if they were left out, which isn't the same as an empty list
} where premiere.max_days + finale.max_days < days, "the latest finale must be inside the period"

pub NamedTerms is Json { null_is_none = false }

pub fn NamedTerms.of(terms: Terms) -> NamedTerms {
  Terms { buyer, rights, start, days, premiere, finale, .. } = terms
  holdbacks = terms.holdbacks.map(each => NamedHoldback {
    rights: each.rights.named(),
    from: each.from,
    until: each.until,
  })

  NamedTerms { buyer, rights: rights.named(), start, days, premiere, finale, holdbacks }
}

spec fn has_none_backward(sent: NamedTerms, listed: [NamedHoldback]) -> Bool {
  every each in listed {
    can_last_a_day(each.from, each.until, sent.days, sent.premiere, sent.finale)
  }
}

// The schedule has to get all that was sent, since it can't protect a holdback that it never saw.
spec fn is_as_sent(terms: Terms, sent: NamedTerms, listed: [NamedHoldback]) -> Bool {
  terms.buyer == sent.buyer
    and terms.rights.are_named(sent.rights)
    and terms.start == sent.start
    and terms.days == sent.days
    and terms.premiere == sent.premiere
    and terms.finale == sent.finale
    and terms.holdbacks.size == listed.size
    and every at, each in listed {
      terms.holdbacks[at].rights.are_named(each.rights)
        and terms.holdbacks[at].from == each.from
        and terms.holdbacks[at].until == each.until
    }
}

// A new deal has no holdbacks to lose, so it may leave them out.
pub fn NamedTerms.to_terms(self) -> Terms {
  claim succeeds == has_none_backward(self, @holdbacks else [])
  claim if succeeds { is_as_sent(result, self, @holdbacks else []) }

  @to_terms_with(@holdbacks else [])
}

// Terms that replace a deal's have to list their holdbacks, even if there are none.
pub fn NamedTerms.to_amended_terms(self) -> Terms {
  claim succeeds == (@holdbacks is some(listed) and has_none_backward(self, listed))
  claim if succeeds {
    @holdbacks is some(listed) and is_as_sent(result, self, listed)
  }

  @to_terms_with(error.check_field("holdbacks", @holdbacks, "is needed"))
}

// A holdback that's written backward would protect nothing, and nobody would notice. That's refused
// here, and not by a `where`, since an earlier release saved some that still have to be shown.
fn NamedTerms.to_terms_with(self, named: NamedHoldbacks) -> Terms {
  NamedTerms { buyer, rights, start, days, premiere, finale, .. } = self
  if not named.all(each => can_last_a_day(each.from, each.until, days, premiere, finale)) {
    fail error.bad_request("a holdback can't end before it begins")
  }

  holdbacks = named.map(each => Holdback {
    rights: Rights.of(each.rights),
    from: each.from,
    until: each.until,
  })

  Terms { buyer, rights: Rights.of(rights), start, days, premiere, finale, holdbacks }
}

// Terms in a reply. They're only named as they're written, since the names for a drama at its
// limits are two million texts.
pub data ShownTerms { terms: Terms }

pub ShownTerms is StandIn {
  fn stand_in(self) -> NamedTerms { NamedTerms.of(@terms) }

  fn from_stand_in(take named: NamedTerms) -> ShownTerms? {
    terms = named.to_terms() catch _ { return none }
    ShownTerms { terms }
  }
}
