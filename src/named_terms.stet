// A deal's terms as clients send and see them, with rights by name. Keep their JSON derived: the
// tests that make up requests can't see into a reader that's written by hand.
import error
import json { Json }
import ./rights { NamedRights, Rights }
import ./terms { can_last_a_day, Days, Holdback, Leeway, max_holdbacks, Name, Point, Start, Terms }

pub data NamedHoldback { rights: NamedRights, from: Point, until: Point }

pub type NamedHoldbacks = List<NamedHoldback> where it.size <= max_holdbacks

pub data NamedTerms {
  buyer: Name,
  rights: NamedRights,
  start: Start,
  days: Days,
  premiere: Leeway,
  finale: Leeway,
  holdbacks: NamedHoldbacks?,  // Only a new reservation may leave these out.
} where premiere.max_days + finale.max_days < days, "the latest finale must be inside the period"

pub NamedTerms is Json { null_is_none = false }

pub fn NamedTerms.of(terms: Terms) -> NamedTerms {
  Terms { buyer, rights, start, days, premiere, finale, .. } = terms
  holdbacks = terms.holdbacks.map(each => NamedHoldback {
    rights: each.rights.named(),
    from: each.from,
    until: each.until,
  })

  NamedTerms { buyer, rights: rights.named(), start, days, premiere, finale, holdbacks }
}

// A holdback that's written backward would protect nothing, and nobody would notice. That's refused
// here, and not by a `where`, since an earlier release saved some that still have to be shown.
pub fn NamedTerms.to_terms(self) -> Terms {
  claim succeeds == every each in (@holdbacks else []) {
    can_last_a_day(each.from, each.until, @days, @premiere, @finale)
  }

  // The schedule gets all that was sent, since it can't protect a holdback that it never saw.
  claim if succeeds {
    result.buyer == @buyer
      and result.rights.are_named(@rights)
      and result.start == @start
      and result.days == @days
      and result.premiere == @premiere
      and result.finale == @finale
      and result.holdbacks.size == (@holdbacks else []).size
      and every at, sent in (@holdbacks else []) {
        result.holdbacks[at].rights.are_named(sent.rights)
          and result.holdbacks[at].from == sent.from
          and result.holdbacks[at].until == sent.until
      }
  }

  NamedTerms { buyer, rights, start, days, premiere, finale, .. } = self
  named = @holdbacks else []
  if not named.all(each => can_last_a_day(each.from, each.until, days, premiere, finale)) {
    fail error.bad_request("a holdback can't end before it begins")
  }

  holdbacks = named.map(each => Holdback {
    rights: Rights.of(each.rights),
    from: each.from,
    until: each.until,
  })

  Terms { buyer, rights: Rights.of(rights), start, days, premiere, finale, holdbacks }
}

// Terms in a reply. They're only named as they're written, since the names for a drama at its
// limits are two million texts.
pub data ShownTerms { terms: Terms }

pub ShownTerms is StandIn {
  fn stand_in(self) -> NamedTerms { NamedTerms.of(@terms) }

  fn from_stand_in(take named: NamedTerms) -> ShownTerms? {
    terms = named.to_terms() catch _ { return none }
    ShownTerms { terms }
  }
}
