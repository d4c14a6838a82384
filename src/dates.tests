import ./samples { broadcast, on, spanish_in }

fn range(earliest: Day, latest: Day) -> Range { Range { earliest, latest } }

fn dates_after(aired: Aired) -> Dates {
  Dates.of(broadcast("ES", on(0)), aired, range(1000, 1005)) else panic("these are in the calendar")
}

test "each date's range adds its leeway to the one before" {
  expect dates_after(Aired {}) == Dates {
    start: range(1000, 1005),
    premiere: range(1000, 1015),
    finale: range(1020, 1065),
    end: range(1099, 1104),
  }

  expect dates_after(Aired {}).widest_period() == Period { first: 1000, last: 1104 }
}

test "a recorded airing has one day, and the finale is counted from the premiere" {
  premiered = dates_after(Aired { premiere: 1007 })
  expect premiered.premiere == range(1007, 1007) and premiered.finale == range(1027, 1057)
  expect dates_after(Aired { premiere: 1007, finale: 1030 }).finale == range(1030, 1030)
  expect premiered.end == range(1099, 1104)
}

test "a holdback reaches from its earliest beginning to its latest end" {
  holdback = Holdback {
    rights: spanish_in("ES", :streaming),
    from: Point { event: :start, days: -30 },
    until: Point { event: :finale, days: 90 },
  }

  expect dates_after(Aired {}).widest_holdback(holdback) == Period { first: 970, last: 1155 }
}

test "periods overlap on a shared last day, but not when one follows the other or is empty" {
  january = Period { first: 0, last: 30 }
  expect january.overlaps(Period { first: 30, last: 58 })
  expect not january.overlaps(Period { first: 31, last: 58 })
  expect not january.overlaps(Period { first: 20, last: 10 })
}

test "dates run from 1900 to 8999" {
  (first, last) = (time.Date.from_day_number(-25_567), time.Date.from_day_number(2_567_654))
  expect "{first} {last}" == "1900-01-01 8999-12-31"
  expect Dates.of(broadcast("ES", on(0)), Aired {}, Range.only(2_567_555)) is not none
  expect Dates.of(broadcast("ES", on(0)), Aired {}, Range.only(2_567_556)) is none
}
