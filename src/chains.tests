import ./dates { Aired }
import ./samples { after, broadcast, on }
import ./terms { Start }

fn deals(starts: [(Text, Start)]) -> Map<Text, Deal> {
  Map.of(starts, ((id, start)) => (id, Deal { terms: broadcast("ES", start), agent: "ayla" }))
}

fn starts(windows: Windows) -> List<(Text, Int, Int)> {
  windows.map(
    (id, window) => (id, Int(window.dates.start.earliest), Int(window.dates.start.latest))
  )
}

test "uncertainty adds up along a chain, whatever order the deals come in" {
  chain = deals([("c", after("b", :premiere, 7)), ("b", after("a", :finale, 30)), ("a", on(1000))])

  expect starts(place_all(chain)) == [("a", 1000, 1000), ("b", 1050, 1090), ("c", 1057, 1107)]
}

test "a recorded airing fixes the start of the deal that waits for it" {
  var chain = deals([("a", on(1000)), ("b", after("a", :finale, 30))])
  chain["a"].aired = Aired { premiere: 1005, finale: 1040 }
  expect starts(place_all(chain))[1] == ("b", 1070, 1070)
}

test "a circle of any length is refused, even beside a deal that's fine" {
  size = each(1..5)
  circle =
    List.filled_by(size, i => ("{i}", after("{(i + 1) % size}", each(:premiere, :finale), 0)))
  expect place_all(deals([("fine", on(0))] + circle)) fails :circle
}

test "a chain can't begin before the calendar, or run off its end" {
  expect place_all(deals([("a", on(-25_568))])) fails :outside_calendar
  expect place_all(deals([
    ("a", on(2_567_500)),
    ("b", after("a", :finale, 90)),
  ])) fails :outside_calendar
}
