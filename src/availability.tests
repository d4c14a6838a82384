import ./samples { after, broadcast, holding_back, on, short_streaming, spanish_in }
import ./schedule { Schedule }

type SmallDay = Int where 0 <= it <= 12

test "gaps are the longest runs of free days" (ends: List<(SmallDay, SmallDay)>) {
  taken = ends.map(((first, last)) => Period { first, last })
  var expected = List<Period>()
  for day in 2..=10 {
    if taken.any(period => period.first <= day <= period.last) { continue }
    if expected.last()?.last == day - 1 {
      expected[expected.size - 1].last = day
    } else {
      expected.push(Period { first: day, last: day })
    }
  }

  expect gaps(Period { first: 2, last: 10 }, taken) == expected
}

fn safe(schedule: Schedule, rights: Rights, ignore_reservations: Bool = false) -> List<(Int, Int)> {
  question = Question { rights, span: Period { first: 0, last: 2000 }, ignore_reservations }
  availability(schedule.windows, question).safe.map(each => (Int(each.first), Int(each.last)))
}

test "an airing frees days of a holdback, and of the periods that follow it" {
  var schedule = Schedule.new()
  schedule.reserve("a", holding_back(broadcast("ES", on(1000)), "ES", 90), "ayla")
  schedule.reserve("b", broadcast("CL", after("a", :finale, 0)), "ayla")
  for id in ["a", "b"] { schedule.confirm(id, 1) }
  expect safe(schedule, spanish_in("ES", :broadcast)) == [(0, 999), (1100, 2000)]
  expect safe(schedule, spanish_in("ES", :streaming)) == [(0, 999), (1151, 2000)]
  expect safe(schedule, spanish_in("CL", :broadcast)) == [(0, 1019), (1160, 2000)]
  expect safe(schedule, spanish_in("CL", :streaming)) == [(0, 2000)]

  schedule.record("a", :premiere, 1000)
  schedule.record("a", :finale, 1030)
  expect safe(schedule, spanish_in("ES", :streaming)) == [(0, 999), (1121, 2000)]
  expect safe(schedule, spanish_in("CL", :broadcast)) == [(0, 1029), (1130, 2000)]
}

test "reserved days aren't safe, unless reservations are ignored" {
  var schedule = Schedule.new()
  schedule.reserve("a", short_streaming("ES", on(1000)), "ayla")
  expect safe(schedule, spanish_in("ES", :streaming)) == [(0, 999), (1100, 2000)]
  expect safe(schedule, spanish_in("ES", :streaming), ignore_reservations: true) == [(0, 2000)]
}
