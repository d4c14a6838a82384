// The routes by which managers record what buyers have aired.
import json { Json }
import time { Date }
import server/http { Request, Response, Staff }
import server/verbs { Verbs }
import ./dates { Day }
import ./refusal { Refusal }
import ./state { database }
import ./terms { Airing }
import ./views { changes_view }

pub fn add_routes(edit router: http.Router<Text>) {
  router.write("PUT /dramas/:drama/deals/:id/airings/:airing", record)
  router.write("DELETE /dramas/:drama/deals/:id/airings/:airing", withdraw)
}

// An airing has its buyer's local date, and no clock is further ahead of UTC than this.
const furthest_time_zone = 14h

fn day_of_airing(date: Date, now: Moment) -> Day {
  if date > time.date(now + furthest_time_zone) { fail Refusal.not_yet_aired }
  Day.of(date.day_number()) else fail Refusal.outside_calendar
}

// A date outside the range is more often a slip than a breach, so it needs `force`.
data SentAiring is Json { date: Date, force: Bool = false }

fn record(
  manager: Staff<Text>,
  request: Request,
  drama: Str,
  id: Str,
  airing: Airing,
  sent: SentAiring,
) -> Response {
  database.write(request, manager, (state, tx) => state.edit_schedule(drama, schedule => {
    before = copy schedule
    day = day_of_airing(sent.date, tx.now)
    if sent.force {
      schedule.force_airing(id, airing, day)
    } else {
      schedule.record(id, airing, day)
    }

    http.json_of(200, changes_view(before, schedule))
  }))
}

fn withdraw(
  manager: Staff<Text>,
  request: Request,
  drama: Str,
  id: Str,
  airing: Airing,
) -> Response {
  database.write(request, manager, (state, _) => state.edit_schedule(drama, schedule => {
    before = copy schedule
    schedule.force_airing(id, airing, none)
    http.json_of(200, changes_view(before, schedule))
  }))
}
