// The route that reports what's safe to sell.
import error
import json { Json }
import time { Date }
import server/http { Request, SignedIn }
import server/verbs { Verbs }
import ./availability { availability, Kind, Obstacle, Question }
import ./dates { Period }
import ./deal { Window, Windows }
import ./queries { check_names, names_in }
import ./rights { Language, Medium, NamedRights, Rights, Territory }
import ./state { database }
import ./status { shown_status, ShownStatus }
import ./terms { Airing, DealId, Trigger }
import ./views { DatePeriod, period_view }

pub fn add_routes(edit router: http.Router<Text>) {
  router.read("GET /dramas/:drama/availability", report)
}

const usual_months = 120

data Asked is http.Query {
  territory: List<Territory>,
  language: List<Language>,
  medium: List<Medium>,
  from: Date?,
  until: Date?,
  ignore_reservations: Bool = false,
}

const known_names: List<Text> = names_in<Asked>()

fn Asked.question(self, today: Date) -> Question {
  if @territory.is_empty() or @language.is_empty() or @medium.is_empty() {
    fail error.bad_request("give at least one territory, one language and one medium")
  }

  rights = Rights.of(NamedRights { territories: @territory, languages: @language, media: @medium })
  from = @from else today
  until = error.check_field("until", @until else from.plus_months(usual_months), "is needed")
  error.check(from <= until, "until can't be before from")
  span = Period { first: from.day_number(), last: until.day_number() }
  Question { rights, span, ignore_reservations: @ignore_reservations }
}

data ObstacleView {
  deal: Text,
  buyer: Text,
  status: ShownStatus,
  kind: Kind,
  period: DatePeriod,
  after: Trigger?,
}

fn obstacle_view(obstacle: Obstacle, windows: Windows) -> ObstacleView {
  window = windows[obstacle.deal]
  ObstacleView {
    deal: obstacle.deal,
    buyer: window.deal.terms.buyer,
    status: shown_status(window, windows),
    kind: obstacle.kind,
    period: period_view(obstacle.period),
    after: obstacle.after.map(least => Trigger {
      deal: DealId(obstacle.deal),
      airing: least.airing,
      days: least.days,
    }),
  }
}

// An airing whose range has passed with nothing recorded. If its buyer is late, and not just its
// record, then the deals that follow it will move onto days that look safe.
data Overdue { deal: Text, airing: Airing, due: Date }

fn overdue(id: Str, window: Window, today: Date) -> Overdue? {
  if not window.deal.is_sold() { return none }
  airing = try Airing.all.first_where(each => window.deal.aired.day_of(each) is none)
  due = Date.from_day_number(window.dates.of_airing(airing).latest)
  if due < today { Overdue { deal: id, airing, due } } else { none }
}

data Report is Json {
  period: DatePeriod,
  safe: List<DatePeriod>,
  obstacles: List<ObstacleView>,
  overdue: List<Overdue>,
}

fn report(_: SignedIn<Text>, request: Request, drama: Str, asked: http.Later<Asked>) -> Report {
  check_names(request, known_names)
  today = time.date(Clock.now())
  question = asked.read().question(today)
  database.read(request, state => state.read_schedule(drama, schedule => {
    found = availability(schedule.windows, question)
    Report {
      period: period_view(question.span),
      safe: found.safe.map(period_view),
      obstacles: found.obstacles.map(each => obstacle_view(each, schedule.windows)),
      overdue: schedule.windows.filter_map((id, window) => overdue(id, window, today)),
    }
  }))
}
