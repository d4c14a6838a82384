// Compares a Schedule with a slow model, which lists every way that the airings could turn out and
// every day that each deal could touch. It calls none of the code's date or conflict functions.
import random
import ./availability { availability, Question }
import ./dates { Day, Period }
import ./deal { Status }
import ./rights { Territory }
import ./samples { after, on, spanish_in }
import ./schedule { Schedule }
import ./terms { Airing, Event, Holdback, Leeway, Point, Terms }

const ids: List<Text> = ["a", "b", "c", "d", "e"]
const territories: List<Territory> = ["ES", "CL"]

data Contract { terms: Terms, status: Status, revision: Int, premiere: Int?, finale: Int? }
type Model = Map<Text, Contract>

// The days of the start, the premiere, the finale and the end, in the order of `Event`.
type Story = (Int, Int, Int, Int)

fn day_in(story: Story, event: Event) -> Int { [story.0, story.1, story.2, story.3][Int(event)] }

fn choices(recorded: Int?, since: Int, leeway: Leeway) -> List<Int> {
  if recorded is some(day) { return [day] }
  List.filled_by(leeway.max_days - leeway.min_days + 1, i => since + leeway.min_days + i)
}

fn stories(model: Model, id: Str) -> List<Story> {
  Contract { terms, premiere, finale, .. } = model[id]
  starts: List<Int> = match terms.start {
    :on(date) => [date.day_number()]
    :after(trigger) => stories(model, trigger.deal).map(story => {
      trigger.days + if trigger.airing is :premiere { story.1 } else { story.2 }
    })
  }

  var found = List<Story>()
  for start in Set.of(starts) {
    for first in choices(premiere, start, terms.premiere) {
      for last in choices(finale, first, terms.finale) {
        found.push((start, first, last, start + terms.days - 1))
      }
    }
  }

  found
}

fn range_of(model: Model, id: Str, event: Event) -> (Int, Int) {
  days = stories(model, id).map(story => day_in(story, event)).sorted()
  (days[0], days[days.size - 1])
}

// The territories and days that a deal could show in, or with its holdbacks, could keep others
// from.
fn reach(model: Model, id: Str, with_holdbacks: Bool) -> Set<(Text, Int)> {
  terms = model[id].terms
  own = Holdback {
    rights: terms.rights,
    from: Point { event: :start },
    until: Point { event: :end },
  }

  var cells = Set<(Text, Int)>()
  for i, part in List.filled(1, own) + terms.holdbacks {
    if i > 0 and not with_holdbacks { break }
    territory = territories.first_where(each => part.rights == spanish_in(each, :broadcast))
      else panic("the tests draw one territory")

    first = range_of(model, id, part.from.event).0 + part.from.days
    last = range_of(model, id, part.until.event).1 + part.until.days
    for day in first..=last { cells.add((territory, day)) }
  }

  cells
}

fn is_sold(model: Model, id: Str) -> Bool { model[id].status is not :reserved }

// The sold deals that this one conflicts with.
fn rivals(model: Model, id: Str) -> Set<Text> {
  Set.of(
    model.keys().filter(
      other => other != id
        and is_sold(model, other)
        and (reach(model, id, true).has_any(reach(model, other, false))
          or reach(model, other, true).has_any(reach(model, id, false)))
    )
  )
}

fn has_new_rival(before: Model, now: Model, id: Str) -> Bool {
  is_sold(now, id) and not rivals(before, id).has_all(rivals(now, id))
}

fn has_widened(before: Model, now: Model, id: Str) -> Bool {
  Event.all.any(event => {
    (was, is_now) = (range_of(before, id, event), range_of(now, id, event))
    is_now.0 < was.0 or is_now.1 > was.1
  })
}

// Whether the deal's chain leads back to a fixed date, with no reservation before a sale.
fn is_anchored(model: Model, id: Str, steps_left: Int = 5) -> Bool {
  :after(trigger) = model[id].terms.start else return true
  steps_left > 0
    and model.has(trigger.deal)
    and (is_sold(model, trigger.deal) or not is_sold(model, id))
    and is_anchored(model, trigger.deal, steps_left - 1)
}

type Step = write(Terms) | cancel | confirm | record(Airing, Day) | force(Airing, Day?)

fn with_airing(contract: Contract, airing: Airing, day: Int?) -> Contract? {
  changed = match airing {
    :premiere => Contract { ..contract, premiere: day }
    :finale => Contract { ..contract, finale: day }
  }

  if changed.finale is some(last) and (try changed.premiere) > last { return none }
  if contract.status is :reserved { none } else { changed }
}

// Returns none if the step should be refused.
fn stepped(before: Model, id: Str, step: Step) -> Model? {
  var model = copy before
  if step is :write(terms) and not model.has(id) {
    model[id] = Contract { terms, status: :reserved, revision: 1, premiere: none, finale: none }
    return if is_anchored(model, id) { model } else { none }
  }

  contract = try before.get(id)
  match step {
    :write(terms) => model[id] = Contract { ..contract, terms, revision: contract.revision + 1 }
    :cancel => if contract.premiere is none { _ = model.swap_remove(id) } else { return none }
    :confirm => if rivals(model, id).is_empty() {
      model[id].status = :confirmed
    } else {
      return none
    }
    :record(airing, day) => {
      event: Event = if airing is :premiere { :premiere } else { :finale }
      if not stories(model, id).any(story => day_in(story, event) == day) { return none }
      model[id] = try with_airing(contract, airing, day)
    }
    :force(airing, day) => {
      model[id] = try with_airing(contract, airing, day.map(each => Int(each)))
      for key in before.keys() {
        if has_widened(before, model, key) and has_new_rival(before, model, key) {
          model[key].status = :disputed
        }
      }
    }
  }

  if not model.keys().all(key => is_anchored(model, key)) { return none }
  if step is :write(_) and model.keys().any(key => has_new_rival(before, model, key)) {
    return none
  }

  model
}

fn apply(edit schedule: Schedule, id: Str, step: Step) {
  match step {
    :write(terms) if schedule.windows.has(id) => schedule.amend(id, terms)
    :write(terms) => schedule.reserve(id, terms, "ayla")
    :cancel => schedule.cancel(id)
    :confirm => schedule.confirm(id, schedule.window(id).deal.revision)
    :record(airing, day) => schedule.record(id, airing, day)
    :force(airing, day) => schedule.force_airing(id, airing, day)
  }
}

fn pick<T: Copy>(edit rng: random.Rng, choices: [T]) -> T { choices[rng.below(choices.size)] }

fn draw_terms(edit rng: random.Rng) -> Terms {
  start = if rng.below(2) == 0 {
    on(rng.below(20))
  } else {
    after(pick(edit rng, ids), pick(edit rng, Airing.all), rng.below(8))
  }

  holdback = Holdback {
    rights: spanish_in(pick(edit rng, territories), :broadcast),
    from: Point { event: pick(edit rng, Event.all), days: -rng.below(4) - 2 },
    until: Point { event: pick(edit rng, Event.all), days: rng.below(4) + 2 },
  }

  Terms {
    buyer: "Nova",
    rights: spanish_in(pick(edit rng, territories), :broadcast),
    start,
    days: 5,
    premiere: Leeway { min_days: rng.below(2), max_days: 1 + rng.below(2) },
    finale: Leeway { min_days: rng.below(2), max_days: 1 + rng.below(2) },
    holdbacks: List.filled(rng.below(3) / 2, holdback),
  }
}

// Airings are drawn in and around their ranges.
fn draw_step(edit rng: random.Rng, model: Model, id: Str) -> Step {
  if not model.has(id) and rng.below(8) > 0 { return :write(draw_terms(edit rng)) }
  (airing, event) = pick(edit rng, [(Airing.premiere, Event.premiere), (:finale, :finale)])
  earliest = if model.has(id) { range_of(model, id, event).0 } else { 0 }
  match rng.below(12) {
    0 | 1 => :write(draw_terms(edit rng))
    2 => :cancel
    3..=5 => :confirm
    6..=8 => :record(airing, earliest - 1 + rng.below(5))
    9 | 10 => :force(airing, earliest - 8 + rng.below(20))
    else => :force(airing, none)
  }
}

fn expect_agreement(schedule: Schedule, model: Model) {
  expect schedule.windows.size == model.size
  for id, contract in model {
    window = schedule.window(id)
    expect window.deal.status == contract.status and window.deal.revision == contract.revision
    for event in Event.all {
      range = window.dates.of_event(event)
      expect (Int(range.earliest), Int(range.latest)) == range_of(model, id, event)
    }
  }

  for ignore_reservations in [false, true] {
    (rights, span) = (spanish_in("ES", :broadcast), Period { first: 0, last: 40 })
    safe = availability(schedule.windows, Question { rights, span, ignore_reservations }).safe
    taken = model.keys()
      .filter(id => is_sold(model, id) or not ignore_reservations)
      .map(id => reach(model, id, true))

    for day in 0..=40 {
      is_safe = safe.any(period => period.first <= day <= period.last)
      expect is_safe == not taken.any(cells => cells.has(("ES", day)))
    }
  }
}

// Returns whether a deal was ever disputed.
fn compare(seed: u64) -> Bool {
  var rng = random.new(seed), schedule = Schedule.new(), model = Model(), has_disputed = false
  for _ in 0..80 {
    id = pick(edit rng, ids)
    step = draw_step(edit rng, model, id)
    if stepped(model, id, step) is some(next) {
      apply(edit schedule, id, step)
      model = next
    } else {
      expect apply(edit schedule, id, step) fails _
    }

    expect_agreement(schedule, model)
    if model.any((_, contract) => contract.status is :disputed) { has_disputed = true }
  }

  has_disputed
}

test "a schedule agrees with the model" (seed: u64) { _ = compare(seed) }

test "the comparison gets as far as disputes" {
  expect List.filled_by(40, seed => compare(u64(seed))).count(it => it) >= 4
}
