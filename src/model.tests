// Compares a Schedule with a slow model, which lists every way that the airings could turn out, and
// the days that each deal would really have in each. It calls none of the code's functions for
// dates, rights or conflicts, and the code gets its terms as JSON, as it would from a client.
import json { Json }
import random
import ./availability { availability, Question }
import ./conflicts { Conflict, listed_conflict }
import ./dates { Day, Period }
import ./deal { Entry }
import ./named_terms { NamedTerms }
import ./rights { Medium, NamedRights, Rights }
import ./samples { after, on }
import ./schedule { Schedule }
import ./status { shown_status, ShownStatus }
import ./terms { Airing, Event, Leeway, Point, Start, Terms }

const ids: List<Text> = ["a", "b", "c", "d", "e"]
const buyers: List<Text> = ["Nova", "Nova", "Nova", "nova", "Nova "]

// Terms that nothing has checked yet.
data Scope is Json { territories: List<Text>, languages: List<Text>, media: List<Medium> }
data Clause { rights: Scope, from: Point, until: Point }

data Draft is Json {
  buyer: Text,
  rights: Scope,
  start: Start,
  days: Int,
  premiere: Leeway,
  finale: Leeway,
  holdbacks: List<Clause>,
}

data Contract { terms: Draft, status: ShownStatus, revision: Int, premiere: Int?, finale: Int? }
type Model = Map<Text, Contract>

// The days of the start, the premiere, the finale and the end, in the order of `Event`.
type Story = (Int, Int, Int, Int)

fn day_in(story: Story, event: Event) -> Int { [story.0, story.1, story.2, story.3][Int(event)] }

fn choices(recorded: Int?, since: Int, leeway: Leeway) -> List<Int> {
  if recorded is some(day) { return [day] }
  List.filled_by(leeway.max_days - leeway.min_days + 1, i => since + leeway.min_days + i)
}

fn stories_from(start: Int, terms: Draft, premiere: Int?, finale: Int?) -> List<Story> {
  var found = List<Story>()
  for first in choices(premiere, start, terms.premiere) {
    for last in choices(finale, first, terms.finale) {
      found.push((start, first, last, start + terms.days - 1))
    }
  }

  found
}

fn stories(model: Model, id: Str) -> List<Story> {
  Contract { terms, premiere, finale, .. } = model[id]
  starts: List<Int> = match terms.start {
    :on(date) => [date.day_number()]
    :after(trigger) => stories(model, trigger.deal).map(story => {
      trigger.days + if trigger.airing is :premiere { story.1 } else { story.2 }
    })
  }

  Set.of(starts).keys().flat_map(start => stories_from(start, terms, premiere, finale))
}

fn range_of(model: Model, id: Str, event: Event) -> (Int, Int) {
  days = stories(model, id).map(story => day_in(story, event)).sorted()
  (days[0], days[days.size - 1])
}

// The days that the clause covers in at least one of the stories.
fn days_of(clause: Clause, possible: [Story]) -> Set<Int> {
  var days = Set<Int>()
  for story in possible {
    first = day_in(story, clause.from.event) + clause.from.days
    last = day_in(story, clause.until.event) + clause.until.days
    for day in first..=last { days.add(day) }
  }

  days
}

// Numbers each combination of a territory, a language and a medium. No terms name MX or en, so only
// "all" covers those.
fn outlets_of(scope: Scope) -> List<Int> {
  var found = List<Int>()
  for t, territory in ["ES", "CL", "MX"] {
    for l, language in ["es", "ca", "en"] {
      if scope.territories.any(each => each == territory or each == "all")
          and scope.languages.any(each => each == language or each == "all") {
        for medium in scope.media { found.push(100 * t + 10 * l + Int(medium)) }
      }
    }
  }

  found
}

fn is_valid(terms: Draft) -> Bool {
  possible = stories_from(0, terms, none, none)
  not outlets_of(terms.rights).is_empty()
    and possible.all(story => day_in(story, :finale) <= day_in(story, :end))
    and terms.holdbacks.all(clause => {
      not outlets_of(clause.rights).is_empty() and not days_of(clause, possible).is_empty()
    })
}

// Pairs of an outlet and a day.
type Cells = Set<(Int, Int)>

// What each deal could turn out to cover: first its exclusive period, and then each holdback.
type Reach = Map<Text, List<Cells>>

fn reach_of(model: Model) -> Reach {
  Map.of(model.keys(), id => {
    (terms, possible) = (model[id].terms, stories(model, id))
    own = Clause {
      rights: terms.rights,
      from: Point { event: :start },
      until: Point { event: :end },
    }

    parts = (List.filled(1, own) + terms.holdbacks).map(clause => {
      days = days_of(clause, possible)
      Set.of(outlets_of(clause.rights).flat_map(outlet => days.map(day => (outlet, day))))
    })

    (id, parts)
  })
}

fn is_sold(model: Model, id: Str) -> Bool { model[id].status is not :reserved }

// Whether a deal with these terms waits out a holdback of the deal `id`.
fn waits_out(terms: Draft, id: Str, clause: Clause) -> Bool {
  :after(trigger) = terms.start else return false
  trigger.deal == id
    and clause.until.event.name == trigger.airing.name
    and trigger.days > clause.until.days
}

// Where the holdbacks of `id` meet the period of `other`, if that's another buyer's. It's either
// the ones that are waited out, or the rest.
fn held(model: Model, reach: Reach, id: Str, other: Str, is_waited: Bool) -> List<Cells> {
  var found = List<Cells>()
  if model[id].terms.buyer == model[other].terms.buyer { return found }
  for at, clause in model[id].terms.holdbacks {
    if waits_out(model[other].terms, id, clause) == is_waited {
      found.push(reach[id][at + 1].intersection(reach[other][0]))
    }
  }

  found
}

fn is_held(model: Model, reach: Reach, id: Str, other: Str, is_waited: Bool) -> Bool {
  held(model, reach, id, other, is_waited).any(cells => not cells.is_empty())
}

// Where `id`'s period meets the period of `other`, and where each holdback does that isn't waited
// out.
fn overlaps(model: Model, reach: Reach, id: Str, other: Str) -> List<Cells> {
  List.filled(1, reach[id][0].intersection(reach[other][0])) + held(model, reach, id, other, false)
}

fn reason_listed(model: Model, reach: Reach, id: Str, other: Str) -> Conflict? {
  if reach[id][0].has_any(reach[other][0]) { return :exclusive }
  if is_held(model, reach, other, id, false) { return :their_holdback }
  if is_held(model, reach, id, other, false) { return :own_holdback }
  is_waited = is_held(model, reach, other, id, true) or is_held(model, reach, id, other, true)
  if is_waited { :waited_out } else { none }
}

fn status_if_approved(model: Model, reach: Reach, id: Str) -> ShownStatus {
  if model.any((other, _) => is_held(model, reach, other, id, true)) {
    :secured
  } else {
    :confirmed
  }
}

// The sold deals that this one conflicts with.
fn rivals(model: Model, id: Str) -> List<Text> {
  reach = reach_of(model)
  model.keys().filter(other => {
    both_ways = overlaps(model, reach, id, other) + overlaps(model, reach, other, id)
    other != id and is_sold(model, other) and both_ways.any(cells => not cells.is_empty())
  })
}

// Whether the deal is sold, and has an overlap with a rival that isn't inside one that they had.
fn has_new_overlap(before: Model, now: Model, id: Str) -> Bool {
  if not is_sold(now, id) { return false }
  (was, reach) = (reach_of(before), reach_of(now))
  rivals(now, id).any(other => [(id, other[..]), (other[..], id)].any(((a, b)) => {
    had = overlaps(before, was, a, b)
    not overlaps(now, reach, a, b).all(cells => had.any(each => each.has_all(cells)))
  }))
}

fn has_widened(before: Model, now: Model, id: Str) -> Bool {
  Event.all.any(event => {
    (was, is_now) = (range_of(before, id, event), range_of(now, id, event))
    is_now.0 < was.0 or is_now.1 > was.1
  })
}

// Whether the deal's chain leads back to a fixed date, with no reservation before a sale.
fn is_anchored(model: Model, id: Str, steps_left: Int = 5) -> Bool {
  :after(trigger) = model[id].terms.start else return true
  steps_left > 0
    and model.has(trigger.deal)
    and (is_sold(model, trigger.deal) or not is_sold(model, id))
    and is_anchored(model, trigger.deal, steps_left - 1)
}

type Step =
  | reserve(Draft)
  | amend(revision: Int, terms: Draft)
  | cancel
  | confirm
  | secure
  | record(Airing, Day)
  | force(Airing, Day?)
  | clear(before: Day)

const today = 30

// Whether the deal is stale, and so is every deal that comes after it in a chain.
fn is_cleared(model: Model, id: Str, before: Day) -> Bool {
  not is_sold(model, id)
    and stories(model, id).all(story => day_in(story, :start) < before)
    and model.all((other, contract) => match contract.terms.start {
      :after(trigger) if trigger.deal == id => is_cleared(model, other, before)
      else => true
    })
}

fn with_airing(contract: Contract, airing: Airing, day: Int?) -> Contract? {
  changed = match airing {
    :premiere => Contract { ..contract, premiere: day }
    :finale => Contract { ..contract, finale: day }
  }

  if changed.finale is some(last) and (try changed.premiere) > last { return none }
  if contract.status is :reserved { none } else { changed }
}

// Returns none if the step should be refused.
fn stepped(before: Model, id: Str, step: Step, says_sold: Bool) -> Model? {
  var model = copy before
  if step is :reserve(terms) and is_valid(terms) {
    model[id] = Contract { terms, status: :reserved, revision: 1, premiere: none, finale: none }
    return if is_anchored(model, id) { model } else { none }
  }

  if step is :clear(day) and day <= today {
    return before.filter((key, _) => not is_cleared(before, key, day))
  }

  contract = try before.get(id)
  if step is :amend(_, _) | :cancel and is_sold(before, id) and not says_sold { return none }
  match step {
    :reserve(_) | :clear(_) => return none
    :amend(revision, terms) => {
      if revision != contract.revision or not is_valid(terms) { return none }
      model[id] = Contract { ..contract, terms, revision: revision + 1 }
    }
    :cancel => if contract.premiere is none { _ = model.swap_remove(id) } else { return none }
    :confirm => if rivals(model, id).is_empty()
        and status_if_approved(model, reach_of(model), id) is :confirmed {
      model[id].status = :confirmed
    } else {
      return none
    }
    :secure => if rivals(model, id).is_empty() {
      model[id].status = status_if_approved(model, reach_of(model), id)
    } else {
      return none
    }
    :record(airing, day) => {
      event: Event = if airing is :premiere { :premiere } else { :finale }
      if not stories(model, id).any(story => day_in(story, event) == day) { return none }
      model[id] = try with_airing(contract, airing, day)
    }
    :force(airing, day) => {
      model[id] = try with_airing(contract, airing, day.map(each => Int(each)))
      for key in before.keys() {
        if has_widened(before, model, key) and has_new_overlap(before, model, key) {
          model[key].status = :disputed
        }
      }
    }
  }

  if not model.keys().all(key => is_anchored(model, key)) { return none }
  if step is :amend(_, _) and model.keys().any(key => has_new_overlap(before, model, key)) {
    return none
  }

  reach = reach_of(model)
  for key in model.keys() {
    if model[key].status is :confirmed | :secured {
      model[key].status = status_if_approved(model, reach, key)
    }
  }

  model
}

fn as_sent(draft: Draft) -> Terms { json.decode<NamedTerms>(json.encode(draft)).to_terms() }

fn apply(edit schedule: Schedule, id: Str, step: Step, says_sold: Bool) {
  match step {
    :reserve(draft) => schedule.reserve(id, as_sent(draft), "ayla")
    :amend(revision, draft) => schedule.amend(id, revision, as_sent(draft), says_sold)
    :cancel => schedule.cancel(id, says_sold)
    :confirm => schedule.confirm(id, schedule.window(id).deal.revision)
    :secure => schedule.secure(id, schedule.window(id).deal.revision)
    :record(airing, day) => schedule.record(id, airing, day)
    :force(airing, day) => schedule.force_airing(id, airing, day)
    :clear(before) => schedule.clear_stale(before, today)
  }
}

fn pick<T: Copy>(edit rng: random.Rng, choices: [T]) -> T { choices[rng.below(choices.size)] }

// It's usually the first choice, so that deals often meet, and once in a while it's empty.
fn draw_list<T: Copy + Owned>(edit rng: random.Rng, choices: [T]) -> List<T> {
  match rng.below(100) {
    0 => []
    1..=50 => [choices[0]]
    else => List.filled_by(1 + rng.below(2), _ => pick(edit rng, choices))
  }
}

fn draw_scope(edit rng: random.Rng) -> Scope {
  Scope {
    territories: draw_list<Text>(edit rng, ["ES", "CL", "all"]),
    languages: draw_list<Text>(edit rng, ["es", "ca", "all"]),
    media: draw_list<Medium>(edit rng, [:broadcast, :streaming, :in_flight]),
  }
}

fn draw_clause(edit rng: random.Rng) -> Clause {
  Clause {
    rights: draw_scope(edit rng),
    from: Point { event: pick(edit rng, Event.all), days: 2 - rng.below(7) },
    until: Point { event: pick(edit rng, Event.all), days: rng.below(7) - 2 },
  }
}

// About a quarter of these aren't valid.
fn draw_terms(edit rng: random.Rng) -> Draft {
  start = if rng.below(2) == 0 {
    on(rng.below(20))
  } else {
    after(pick(edit rng, ids), pick(edit rng, Airing.all), rng.below(8))
  }

  Draft {
    buyer: pick(edit rng, buyers),
    rights: draw_scope(edit rng),
    start,
    days: 4 + rng.below(3),
    premiere: Leeway { min_days: rng.below(2), max_days: 1 + rng.below(2) },
    finale: Leeway { min_days: rng.below(2), max_days: 1 + rng.below(2) },
    holdbacks: List.filled_by(pick(edit rng, [0, 0, 0, 1, 1, 2]), _ => draw_clause(edit rng)),
  }
}

// If a sold deal has a holdback, these often ask for its rights from about the day that it ends.
fn draw_terms_among(edit rng: random.Rng, model: Model) -> Draft {
  terms = draw_terms(edit rng)
  holders = model.keys().filter(id => is_sold(model, id) and model[id].terms.holdbacks.size > 0)
  if holders.is_empty() or rng.below(2) == 0 { return terms }
  holder = pick(edit rng, holders)
  clause = pick(edit rng, model[holder].terms.holdbacks)
  airing = Airing.from_name(clause.until.event.name) else pick(edit rng, Airing.all)
  delay = max(clause.until.days + pick(edit rng, [0, 1, 1, 1, 2]), 0)
  Draft { ..terms, buyer: "Vix", rights: clause.rights, start: after(holder, airing, delay) }
}

// Airings are drawn in and around their ranges.
fn draw_step(edit rng: random.Rng, model: Model, id: Str) -> Step {
  if not model.has(id) and rng.below(8) > 0 { return :reserve(draw_terms_among(edit rng, model)) }
  (airing, event) = pick(edit rng, [(Airing.premiere, Event.premiere), (:finale, :finale)])
  earliest = if model.has(id) { range_of(model, id, event).0 } else { 0 }
  revision = model.get(id)?.revision else 1
  match rng.below(15) {
    0 | 1 => :amend(revision, draw_terms_among(edit rng, model))
    2 => :cancel
    3 => :confirm
    4 | 5 => :secure
    6..=8 => :record(airing, earliest - 1 + rng.below(5))
    9 | 10 => :force(airing, earliest - 8 + rng.below(20))
    11 => :force(airing, none)
    12 if model.has(id) =>
      :amend(revision, Draft { ..model[id].terms, buyer: pick(edit rng, buyers) })
    13 => :clear(rng.below(today + 4))
    else => :amend(revision + pick(edit rng, [-2, -1, 1]), draw_terms(edit rng))
  }
}

fn expect_agreement(schedule: Schedule, model: Model) {
  expect schedule.windows.size == model.size
  reach = reach_of(model)
  for id, contract in model {
    window = schedule.window(id)
    expect shown_status(window, schedule.windows) == contract.status
    expect window.deal.revision == contract.revision
    for other_id, other in schedule.windows {
      if other_id == id { continue }
      expect listed_conflict(Entry(id, window), Entry(other_id, other))
        == reason_listed(model, reach, id, other_id)
    }

    for event in Event.all {
      range = window.dates.of_event(event)
      expect (Int(range.earliest), Int(range.latest)) == range_of(model, id, event)
    }
  }
}

fn expect_same_safe_days(schedule: Schedule, model: Model, asked: Scope) {
  (outlets, reach) = (outlets_of(asked), reach_of(model))
  if outlets.is_empty() { return }
  rights = Rights.of(json.decode<NamedRights>(json.encode(asked)))
  for ignore_reservations in [false, true] {
    span = Period { first: 0, last: 40 }
    safe = availability(schedule.windows, Question { rights, span, ignore_reservations }).safe
    taken = model.keys()
      .filter(id => is_sold(model, id) or not ignore_reservations)
      .flat_map(id => reach[id])

    for day in 0..=40 {
      is_safe = safe.any(period => period.first <= day <= period.last)
      expect is_safe == not taken.any(cells => outlets.any(outlet => cells.has((outlet, day))))
    }
  }
}

fn step_both(
  edit schedule: Schedule,
  edit model: Model,
  id: Str,
  step: Step,
  says_sold: Bool = true,
) {
  if stepped(model, id, step, says_sold) is some(next) {
    apply(edit schedule, id, step, says_sold)
    model = next
  } else {
    expect apply(edit schedule, id, step, says_sold) fails _
  }

  expect_agreement(schedule, model)
}

// Returns each status that a deal ever had.
fn compare(seed: u64) -> List<ShownStatus> {
  var rng = random.new(seed), schedule = Schedule.new(), model = Model(), seen = List<ShownStatus>()
  for _ in 0..120 {
    id = pick(edit rng, ids)
    step = draw_step(edit rng, model, id)
    if step is :amend(_, _) | :cancel {
      var trial = copy schedule, trial_model = copy model
      step_both(edit trial, edit trial_model, id, step, says_sold: false)
    }

    step_both(edit schedule, edit model, id, step)
    expect_same_safe_days(schedule, model, draw_scope(edit rng))
    for _, contract in model { seen.push_unique(contract.status) }
  }

  seen
}

test "a schedule agrees with the model" (seed: u64) { _ = compare(seed) }

test "the comparison gets as far as disputes and secured deals" {
  runs = List.filled_by(40, seed => compare(u64(seed)))
  expect runs.count(seen => seen.has(:disputed)) >= 4
  expect runs.count(seen => seen.has(:secured)) >= 4
}

test "each holdback in a small world is accepted only if some airings would give it a day" {
  spain = Scope { territories: ["ES"], languages: ["es"], media: [:broadcast] }
  clause = Clause {
    rights: spain,
    from: Point { event: each(Event.all), days: each(-8..=8) },
    until: Point { event: each(Event.all) },
  }

  terms = Draft {
    buyer: "Nova",
    rights: spain,
    start: on(0),
    days: 7,
    premiere: Leeway { min_days: 1, max_days: 2 },
    finale: Leeway { min_days: 1, max_days: 3 },
    holdbacks: [clause],
  }

  var schedule = Schedule.new()
  _ = apply(edit schedule, "a", :reserve(terms), says_sold: false) catch _ {}
  expect schedule.windows.has("a") == is_valid(terms)
}

// Two deals seldom meet in just these ways at random. "b" starts on each day around "a", which
// holds back both media, and a withdrawn finale may then put them in dispute.
test "each change of buyer in a small world is judged as the model judges it" {
  spain = Scope { territories: ["ES"], languages: ["es"], media: [:broadcast] }
  held = Scope { ..spain, media: [:broadcast, :streaming] }
  plain = Draft {
    buyer: "Nova",
    rights: spain,
    start: on(10),
    days: 4,
    premiere: Leeway { min_days: 0, max_days: 0 },
    finale: Leeway { min_days: 0, max_days: 3 },
    holdbacks: [],
  }

  clause = Clause {
    rights: held,
    from: Point { event: :start },
    until: Point { event: :end, days: each(0, 2) },
  }

  first = Draft { ..plain, start: after("c", :finale, 0), holdbacks: [clause] }
  second = Draft {
    ..plain,
    buyer: each("Nova", "Vix"),
    rights: Scope { ..spain, media: [each(Medium.broadcast, Medium.streaming)] },
    start: on(each(12..=20)),
  }

  (id, renamed) = each(("a", first), ("b", second))
  steps: List<(Text, Step)> = [
    ("c", :reserve(Draft { ..plain, rights: Scope { ..spain, territories: ["CL"] } })),
    ("c", :confirm),
    ("c", :record(:premiere, 10)),
    ("c", :record(:finale, 10)),
    ("a", :reserve(first)),
    ("a", :confirm),
    ("b", :reserve(second)),
    ("b", :confirm),
    ("c", :force(:finale, each(some(10), none))),
    (id, :amend(1, Draft { ..renamed, buyer: each("Nova", "Vix", "Mega") })),
    ("a", :confirm),
  ]

  var schedule = Schedule.new(), model = Model()
  for (key, step) in steps { step_both(edit schedule, edit model, key, step) }
}

// "b" follows "a", and wants the streaming that "a" holds back. A forced premiere may push it onto
// "c", or into a second holdback that it doesn't wait out. Then "a" or "b" is amended.
test "each way to begin or end the waiting in a small world is judged as the model judges it" {
  spain = Scope { territories: ["ES"], languages: ["es"], media: [:broadcast] }
  streams = Scope { ..spain, media: [:streaming] }
  plain = Draft {
    buyer: "Vix",
    rights: streams,
    start: on(19),
    days: 5,
    premiere: Leeway { min_days: 0, max_days: 1 },
    finale: Leeway { min_days: 0, max_days: 3 },
    holdbacks: [],
  }

  waited = Clause {
    rights: streams,
    from: Point { event: :start },
    until: Point { event: :finale },
  }

  early = Clause { ..waited, until: Point { event: :start } }
  first = Draft { ..plain, buyer: "Nova", rights: spain, start: on(9), holdbacks: [waited, early] }
  second = Draft { ..plain, start: after("a", :finale, each(0, 1, 4, 5)) }
  until = Point { event: each(Event.all), days: each(-1..=1) }
  (id, amended) = each(
    ("a", Draft { ..first, holdbacks: [Clause { ..waited, until }, early] }),
    ("a", Draft { ..first, buyer: "Vix" }),
    ("b", Draft { ..second, start: after("a", each(Airing.all), until.days + 1) }),
    ("b", Draft { ..second, start: on(13 + until.days) }),
  )

  steps: List<(Text, Step)> = [
    ("a", :reserve(first)),
    ("a", :confirm),
    ("b", :reserve(second)),
    ("b", :confirm),
    ("b", :secure),
    ("c", :reserve(plain)),
    ("c", :secure),
    ("a", :force(:premiere, each(none, some(7), some(12)))),
    (id, :amend(1, amended)),
    ("a", :force(:premiere, none)),
    ("a", :confirm),
    ("b", :confirm),
    ("b", :secure),
    ("a", :record(:premiere, 10)),
    ("a", :record(:finale, 11)),
  ]

  var schedule = Schedule.new(), model = Model()
  for (key, step) in steps { step_both(edit schedule, edit model, key, step) }
}

// Each reservation has a fixed start or follows an earlier one, which gives every shape of chain.
// "a" may be sold, or moved behind "d", so that the deals weren't made in the order of their chain.
test "each way to clear four deals in a small world is judged as the model judges it" {
  plain = Draft {
    buyer: "Nova",
    rights: Scope { territories: ["ES"], languages: ["es"], media: [:broadcast] },
    start: on(0),
    days: 2,
    premiere: Leeway { min_days: 0, max_days: 0 },
    finale: Leeway { min_days: 0, max_days: 1 },
    holdbacks: [],
  }

  var schedule = Schedule.new(), model = Model()
  for at, id in ids[..4] {
    earlier = each(0..=at)
    start = if earlier == at { on(at % 2) } else { after(ids[earlier], :finale, 0) }
    step_both(edit schedule, edit model, id, :reserve(Draft { ..plain, start }))
  }

  moved = Draft { ..plain, start: after("d", :finale, 0) }
  step_both(edit schedule, edit model, "a", each(Step.confirm, :amend(1, plain), :amend(1, moved)))
  step_both(edit schedule, edit model, "a", :clear(each(0..=5)))
}
