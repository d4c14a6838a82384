// Reads the server's replies into short texts that a scene can compare.
import json
import server/scenarios { Reply }

pub fn refusal(reply: Reply) -> Text { "{reply.status()} {reply.text_at("error")}" }

// The name that was refused. A reply has no `field` if that's empty, as in "?=true".
pub fn unknown_name(reply: Reply) -> Text {
  expect refusal(reply) == "400 unknown_name"
  json.parse(reply.body).at("field").opt_text() else ""
}

pub fn standing(reply: Reply) -> Text { "{reply.text_at("status")} {reply.int_at("revision")}" }

pub fn range_at(reply: Reply, event: Str) -> Text {
  "{reply.text_at("dates.{event}.earliest")} to {reply.text_at("dates.{event}.latest")}"
}

pub fn widest_period(reply: Reply) -> Text {
  "{reply.text_at("widest_period.from")} to {reply.text_at("widest_period.until")}"
}

// Each item in one of a reply's lists, as these fields with spaces between them.
pub fn rows_in(reply: Reply, list: Str, fields: [Str]) -> List<Text> {
  List.filled_by(reply.int_at("{list}.size"), i => {
    fields.map(field => reply.text_at("{list}.{i}.{field}")).join(" ")
  })
}

pub fn conflicts_in(reply: Reply) -> List<Text> {
  rows_in(reply, "conflicts", ["buyer", "status", "reason"])
}

pub fn changed_in(reply: Reply) -> List<Text> {
  rows_in(reply, "changed", ["terms.buyer", "status", "revision"])
}

pub fn overdue_in(reply: Reply) -> List<Text> { rows_in(reply, "overdue", ["airing", "due"]) }

// The JSON of each deal in one of a reply's lists, by its id.
pub fn deals_in(reply: Reply, list: Str) -> Map<Text, Text> {
  var deals = Map<Text, Text>()
  for deal in json.parse(reply.body).at(list).items() {
    id = deal.at("id").text()
    expect not deals.has(id)
    deals[id] = deal.json()
  }

  deals
}
