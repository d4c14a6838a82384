import ./samples { body_of, broadcast, holding_back, on }

test "terms are refused if the finale could fall after the period, or a range is backward" {
  sent = body_of(broadcast("ES", on(0)))
  expect json.try_decode<NamedTerms>(sent.replace(`"days":100`, `"days":61`)) is not none
  expect json.try_decode<NamedTerms>(sent.replace(`"days":100`, `"days":60`)) is none
  expect json.try_decode<NamedTerms>(sent.replace(`"min_days":20`, `"min_days":51`)) is none
}

test "a holdback that would always end before it begins is refused" {
  sent = body_of(holding_back(broadcast("ES", on(0)), "ES", -60))
  expect json.try_decode<NamedTerms>(sent) is not none
  expect json.try_decode<NamedTerms>(sent.replace("-60", "-61")) is none
}

test "terms are shown as they were sent" {
  sent = `{"buyer":"Nova","rights":{"territories":["ES"],"languages":["es"],"media":["broadcast"]},`
    + `"start":{"after":{"deal":"a","airing":"finale","days":7}},"days":100,`
    + `"premiere":{"min_days":1,"max_days":10},"finale":{"min_days":20,"max_days":50},`
    + `"holdbacks":[{"rights":{"territories":["PT"],"languages":["all"],"media":["streaming"]},`
    + `"from":{"event":"start","days":-30},"until":{"event":"finale","days":90}}]}`

  expect body_of(json.decode<NamedTerms>(sent).to_terms()) == sent
}
