import json

fn rights(territories: List<Territory>, languages: List<Language>, media: List<Medium>) -> Rights {
  Rights.of(NamedRights { territories, languages, media })
}

test "rights overlap only if they share a territory, a language and a medium" {
  iberia = rights(["ES", "PT"], ["es", "pt"], [:broadcast, :pay_tv])
  (territory, language, medium) = (each("PT", "BR"), each("pt", "ca"), each(Medium.all))
  other = rights([Territory(territory), "ZW"], [Language(language), "zu"], [medium])
  is_shared = territory == "PT" and language == "pt" and medium is :broadcast | :pay_tv
  expect iberia.overlaps(other) == is_shared and other.overlaps(iberia) == is_shared
}

test "all covers the first code and the last" {
  world = rights(["all"], ["all"], [:streaming])
  expect world.overlaps(rights([each("AD", "ZW", "all")], [each("aa", "zu", "all")], [:streaming]))
  expect not world.overlaps(rights(["all"], ["all"], [:broadcast]))
}

test "every code has a number of its own, and reads back" {
  for (listed, a, count) in [(territory_codes, u8('A'), 250), (language_codes, u8('a'), 184)] {
    var numbers = BitSet.new()
    for number, is_code in listed {
      if is_code { numbers.add(number) }
    }

    expect numbers.count() == count and numbers_of(codes_of(numbers, a), a) == numbers
  }
}

test "rights are written in order, and without repeats" {
  sent =
    `{"territories":["TR","AZ","TR"],"languages":["tr","all"],"media":["streaming","broadcast"]}`
  expect json.encode(Rights.of(json.decode<NamedRights>(sent)).named())
    == `{"territories":["AZ","TR"],"languages":["all"],"media":["broadcast","streaming"]}`
}

test "an unknown code or an empty list is refused" {
  sent = `{"territories":["GB"],"languages":["en"],"media":["streaming"]}`
  expect json.try_decode<NamedRights>(sent) is not none
  (good, bad) = each(
    ("GB", "UK"),
    ("GB", "gb"),
    ("GB", "GBR"),
    ("GB", "Ğ"),
    ("GB", ""),
    (`"en"`, `"EN"`),
    (`"en"`, `"gr"`),
    ("streaming", "svod"),
    (`"GB"`, ""),
    (`"en"`, ""),
    (`"streaming"`, ""),
  )

  expect json.try_decode<NamedRights>(sent.replace(good, bad)) is none
}
