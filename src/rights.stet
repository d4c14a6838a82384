// What a deal or a holdback covers: some territories, in some languages, on some media.
import bitset { BitSet }
import json { Json }
import server/store

pub type Medium = broadcast | pay_tv | streaming | home_video | in_flight

// Only real codes are accepted. If "UK" or "gb" were, Britain could be sold once under each name.
pub type Territory = Text
  where it == everywhere or is_listed(territory_codes, 'A', it),
    "must be an ISO 3166-1 code in capitals, such as GB, or all"

pub type Language = Text
  where it == everywhere or is_listed(language_codes, 'a', it),
    "must be an ISO 639-1 code in lower case, such as tr, or all"

const everywhere = "all"

// Rights as people write them.
pub data NamedRights {
  territories: List<Territory>,
  languages: List<Language>,
  media: List<Medium>,
}
  // Rights with an empty list would conflict with nothing.
  where not territories.is_empty() and not languages.is_empty() and not media.is_empty(),
    "must have a territory, a language and a medium"

pub NamedRights is Json

// Every combination of these. Codes are kept as bits, since one change may compare the rights of
// every pair of deals.
pub type Rights { territories: BitSet, languages: BitSet, media: List<Medium> }

pub fn Rights.of(named: NamedRights) -> Rights {
  claim result.are_named(named)

  NamedRights { territories, languages, media } = named
  Rights {
    territories: numbers_of(territories, 'A'),
    languages: numbers_of(languages, 'a'),
    media: Medium.all.filter(medium => media.has(medium)),
  }
}

pub fn Rights.named(self) -> NamedRights {
  NamedRights {
    territories: codes_of(@territories, 'A').map(code => Territory(code)),
    languages: codes_of(@languages, 'a').map(code => Language(code)),
    media: @media,
  }
}

// Rights are saved as their bits, which keeps a drama's row small, and sent by name.
pub Rights is store.Row

// One way to show a drama. Its territory and language are numbers from `number_of`.
pub data Outlet { territory: Int, language: Int, medium: Medium }

pub spec fn Rights.covers(self, outlet: Outlet) -> Bool {
  @territories.has(outlet.territory)
    and @languages.has(outlet.language)
    and @media.has(outlet.medium)
}

pub fn Rights.overlaps(self, other: Rights) -> Bool {
  claim result == any outlet: Outlet { @covers(outlet) and other.covers(outlet) }

  prove every territory: Int, language: Int, medium: Medium {
    @covers(Outlet { territory, language, medium })
      == (@territories.has(territory) and @languages.has(language) and @media.has(medium))
  }

  @territories.has_any(other.territories)
    and @languages.has_any(other.languages)
    and @media.any(medium => other.media.has(medium))
}

// Whether these rights include all that `a` and `b` have in common, given that they overlap.
pub fn Rights.has_shared(self, a: Rights, b: Rights) -> Bool {
  claim every outlet: Outlet {
    if result and a.covers(outlet) and b.covers(outlet) { @covers(outlet) }
  }

  claim if identical(self, a) or identical(self, b) { result }

  has_shared_codes(@territories, a.territories, b.territories)
    and has_shared_codes(@languages, a.languages, b.languages)
    and a.media.all(medium => @media.has(medium) or not b.media.has(medium))
}

fn has_shared_codes(codes: BitSet, a: BitSet, b: BitSet) -> Bool {
  if codes.has_all(a) or codes.has_all(b) { return true }  // This usually saves the copy.
  var both = copy a
  both.retain_all(b)
  codes.has_all(both)
}

const letter_count = 26
const code_count = letter_count * letter_count

// Numbers the two-letter codes in order. `a` is the alphabet's first letter, in the codes' case.
fn number_of(code: Str, a: u8) -> Size? {
  claim if result is some(number) { number < code_count }

  [first, second] = code.bytes else return none
  (high, low) = (Int(first) - Int(a), Int(second) - Int(a))
  if 0 <= high < letter_count and 0 <= low < letter_count {
    high * letter_count + low
  } else {
    none
  }
}

fn is_listed(listed: [Bool], a: u8, code: Str) -> Bool {
  number_of(code, a) is some(number) and listed.get(number) == true
}

fn numbers_of(codes: [Text], a: u8) -> BitSet {
  claim stands_for(result, codes, a)

  var numbers = BitSet.new()
  if codes.has(everywhere) {
    _ = numbers.add_range(0, code_count)  // This includes any code that's assigned in future.
  } else {
    for code in codes {
      numbers.add(number_of(code, a) else panic("a listed code has two letters"))
    }
  }

  numbers
}

fn codes_of(numbers: BitSet, a: u8) -> List<Text> {
  if numbers.count() == code_count { return [everywhere] }
  numbers.list().map(number => {
    "{Char(a + u8(number / letter_count))}{Char(a + u8(number % letter_count))}"
  })
}

// Whether these are just the rights that were named.
pub spec fn Rights.are_named(self, named: NamedRights) -> Bool {
  stands_for(@territories, named.territories, 'A')
    and stands_for(@languages, named.languages, 'a')
    and every medium: Medium { @media.has(medium) == named.media.has(medium) }
}

spec fn stands_for(numbers: BitSet, codes: [Text], a: u8) -> Bool {
  every n: Int {
    numbers.has(n)
      == if codes.has(everywhere) {
        0 <= n < code_count
      } else {
        any code in codes { number_of(code, a) is some(number) and number == n }
      }
  }
}

spec fn share_a_code(a: [Text], b: [Text]) -> Bool {
  a.has("all") or b.has("all") or any code in a { b.has(code) }
}

// Rights overlap exactly when the names that people wrote for them do.
pub proof fn rights_overlap_by_name(a: NamedRights, own: Rights, b: NamedRights, theirs: Rights) {
  require own.are_named(a), theirs.are_named(b)
  claim own.overlaps(theirs)
    == (share_a_code(a.territories, b.territories)
      and share_a_code(a.languages, b.languages)
      and any medium in a.media { b.media.has(medium) })

  numbers_meet(a.territories, own.territories, b.territories, theirs.territories, 'A')
  numbers_meet(a.languages, own.languages, b.languages, theirs.languages, 'a')
}

proof fn numbers_meet(xs: List<Text>, own: BitSet, ys: List<Text>, theirs: BitSet, a: u8) {
  require not xs.is_empty(), not ys.is_empty(), stands_for(own, xs, a), stands_for(theirs, ys, a)
  require every code in xs { code == everywhere or number_of(code, a) is not none }
  require every code in ys { code == everywhere or number_of(code, a) is not none }
  claim own.has_any(theirs) == share_a_code(xs, ys)

  prove every x in xs { own.has(number_of(x, a) else 0) }
  prove own.has(number_of(xs[0], a) else 0) and theirs.has(number_of(ys[0], a) else 0)
  prove every x in xs {
    every y in ys {
      if number_of(x, a) is some(number) and number_of(y, a) == number { x == y }
    }
  }
}

fn listing(codes: Str, a: u8) -> List<Bool> {
  var listed = List.filled(code_count, false)
  for code in codes.words() {
    listed[number_of(code, a) else panic("a code has two letters")] = true
  }

  listed
}

// Saved deals are shown through these lists, so never remove a code. XK, for Kosovo, isn't in the
// standard, but is the code in common use.
const territory_codes: List<Bool> = listing(
  """
    AD AE AF AG AI AL AM AO AQ AR AS AT AU AW AX AZ BA BB BD BE BF BG BH BI BJ BL BM BN BO BQ BR
    BS BT BV BW BY BZ CA CC CD CF CG CH CI CK CL CM CN CO CR CU CV CW CX CY CZ DE DJ DK DM DO DZ
    EC EE EG EH ER ES ET FI FJ FK FM FO FR GA GB GD GE GF GG GH GI GL GM GN GP GQ GR GS GT GU GW
    GY HK HM HN HR HT HU ID IE IL IM IN IO IQ IR IS IT JE JM JO JP KE KG KH KI KM KN KP KR KW KY
    KZ LA LB LC LI LK LR LS LT LU LV LY MA MC MD ME MF MG MH MK ML MM MN MO MP MQ MR MS MT MU MV
    MW MX MY MZ NA NC NE NF NG NI NL NO NP NR NU NZ OM PA PE PF PG PH PK PL PM PN PR PS PT PW PY
    QA RE RO RS RU RW SA SB SC SD SE SG SH SI SJ SK SL SM SN SO SR SS ST SV SX SY SZ TC TD TF TG
    TH TJ TK TL TM TN TO TR TT TV TW TZ UA UG UM US UY UZ VA VC VE VG VI VN VU WF WS XK YE YT ZA
    ZM ZW
    """,
  'A',
)

const language_codes: List<Bool> = listing(
  """
    aa ab ae af ak am an ar as av ay az ba be bg bh bi bm bn bo br bs ca ce ch co cr cs cu cv cy
    da de dv dz ee el en eo es et eu fa ff fi fj fo fr fy ga gd gl gn gu gv ha he hi ho hr ht hu
    hy hz ia id ie ig ii ik io is it iu ja jv ka kg ki kj kk kl km kn ko kr ks ku kv kw ky la lb
    lg li ln lo lt lu lv mg mh mi mk ml mn mr ms mt my na nb nd ne ng nl nn no nr nv ny oc oj om
    or os pa pi pl ps pt qu rm rn ro ru rw sa sc sd se sg si sk sl sm sn so sq sr ss st su sv sw
    ta te tg th ti tk tl tn to tr ts tt tw ty ug uk ur uz ve vi vo wa wo xh yi yo za zh zu
    """,
  'a',
)
