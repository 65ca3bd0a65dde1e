import ./conventions { Conventions }
import ./notation { Form, Kind, Notation }
import ./order { Event }
import ./page { Page, Place }
import ./referrals { Referrals }
import ./source { Source }

// It has a word for each kind of blank but text, which needs none.
pub fn usual_notation(form: Form = :angle_kind_name) -> Notation {
  kinds: Map<Text, Kind> = Map.of_pairs([
    ("int", Kind.number),
    ("path", Kind.catch_all),
    ("rest", Kind.catch_all_or_empty),
  ])
  Notation { form, kinds }
}

// A page that's registered straight on the app at `tick`, or else at an unknown time.
pub fn page_at(tick: Int?, path: Str, methods: List<Text> = ["GET"]) -> Page {
  Page {
    path,
    pattern: usual_notation().parse(path),
    methods,
    handler: none,
    place: Place { file: "app.py", line: 1 },
    chain: [Event { scope: 0, position: 0, block_end: 0, earliest: tick else 0, latest: tick }],
    is_certain: tick is not none,
  }
}

pub fn source_of(files: [(Str, Str)]) -> Source {
  var portal = Source {}
  for (name, contents) in files { portal.add(name, contents) }
  portal
}

const example_file: [u8] = embed "../example/conventions.json"

// Most tests have no templates, and no other server.
pub fn example_conventions() -> Conventions {
  Conventions { ..conventions.parse(example_file), templates: [], served_elsewhere: [] }
}

// Each checked referral as its line, its address and its method. The computed ones follow, and then
// each warning's line.
pub fn described(found: Referrals) -> List<Text> {
  found.checked.map(one => "{one.place.line} {one.link} {one.method else "any"}")
    + List<Text>.filled(found.computed, "computed")
    + found.warnings.map(warning => "{warning.place.line} warning")
}
