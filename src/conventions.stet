// The team's description of how it declares pages. README.md explains each field to its users.
import json { Json }
import ./address
import ./notation { Notation }
import ./page { Method }
import ./pattern { Pattern }

// Where a call takes one of its arguments.
pub data Argument { position: Size? = none, keyword: Text? = none }
  where position is not none or keyword is not none, "needs a position or a keyword"

const first_argument = Argument { position: 0 }

pub type Methods = List<Method> where not it.is_empty(), "needs at least one method"

pub data SectionRule { prefix: Argument? }

pub data MountRule {
  section: Argument = first_argument,
  prefix: Argument?,
  replaces_prefix: Bool = false,
}

pub data RouteRule {
  path: Argument = first_argument,
  methods: Argument?,
  default_methods: Methods = ["GET"],
  is_global: Bool = false,
  is_plain_call: Bool = false,
}

pub data RedirectRule {
  target: Argument = first_argument,
  status: Argument?,
  default_status: Int = 302,
}

pub type OwnAddress = Text where it.starts_with("/"), "must begin with /"

// Each rule is found by the last name of what's called, such as "route" for `app.route(…)`. If a
// function's own name isn't listed, an alias of it may be, unless it's a method of an app or a
// section.
pub data Conventions is Json {
  entry: Text,
  blanks: Notation,
  apps: List<Text> = [],
  sections: Map<Text, SectionRule> = Map(),
  mounts: Map<Text, MountRule> = Map(),
  routes: Map<Text, RouteRule>,
  redirects: Map<Text, RedirectRule> = Map(),
  mounts_are_live: Bool = false,
  loaders: List<Text> = [],
  exclude: List<Text> = [],
  templates: List<Text> = [],
  served_elsewhere: List<OwnAddress> = [],
}

pub fn parse(text: [u8]) -> Conventions { json.decode_strict<Conventions>(text) }

pub fn Conventions.constructors(self) -> List<Text> { @apps + @sections.keys() }
pub fn Conventions.route_and_mount_names(self) -> List<Text> { @routes.keys() + @mounts.keys() }

pub fn Conventions.is_constructor(self, name: Str) -> Bool {
  @apps.has(name) or @sections.has(name)
}

pub fn Conventions.is_template(self, file: Str) -> Bool {
  @templates.any(ending => file.ends_with(ending))
}

// What other servers answer.
pub fn Conventions.elsewhere(self) -> List<Pattern> {
  @served_elsewhere.map(path => pattern.at_or_below(address.read_prefix(path)))
}

// An entry is written as `module` or `module:factory`.
pub fn Conventions.entry_module(self) -> Str { @entry.cut(':').0 }
pub fn Conventions.factory(self) -> Str? { @entry.cut(':').1 }
