// Judges whether a call looks like a route, where its name and its owner don't settle that. Other
// things have a route's name too, like `settings.get("key")` and `@mock.patch("a.b")`.
import ./conventions { RouteRule }
import ./names { Names, Value, is_from_outside }
import ./source { Site }

// Why a call may or may not be a route.
pub type Doubt =
  | only_an_alias(RouteRule)  // Its alias is a global decorator's name, but its own isn't.
  | other_owner(rule: RouteRule, owner: Value?)  // It isn't seen to be on an app or a section.
  | unlisted_name  // It's on an app or a section, but the conventions don't list it.

pub fn looks_like_route(edit names: Names, site: Site, doubt: Doubt) -> Bool {
  match doubt {
    :only_an_alias(rule) => not calls_a_shorthand(names, site)
      or names.source.applied_at(site) is not none
      or (names.given_argument(site, rule.path) is some(:text(path)) and path.has('/'))
    :other_owner(rule, owner) => {
      takes_a_word = names.given_argument(site, rule.path) is some(:text(path))
        and path != ""
        and not path.has('/')
      if names.source.applied_at(site) is not none {
        not takes_a_word or may_be_router(edit names, owner else :nothing)
      } else {
        rule.is_plain_call and not takes_a_word
      }
    }
    :unlisted_name => names.source.call(site).decorates is not none
      and names.argument(site, 0, none) is some(:text(path))
      and path.starts_with("/")
  }
}

// A function's own variable may have a route's name by chance, as in `get = cache.lookup`.
fn calls_a_shorthand(names: Names, site: Site) -> Bool {
  names.source.call(site).callee is :variable(name)
    and names.source.scopes[names.bindings.home(name, site.scope)].kind != :top_level
}

// Whether a value could be an app or a section that wasn't followed this far.
pub fn may_be_router(edit names: Names, value: Value) -> Bool {
  match value {
    :unknown => true
    :member(owner, _) => may_be_router(edit names, owner)
    :object(site) => not is_from_outside(names.value(names.source.call(site).callee, site))
    else => false
  }
}
