// Finds the links and forms in templates.
import ./address
import ./referrals { Referral, Referrals, Target }
import ./source { Warning }
import ./stencil
import ./tags { Attribute, Tag }
import ./template { Template, is_markup }

pub fn find(templates: [Template]) -> Referrals {
  var found = Referrals {}
  for template in templates {
    for (attribute, method) in tags.find(template)
        .flat_map(tag => links_of(template, tag))
        .sorted_by(link => link.0.start) {
      add(edit found, template, attribute, method)
    }
  }

  found
}

// Each attribute that holds an address, and the method that it needs.
fn links_of(template: Template, tag: Tag) -> List<(Attribute, Text?)> {
  var links = List<(Attribute, Text?)>()
  if tag.may_be("a") or tag.may_be("area") {
    for href in named(tag, "href") { links.push((href, "GET")) }
  }

  if tag.may_be("form") {
    (actions, methods) = (named(tag, "action"), named(tag, "method"))
    common = methods.filter(method => not actions.any(action => action.branch == method.branch))
    for action in actions {
      own = methods.filter(method => method.branch == action.branch)
      links.push((action, agreed_method(template, if own.is_empty() { common } else { own })))
    }
  }

  links
}

// A browser ignores a repeat, but one in another branch may be the first.
fn named(tag: Tag, name: Str) -> List<Attribute> {
  var found = tag.attributes.filter(one => one.name == name)
  found.dedup_by(one => one.branch)
  found
}

fn agreed_method(template: Template, attributes: [Attribute]) -> Text? {
  first = method_in(template, attributes.first() else return "GET")
  if attributes.all(other => method_in(template, other) == first) { first } else { none }
}

fn method_in(template: Template, attribute: Attribute) -> Text? {
  value = template.decoded(attribute.value_start, attribute.value_end)
  if value.any(is_markup) { return none }
  if value.equals_no_case_ascii("post") { "POST" } else { "GET" }
}

// A browser drops these from both ends of an address.
const padding = ascii_set_where(c => c <= ' ')

fn add(edit found: Referrals, template: Template, attribute: Attribute, method: Text?) {
  place = template.place(attribute.start)
  link = template.text[attribute.value_start..attribute.value_end].trim_chars(padding)
  value = template.decoded(attribute.value_start, attribute.value_end)
  match read_value(value.trim_chars(padding)) {
    :checked(target) => found.checked.push(Referral { place, link, target, method })
    :computed => found.computed += 1
    :relative => found.warnings.push(Warning {
      place,
      message: "the link to {link} is relative, so it isn't checked",
    })
    :ignored => {}
  }
}

type Reading = checked(Target) | computed | relative | ignored

pub proof fn breaks_change_no_reading(before: [u8], gap: u8, after: [u8]) {
  require gap is '\t' | '\n' | '\r', before.size + after.size < Size.max_items()
  claim if read_value(before + [gap] + after) returns broken
      and read_value(before + after) returns whole {
    broken == whole
  }
}

fn read_value(value: [u8]) -> Reading {
  // With no markup, it's read just as a redirect is.
  claim if not value.any(is_markup) {
    match address.read_link(value) {
      :on_site(words) => result == :checked(:exact(words))
      :relative => result == :relative
      :same_page | :external => result == :ignored
    }
  }

  path = address.path_in_link(value)
  if path.first() is some(byte) and is_markup(byte) { return :computed }
  match address.read_link(value) {
    :on_site(_) if path.has(template.statement) => :computed
    :on_site(_) if path.has(template.hole) => {
      pieces = path.split(template.hole).map(piece => piece.percent_decode_lenient())
      :checked(:with_holes(stencil.of(pieces) else return :computed))
    }
    :on_site(words) => :checked(:exact(words))
    :relative => :relative
    :same_page | :external => :ignored
  }
}
