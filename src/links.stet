// Finds the links and forms in templates.
import ./address
import ./pattern { Address }
import ./requests { Request, Requests, Target }
import ./source { Warning }
import ./stencil
import ./tags { Attribute, Tag }
import ./template { Template, is_markup }

pub fn find(templates: [Template]) -> Requests {
  var found = Requests {}
  for page in templates {
    for (attribute, method) in tags.find(page)
        .flat_map(tag => links_of(page, tag))
        .sorted_by(link => link.0.start) {
      add(edit found, page, attribute, method)
    }
  }

  found
}

// Each attribute that holds an address, and the method that it needs.
fn links_of(page: Template, tag: Tag) -> List<(Attribute, Text?)> {
  var links = List<(Attribute, Text?)>()
  if tag.may_be("a") or tag.may_be("area") {
    for href in named(tag, "href") { links.push((href, "GET")) }
  }

  if tag.may_be("form") {
    (actions, methods) = (named(tag, "action"), named(tag, "method"))
    common = methods.filter(method => not actions.any(action => action.branch == method.branch))
    for action in actions {
      own = methods.filter(method => method.branch == action.branch)
      links.push((action, agreed_method(page, if own.is_empty() { common } else { own })))
    }
  }

  links
}

// A browser ignores a repeat, but one in another branch may be the first.
fn named(tag: Tag, name: Str) -> List<Attribute> {
  var found = tag.attributes.filter(one => one.name == name)
  found.dedup_by(one => one.branch)
  found
}

fn agreed_method(page: Template, attributes: [Attribute]) -> Text? {
  first = method_in(page, attributes.first() else return "GET")
  if attributes.all(other => method_in(page, other) == first) { first } else { none }
}

fn method_in(page: Template, attribute: Attribute) -> Text? {
  value = page.decoded(attribute.value_start, attribute.value_end)
  if value.any(is_markup) { return none }
  if value.equals_no_case_ascii("post") { "POST" } else { "GET" }
}

// A browser drops these from both ends of an address.
const padding = ascii_set_where(c => c <= ' ')

fn add(edit found: Requests, page: Template, attribute: Attribute, method: Text?) {
  place = page.place(attribute.start)
  link = page.text[attribute.value_start..attribute.value_end].trim_chars(padding)
  value = page.decoded(attribute.value_start, attribute.value_end)
  path = address.path_of(value.trim_chars(padding))
  if path.first() is some(byte) and is_markup(byte) {
    found.computed += 1
    return
  }

  match address.read_link(path) {
    :on_site(words) => if target_of(path, words) is some(target) {
      found.checked.push(Request { place, link, target, method })
    } else {
      found.computed += 1
    }
    :relative => found.warnings.push(Warning {
      place,
      message: "the link to {link} is relative, so it isn't checked",
    })
    :same_page | :external => {}
  }
}

// Returns none if the path is computed.
fn target_of(path: [u8], words: Address) -> Target? {
  if path.has(template.statement) { return none }
  if not path.has(template.hole) { return :exact(words) }
  :with_holes(
    try stencil.of(path.split(template.hole).map(piece => piece.percent_decode_lenient()))
  )
}
