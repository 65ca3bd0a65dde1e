// Finds the calls of the conventions' redirect functions, whether they're made directly or through
// `functools.partial`, and gathers their arguments.
import ./conventions { Argument, Conventions, RedirectRule }
import ./flow { Slot }
import ./names { Names, Value, is_from_outside }
import ./source { Site }
import ./syntax { Call, Expr }

// One redirect. Its site is the call or the partial that gives the target.
pub data Sent { site: Site, target: Value, keeps_method: Bool }

pub data Found {
  sent: List<Sent>,
  unreadable: List<Site>,  // These may give more arguments to a partial of a redirect function.
}

pub fn find(edit names: Names, conventions: Conventions) -> Found {
  var finder = Finder { rules: conventions.redirects }
  finder.find_partials(edit names)
  Found { sent: finder.find_sent(edit names), unreadable: finder.find_unreadable(edit names) }
}

// Where the next call may give an argument, and what it has been given so far.
data Parameter {
  position: Size?,
  keyword: Text?,
  given: (Site, Value)? = none,
  is_doubtful: Bool = false,  // It may have been given since, in *args or **kwargs.
}

fn Parameter.new(argument: Argument?) -> Parameter {
  Parameter { position: argument?.position, keyword: argument?.keyword }
}

// What's known once the call or the partial at `site` has added its arguments.
fn Parameter.after(self, edit names: Names, call: Call, site: Site) -> Parameter {
  position = if @position is some(at) and not call.has_more_arguments {
    Size.of(at - call.arguments.size)
  } else {
    none
  }

  if @keyword is some(word) and call.keywords.get(word) is some(expr) {
    return Parameter { position, keyword: word, given: read_given(edit names, expr, site) }
  }

  if @position is some(at) and call.arguments.get(at) is some(expr) {
    return Parameter { position: none, keyword: none, given: read_given(edit names, expr, site) }
  }

  is_open = @position is not none or @keyword is not none
  may_be_given = call.has_more_keywords or (call.has_more_arguments and @given is none)
  Parameter { ..self, position, is_doubtful: @is_doubtful or (is_open and may_be_given) }
}

// Passing None is the same as leaving an argument out.
fn read_given(edit names: Names, expr: Expr, site: Site) -> (Site, Value)? {
  value = names.value(expr, site)
  if value is :nothing { none } else { (site, value) }
}

// A redirect function, or a partial of one.
data Sender { target: Parameter, status: Parameter, default_status: Int }

fn Sender.new(rule: RedirectRule) -> Sender {
  Sender {
    target: Parameter(rule.target),
    status: Parameter(rule.status),
    default_status: rule.default_status,
  }
}

fn Sender.after(self, edit names: Names, call: Call, site: Site) -> Sender {
  Sender {
    ..self,
    target: @target.after(edit names, call, site),
    status: @status.after(edit names, call, site),
  }
}

fn Sender.may_keep_method(self) -> Bool {
  if @status.is_doubtful { return true }
  (_, given) = @status.given else return @default_status is 307 | 308
  :number(status) = given else return true
  status is 307 | 308
}

type Finder {
  rules: Map<Text, RedirectRule>,
  partials: Map<Site, Set<Sender>> = Map(),  // What each may make, if it wraps a sender.
}

// One partial may wrap another from anywhere, so this goes on until it learns no more.
fn Finder.find_partials(edit self, edit names: Names) {
  deferred = names.source.call_sites().filter_map(site => (site, try names.deferred_call(site)))
  var has_grown = true
  while replace(edit has_grown, false) {
    for (site, call) in deferred {
      for wrapped in @senders(edit names, call.callee, site) {
        made = wrapped.after(edit names, call, site)
        if @partials.get_or_insert(site, Set()).add(made) { has_grown = true }
      }
    }
  }
}

// The senders that an expression may stand for.
fn Finder.senders(self, edit names: Names, expr: Expr, site: Site) -> List<Sender> {
  var found = List<Sender>()
  for (origin, at) in names.origins(expr, site) {
    if names.value(origin, at) is :object(maker) and @partials.get(maker) is some(made) {
      found.append(made.keys())
    } else {
      found.append(@by_name(edit names, origin, at))
    }
  }

  if found.is_empty() { @by_name(edit names, expr, site) } else { found }
}

fn Finder.by_name(self, edit names: Names, expr: Expr, site: Site) -> List<Sender> {
  callee = names.listed_callee(expr, site, name => @rules.has(name)) else return []
  [Sender(@rules[callee.name])]
}

fn Finder.find_sent(self, edit names: Names) -> List<Sent> {
  // A target needs a page for GET if any call that uses it does.
  var keeps_method = Map<(Site, Value), Bool>()
  for site in names.source.call_sites() {
    call = names.source.call(site)
    for called in @senders(edit names, call.callee, site) {
      whole = called.after(edit names, call, site)
      edit so_far = keeps_method.get_or_insert(whole.target.given else (site, Value.unknown), true)
      so_far = so_far and whole.may_keep_method()
    }
  }

  // A partial's target is checked even if nothing is seen to call it.
  for site, senders in @partials {
    for sender in senders {
      if sender.target.given is some(target) and target.0 == site and not keeps_method.has(target) {
        keeps_method[target] = sender.may_keep_method()
      }
    }
  }

  keeps_method
    .map((given, keeps) => Sent { site: given.0, target: given.1, keeps_method: keeps })
    .sorted_by(sent => (sent.site.scope, sent.site.position))
}

fn Finder.find_unreadable(self, edit names: Names) -> List<Site> {
  names.flow.destinations(@partials.map((site, _) => Slot.result(site))).filter_map(slot => {
    :called_at(site) = slot else return none

    // With no arguments, it can only use a partial's own target, which is checked.
    if not names.source.call(site).has_arguments() { return none }
    callee = (names.deferred_call(site) else names.source.call(site)).callee
    if not @senders(edit names, callee, site).is_empty() { return none }

    // The flow ignores order, so it still leads to a name that has been given to something else.
    is_reassigned = callee is :variable(_)
      and names.origins(callee, site)
        .all(((origin, at)) => is_known_function(edit names, origin, at))
    if is_reassigned { none } else { site }
  })
}

fn is_known_function(edit names: Names, expr: Expr, site: Site) -> Bool {
  match names.value(expr, site) {
    :definition(_) => true
    :object(maker) => names.deferred_call(maker) is not none
    :unknown => expr is :variable(name)
      and not names.bindings.names_in(names.bindings.home(name, site.scope)).has(name)
    other => is_from_outside(other)
  }
}
