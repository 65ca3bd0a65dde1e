// Code that runs again may mount a section again, and so pick up what was added since. It doesn't
// if each pass through that code makes a new section, and uses no other.
import graph
import ./names { Names }
import ./source { Site }
import ./syntax { Expr, ScopeId }

// Whether each section that `mount` gets is new, and is done being mounted before `added` adds to
// it.
pub fn is_mounted_before(edit names: Names, section: Expr, mount: Site, added: Site) -> Bool {
  :object(made) = names.value(section, mount) else return false

  // The section may come from a function with one call, and be used by its caller.
  makers = graph
    .reachable([made], site => match names.calls_of(site.scope) {
      some([call]) => [call]
      else => []
    })
    .keys()
    .filter(site => is_in_function_or_loop(names, site))
  if makers.is_empty() { return false }

  uses: List<(Expr, Site)> = [(section, mount), (names.source.call(added).callee, added)]
  trail = graph.reachable(uses, ((expr, site)) => {
    if is_result_of(made, expr, site) { [] } else { sources(edit names, expr, site) }
  })

  makers.any(maker => {
    pass = find_pass(edit names, maker.scope, trail, added) else return false
    pass.runs_in_order(edit names, mount, added)
  })
}

fn is_in_function_or_loop(names: Names, site: Site) -> Bool {
  names.source.scopes[site.scope].kind != :top_level or names.source.step(site).loop_end() > 0
}

fn is_result_of(call: Site, expr: Expr, site: Site) -> Bool {
  site.scope == call.scope and expr == :result(call.position)
}

// Where the section in an expression comes from. The expression may also be one of its methods, or
// a decorator that one of those made.
fn sources(edit names: Names, expr: Expr, site: Site) -> List<(Expr, Site)> {
  match expr {
    :member(owner, _) => [(owner, site)]
    :variable(name) => {
      bindings = names.bindings_behind(expr, site)
      without_stars = bindings.filter(at => names.source.step(at).action is :bind(_, _))
      names.given_by(without_stars, name)
    }
    :parameter(position, keyword, _) => (names.calls_of(site.scope)
      else return [(:unknown, site)]).map(
        call => (names.source.call(call).argument(position, keyword) else Expr.unknown, call)
      )
    :result(position) => {
      call = Site { ..site, position }
      callee = names.source.call(call).callee
      :definition(function) = names.value(callee, call) else return [(callee, call)]
      names.given_by(names.bindings.sites(function, "return"), "return")
    }
    else => []
  }
}

// One run of a scope, or one turn of the first `depth` of the loops that are nested in it.
data Pass { scope: ScopeId, depth: Int }

// The shortest pass through the scope that can get no section from another pass by this trail.
fn find_pass(edit names: Names, scope: ScopeId, trail: Set<(Expr, Site)>, added: Site) -> Pass? {
  var depths = List<Int>()
  if steps_around(names, scope, added, may_wait: false) is none { depths.push(0) }
  for (expr, site) in trail {
    reads = try steps_around(names, scope, site, may_wait: true)
    match expr {
      :result(position) => if site.scope == scope {
        depths.push(names.source.step(Site { scope, position }).loop_ends.size)
      }
      :variable(name) => {
        bindings = names.bindings_behind(expr, site)
        if bindings.any(binding => names.bindings.home(name, binding.scope) != binding.scope) {
          return none
        }

        own = bindings.filter(binding => binding.scope == scope)
        if not own.is_empty() {
          depths.append(reads.map(at => renewing_depth(names, own, at)))
        }
      }
      :member(_, _) | :parameter(_, _, _) => {}
      else => return none
    }
  }

  Pass { scope, depth: depths.min() else 0 }
}

// How many of the loops around a read are sure to assign its variable first, on each turn.
fn renewing_depth(names: Names, bindings: [Site], read_at: Site) -> Int {
  bindings
      .filter(binding => names.bindings.surely_binds(binding, :at_step(read_at.position)))
      .map(binding => names.source.step(binding).loop_ends.size)
      .max()
    else 0
}

fn Pass.runs_in_order(self, edit names: Names, first: Site, second: Site) -> Bool {
  firsts = steps_around(names, @scope, first, may_wait: false) else return false
  seconds = steps_around(names, @scope, second, may_wait: true) else return false
  if firsts is [shared] and seconds == firsts {
    inner = started_only_by(edit names, shared) else return false
    return names.source.step(shared).loop_ends.size <= @depth
      and Pass { scope: inner, depth: 0 }.runs_in_order(edit names, first, second)
  }

  ends = firsts.map(site => names.source.step(site).loop_ends.get(@depth) else (site.position + 1))
  ends.max() is some(end)
    and seconds.map(site => site.position).min() is some(start)
    and end <= start
}

// The steps of a scope during which a site may run. It's none if the site may run at other times,
// unless it `may_wait` in a function that one of those steps defines.
fn steps_around(names: Names, scope: ScopeId, site: Site, may_wait: Bool) -> List<Site>? {
  var is_inside = true
  around = graph.reachable([site], at => {
    if at.scope == scope { return [] }
    if names.calls_of(at.scope) is some(calls) { return calls }

    runs_at_once = names.source.scopes[at.scope].kind == :class_body
    if (runs_at_once or may_wait) and names.source.definition(at.scope) is some(defined) {
      return [defined]
    }

    is_inside = false
    []
  })

  if is_inside { around.keys().filter(at => at.scope == scope) } else { none }
}

fn started_only_by(edit names: Names, site: Site) -> ScopeId? {
  match names.source.step(site).action {
    :define(scope) => scope
    :call(call) => {
      :definition(function) = names.value(call.callee, site) else return none
      if names.calls_of(function) is some([_]) { function } else { none }
    }
    else => none
  }
}
