// Judges a whole portal: its collisions, its redirects and its links. wording.stet prints that.
part answer

import parallel
import ./address
import ./collisions { Collision, CrowdedOut, Verdict }
import ./conventions { Conventions }
import ./links
import ./names { Names }
import ./page { Page, Place }
import ./pattern { Pattern }
import ./question { Question }
import ./ranking { Standing }
import ./redirects
import ./referrals { Destination, Referral, Referrals }
import ./requests { Miss, Request }
import ./source { Source, Warning }
import ./tables { Table }
import ./template { Template }
import ./written

pub type Report {
  pub readonly tables: List<(Table, List<Collision>)>,
  pub readonly crowded_out: List<CrowdedOut>,
  pub readonly elsewhere: List<Pattern>,
  pub readonly redirects: Judged,
  pub readonly links: Judged,
  pub readonly counts_links: Bool,
  pub readonly warnings: List<Warning>,
}

pub data Judged { found: Referrals, dead: List<DeadEnd> }
pub data DeadEnd { referral: Referral, miss: Miss }

pub fn Report.new(source: Source, templates: [Template], conventions: Conventions) -> Report {
  claim if succeeds { result.is_true(conventions) }

  // Nothing that was read from the source is lost on its way into the report.
  claim if succeeds { result.has_warnings(source.warnings) }
  claim if succeeds { result.elsewhere == conventions.elsewhere() }
  claim if succeeds {
    any tables.rebuild(_, _) returned seen {
      result.has_tables(seen.tables) and result.has_warnings(seen.warnings)
    }
  }

  claim if succeeds {
    any redirects.find(_, _) returned seen {
      result.redirects.found == seen and result.has_warnings(seen.warnings)
    }
  }

  claim if succeeds {
    any links.find(_) returned seen {
      result.links.found == seen and result.has_warnings(seen.warnings)
    }
  }

  var names = Names(source, conventions)
  rebuilt = tables.rebuild(edit names, conventions)
  sent = redirects.find(edit names, conventions)
  linked = links.find(templates)
  all_pages = rebuilt.tables.flat_map(one => copy one.pages)
  elsewhere = conventions.elsewhere()
  known = referrals.destinations(all_pages, elsewhere)
  made = Report {
    tables: rebuilt.tables.map(
      one => (copy one, collisions.find(one.pages, conventions.mounts_are_live))
    ),
    crowded_out: rebuilt.tables.flat_map(
      one => collisions.find_crowded_out(one.pages, conventions.mounts_are_live)
    ),
    elsewhere,
    redirects: Judged(sent, known),
    links: Judged(linked, known),
    counts_links: not conventions.templates.is_empty(),
    warnings: in_reading_order(
      source.warnings + rebuilt.warnings + sent.warnings + linked.warnings
    ),
  }

  prove every referral: Referral {
    made.is_served(referral) == referral.is_served_by(all_pages, made.elsewhere)
  }

  made
}

// Each warning once, by its file and line.
fn in_reading_order(warnings: [Warning]) -> List<Warning> {
  Set.of(warnings).keys().sorted_by(warning => (warning.place.file[..], warning.place.line))
}

fn Judged.new(found: Referrals, known: [Destination]) -> Judged {
  claim result.found == found and result.is_exact(referral => referral.arrives_at(known))

  verdicts = parallel.map(found.checked, referral => as_dead_end(referral, known))
  Judged { found, dead: verdicts.filter_map(verdict => verdict) }
}

fn as_dead_end(referral: Referral, known: [Destination]) -> DeadEnd? {
  DeadEnd { referral, miss: try referral.miss(known) }
}

// The findings are just those that its tables and redirects call for.
pub spec fn Report.is_true(self, conventions: Conventions) -> Bool {
  has_true_tables = every (one, found) in @tables {
    one.is_as_written(conventions)
      and collisions.are_exact(found, one.pages, conventions.mounts_are_live)
      and collisions.has_exact_overlaps(found, one.pages)
      and (@crowded_out.size > 0
        or collisions.are_reachable(one.pages, conventions.mounts_are_live))
  }

  has_true_tables and @is_judged_truly(@redirects) and @is_judged_truly(@links)
}

spec fn Report.is_judged_truly(self, judged: Judged) -> Bool {
  judged.is_exact(referral => @is_served(referral))
}

spec fn Judged.is_exact(self, is_served: fn(Referral) -> Bool) -> Bool {
  has_only_dead_ends = every dead in @dead {
    @found.checked.has(dead.referral) and not is_served(dead.referral)
  }

  has_every_dead_end = every referral in @found.checked {
    is_served(referral) or any dead in @dead { dead.referral == referral }
  }

  has_only_dead_ends and has_every_dead_end
}

spec fn Report.is_served(self, referral: Referral) -> Bool {
  opaque
  has_page = any (one, _) in @tables {
    any row in one.pages { referral.is_taken_by(row.pattern, row.methods) }
  }

  has_page or any other in @elsewhere { referral.leads_to(other) }
}

spec fn Report.has_tables(self, wanted: [Table]) -> Bool {
  @tables.size == wanted.size and every i in 0..wanted.size { @tables[i].0 == wanted[i] }
}

spec fn Report.has_warnings(self, wanted: [Warning]) -> Bool {
  every warning in wanted { @warnings.has(warning) }
}

pub table Outcome | exit_code: u8 {
  clean           | 0
  faulty          | 1
  incomplete      | 3
}

pub fn Report.outcome(self) -> Outcome {
  claim @calls_for(result.exit_code)

  if @count_collisions(verdict => not verdict.is_harmless()) > 0 { return :faulty }
  if not (@crowded_out.is_empty() and @redirects.dead.is_empty() and @links.dead.is_empty()) {
    return :faulty
  }

  if @warnings.is_empty() and @count_pages() > 0 { :clean } else { :incomplete }
}

// The exit codes that README.md promises.
pub spec fn Report.calls_for(self, exit_code: u8) -> Bool {
  has_harmful_collision = any (_, found) in @tables {
    any collision in found {
      collision.verdict is :hidden | :partly_hidden | :order_unknown
    }
  }

  has_fault = has_harmful_collision
    or @crowded_out.size > 0
    or @redirects.dead.size > 0
    or @links.dead.size > 0
  is_complete = @warnings.size == 0 and any (one, _) in @tables { one.pages.size > 0 }
  match exit_code {
    0 => not has_fault and is_complete
    1 => has_fault
    3 => not has_fault and not is_complete
    else => false
  }
}

// The harm to rule out: the check doesn't fail, and yet a page, a redirect or a link loses its
// visitors.
pub proof fn harm_fails_the_check(findings: Report, conventions: Conventions, exit_code: u8) {
  require findings.is_true(conventions), findings.calls_for(exit_code), exit_code != 1
  claim every (one, _) in findings.tables {
    collisions.are_safe(one.pages, conventions.mounts_are_live)
      and collisions.are_reachable(one.pages, conventions.mounts_are_live)
  }

  claim every referral in findings.redirects.found.checked { findings.is_served(referral) }
  claim every referral in findings.links.found.checked { findings.is_served(referral) }
}

// What a reader sees: each example, as it's printed, matches all of its patterns as they're
// written.
pub proof fn printed_examples_match(findings: Report, conventions: Conventions) {
  require findings.is_true(conventions)
  claim every (one, found) in findings.tables {
    every collision in found {
      address.spells(address.text(collision.example), collision.example)
        and written.matches(conventions.blanks, one.pages[collision.first].path, collision.example)
        and written.matches(conventions.blanks, one.pages[collision.second].path, collision.example)
        and if collision.verdict is :overlap(winner) {
          written.matches(conventions.blanks, one.pages[winner].path, collision.example)
        }
    }
  }
}

pub fn Report.count_pages(self) -> Int { @tables.sum(((one, _)) => one.pages.size) }

pub fn Report.count_collisions(self, is_counted: fn(Verdict) -> Bool) -> Int {
  @tables.sum(((_, found)) => found.count(collision => is_counted(collision.verdict)))
}
