// Judges a whole portal: its collisions, its redirects and its links. wording.stet prints that.
part proofs/findings

import parallel
import ./address
import ./collisions { Collision, CrowdedOut, Verdict }
import ./conventions { Conventions }
import ./links
import ./names { Names }
import ./outcome { Outcome }
import ./pattern { Pattern }
import ./redirects
import ./referrals { Destination, Referral, Referrals }
import ./requests { Miss }
import ./source { Source, Warning, in_reading_order }
import ./tables { Table }
import ./template { Template }
import ./written

pub type Report {
  pub readonly tables: List<(Table, List<Collision>)>,
  pub readonly crowded_out: List<CrowdedOut>,
  pub readonly elsewhere: List<Pattern>,
  pub readonly redirects: Judged,
  pub readonly links: Judged,
  pub readonly counts_links: Bool,
  pub readonly warnings: List<Warning>,
}

pub data Judged { found: Referrals, dead: List<DeadEnd> }
pub data DeadEnd { referral: Referral, miss: Miss }

pub fn Report.new(source: Source, templates: [Template], conventions: Conventions) -> Report {
  claim if succeeds { result.is_true(conventions) }

  // Nothing that was read from the source is lost on its way into the report.
  claim if succeeds { result.has_warnings(source.warnings) }
  claim if succeeds { result.elsewhere == conventions.elsewhere() }
  claim if succeeds {
    any tables.rebuild(_, _) returned seen {
      result.has_tables(seen.tables) and result.has_warnings(seen.warnings)
    }
  }

  claim if succeeds {
    any redirects.find(_, _) returned seen {
      result.redirects.found == seen and result.has_warnings(seen.warnings)
    }
  }

  claim if succeeds {
    any links.find(_) returned seen {
      result.links.found == seen and result.has_warnings(seen.warnings)
    }
  }

  var names = Names(source, conventions)
  rebuilt = tables.rebuild(edit names, conventions)
  sent = redirects.find(edit names, conventions)
  linked = links.find(templates)
  all_pages = rebuilt.tables.flat_map(one => copy one.pages)
  elsewhere = conventions.elsewhere()
  known = referrals.destinations(all_pages, elsewhere)
  made = Report {
    tables: rebuilt.tables.map(
      one => (copy one, collisions.find(one.pages, conventions.mounts_are_live))
    ),
    crowded_out: rebuilt.tables.flat_map(
      one => collisions.find_crowded_out(one.pages, conventions.mounts_are_live)
    ),
    elsewhere,
    redirects: Judged(sent, known),
    links: Judged(linked, known),
    counts_links: not conventions.templates.is_empty(),
    warnings: in_reading_order(
      source.warnings + rebuilt.warnings + sent.warnings + linked.warnings
    ),
  }

  prove every referral: Referral {
    made.is_served(referral) == referral.is_served_by(all_pages, made.elsewhere)
  }

  made
}

fn Judged.new(found: Referrals, known: [Destination]) -> Judged {
  claim result.found == found and result.is_exact(referral => referral.arrives_at(known))

  verdicts = parallel.map(found.checked, referral => as_dead_end(referral, known))
  Judged { found, dead: verdicts.filter_map(verdict => verdict) }
}

fn as_dead_end(referral: Referral, known: [Destination]) -> DeadEnd? {
  DeadEnd { referral, miss: try referral.miss(known) }
}

pub fn Report.outcome(self) -> Outcome {
  claim @calls_for(result.exit_code)

  if @count_collisions(verdict => not verdict.is_harmless()) > 0 { return :faulty }
  if not (@crowded_out.is_empty() and @redirects.dead.is_empty() and @links.dead.is_empty()) {
    return :faulty
  }

  if @warnings.is_empty() and @count_pages() > 0 { :clean } else { :incomplete }
}

pub fn Report.count_pages(self) -> Int { @tables.sum(((one, _)) => one.pages.size) }

pub fn Report.count_collisions(self, is_counted: fn(Verdict) -> Bool) -> Int {
  @tables.sum(((_, found)) => found.count(collision => is_counted(collision.verdict)))
}
