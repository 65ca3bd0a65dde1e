// portal-routes CONVENTIONS SOURCE [--request REQUEST]
import cli
import io
import json
import ./answer { Answer }
import ./conventions { Conventions }
import ./folder { NoTemplates }
import ./question { Question }
import ./report { Report }
import ./startup { NoSuchEntry }
import ./wording

// Rebuilds a portal's address table from its Python source, and finds the pages that earlier
// patterns hide and the redirects and links that lead nowhere.
data Options {
  conventions: cli.File,  // a JSON file that says how the team declares pages
  source: cli.File,       // the folder that holds the portal's source
  request: Question?,     // just say which page gets a request, such as "POST /bills/7/pay"
}

Options is cli.Cli {
  conventions as "CONVENTIONS", source as "SOURCE", request as "--request REQUEST"
}

fn run(options: Options) -> u8 {
  claim if succeeds {
    match options.request {
      none => any print_report(_) returned exit_code { result == exit_code }
      some(asked) => any print_answer(given, _) returned exit_code {
        given == asked and result == exit_code
      }
    }
  }

  if options.request is some(asked) { print_answer(asked, options) } else { print_report(options) }
}

fn print_report(options: Options) -> u8 {
  claim if succeeds {
    any Report.new(_, _) returned made {
      io.printed() == wording.of_report(made) and made.calls_for(result)
    }
  }

  rules = conventions.parse(io.read(options.conventions.path()))
  contents = folder.read_all(options.source.path(), rules)
  findings = Report(contents.source, contents.templates, rules)
  io.write_stdout(wording.of_report(findings))
  findings.outcome().exit_code
}

fn print_answer(asked: Question, options: Options) -> u8 {
  claim if succeeds {
    any Answer.new(_, _, _) returned made {
      made.question == asked and io.printed() == wording.of_answer(made) and made.calls_for(result)
    }
  }

  rules = conventions.parse(io.read(options.conventions.path()))

  // Templates play no part, so none is read, warned of or missed.
  contents = folder.read_all(options.source.path(), Conventions { ..rules, templates: [] })
  answer = Answer(asked, contents.source, rules)
  io.write_stdout(wording.of_answer(answer))
  answer.outcome().exit_code
}

fn main() -> u8 {
  claim after cli.read<Options>(_, _, _, _, _) returned _ { run called }
  claim every run(_) returned exit_code { result == exit_code }
  claim if run failed _ { result == 2 }

  options = cli.read<Options>("portal-routes") catch e { return cli.report(e) }
  run(options) catch failure {
    match failure {
      io.Error(e) => io.report(2, "portal-routes: {e}")
      json.Error(e) => io.report(2, "portal-routes: in the conventions: {e}")
      NoSuchEntry(_) => io.report(2, "portal-routes: the conventions' entry isn't in the source")
      NoTemplates(_) => io.report(2, "portal-routes: no file in the source has a template's ending")
    }
  }
}
