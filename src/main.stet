// what-broke MAIN YOURS [--diff FILE]
//
// Reads two builds' test results, and prints what changed between them.
part proofs/harms

import cli
import io
import system
import ./builds
import ./checkouts
import ./comparison { Comparison, Verdict }
import ./leads { Changes }
import ./namesakes
import ./pairing
import ./report
import ./results { Attempt, Listing, Report, Test }
import ./setup_steps

// Compares your build's JUnit XML test results with the main build's, and says what yours broke.
// Exits with 0 if all is well, 1 for new failures, 2 for input that can't be read, 3 if output was
// lost, and 4 if there are no new failures but some tests need a look.
data Options {
  main: cli.File,         // the main build's report, or a folder of its reports
  yours: cli.File,        // the same for your build
  diff: cli.FileOrDash?,  // `git diff` from main to your build
  all: Bool,              // list every test
}

Options is cli.Cli {
  main as "MAIN", yours as "YOURS", diff as "--diff FILE", all as "-a --all"
}

const unreadable_input_code: u8 = 2
const lost_output_code: u8 = 3

table exit_code(verdict: Verdict) -> u8 {
  :all_well     => 0
  :broken       => 1
  :needs_a_look => 4
}

fn report_error(code: u8, message: Str) -> u8 {
  io.report(code, "what-broke: {system.unquoted_line(message)}")
}

// Returns main's tests and yours.
fn load_tests(options: Options) -> (List<Test>, List<Test>) {
  builds.refuse_nesting(options.main, options.yours)
  var main_reports = builds.load(options.main)
  your_reports = builds.load(options.yours)
  checkouts.adopt_paths(edit main_reports, your_reports)
  namesakes.tests_of(main_reports, your_reports)
}

fn load_changes(options: Options) -> Changes {
  if options.diff is some(source) { Changes(builds.load_diff(source)) } else { Changes() }
}

fn main() -> u8 {
  // Nothing is compared unless both builds were loaded whole.
  claim before comparison.compare(_, _) { builds.load.calls.size == 2 and builds.load never failed }
  claim if builds.load failed _ { result == 2 }

  // A diff that's refused stops the run before anything is compared or printed.
  claim if builds.load_diff failed _ { result == 2 and io.write_stdout never called }

  // The builds are compared just as they were loaded, so a diff can't change a test's category.
  claim before comparison.compare(main_tests, your_tests) {
    last load_tests returned loaded and loaded.0 == main_tests and loaded.1 == your_tests
  }

  claim after load_tests(_) returned _ { comparison.compare called }

  // The exit code is the verdict.
  claim every comparison.compare(_, _) returned compared {
    result == 3 or match compared.verdict() {
      :all_well => result == 0
      :broken => result == 1
      :needs_a_look => result == 4
    }
  }

  options = cli.read<Options>("what-broke") catch e { return cli.report(e) }
  changes = load_changes(options) catch e { return report_error(unreadable_input_code, e.message) }
  tests = load_tests(options) catch e { return report_error(unreadable_input_code, e.message) }
  compared = comparison.compare(take tests.0, take tests.1)
  io.write_stdout(report.write(compared, options.all, changes)) catch e {
    // A reader such as `head` may stop early, which doesn't change the verdict.
    if e.reason is not :closed {
      return report_error(lost_output_code, "output was lost: {e}")
    }
  }

  exit_code(compared.verdict())
}
