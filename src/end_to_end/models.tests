// Compares the printed report with the three simple models in src/models, on generated builds.
import random
import server/scenarios { CommandResult }
import ../main { run_on }
import ../models/branches { Branch }
import ../models/listings { Build, report_of }
import ../models/projects { Project }
import ./elements { testsuites }

test "the printed report lists each test once, where a simple model puts it" (
  main_build: Build,
  your_build: Build,
) with scenarios {
  ran = run_on(
    main_build.map(report => report_of(report)),
    your_build.map(report => report_of(report)),
    "--all",
  )
  listings.check_report(main_build, your_build, ran.stdout, ran.exit_code)
}

fn check_project(project: Project) -> CommandResult {
  ran = run_on(project.reports(is_main: true), project.reports(is_main: false), "--all")
  expect projects.outline_of(ran.stdout) == project.outline()
  expect Int(ran.exit_code) == project.exit_code()
  ran
}

test "a project's sections, groups, blockers and exit code are the model's" (project: Project)
    with scenarios {
  _ = check_project(project)
}

// Generated inputs could stop reaching a section, and their test would still pass.
test "projects that agree with the model reach every section and verdict" with scenarios {
  var rng = random.new(1), reports = "", exit_codes = Set<Int>()
  for _ in 0..60 {
    ran = check_project(Project.draw(edit rng))
    reports.add(ran.stdout)
    exit_codes.add(ran.exit_code)
  }

  expect projects.sections.filter(section => not reports.contains(section.upper_ascii())) == []
  expect exit_codes == Set.of([0, 1, 4])
}

fn check_branch(branch: Branch) -> CommandResult {
  ran = run_on(
    [testsuites(branch.suites(is_main: true))],
    [testsuites(branch.suites(is_main: false))],
    "--all",
    diff: branch.diff(),
  )
  expect branches.outline_of(ran.stdout) == branch.outline()
  ran
}

test "a branch's leads, joined groups and their order are the model's" (branch: Branch)
    with scenarios {
  _ = check_branch(branch)
}

// Generated inputs could stop reaching a kind of line, and their test would still pass.
test "branches that agree with the model reach every kind of lead and join" with scenarios {
  var rng = random.new(1), reports = ""
  for _ in 0..100 { reports.add(check_branch(Branch.draw(edit rng)).stdout) }
  kinds = [
    "a line you changed\n",
    "a file you changed\n",
    "changed (1 of",
    "changed (2 of",
    "Also:",
  ]
  expect kinds.filter(kind => not reports.contains(kind)) == []
}
