// Cases that a runner names by their position, so that one can take over another's name.
import server/scenarios
import ../main { run_on }
import ./elements { divides, testsuite }
import ./printed { section_size }

test "replacing a failing GoogleTest parameter isn't a fix" with scenarios {
  ran = run_on(
    [testsuite("form", [divides(0, "value_param", "0", "<failure/>")])],
    [testsuite("form", [divides(0, "value_param", "5")])],
  )
  expect ran.stdout.contains("PASSING AFTER A CHANGE (1)")
}

type Parameter = zero | one | many

test "a GoogleTest case is fixed just where its own parameter passes" (
  before: List<Parameter>,
  now: List<Parameter>,
  is_typed: Bool,
) with scenarios {
  attribute = if is_typed { "type_param" } else { "value_param" }
  main_cases =
    List.filled_by(before.size, at => divides(at, attribute, before[at].name, "<failure/>"))
  your_cases = List.filled_by(now.size, at => divides(at, attribute, now[at].name))
  ran = run_on([testsuite("form", main_cases)], [testsuite("form", your_cases)])
  kept = List.filled_by(before.size, at => now.get(at) == before[at]).count(is_kept => is_kept)
  expect section_size(ran.stdout, "FIXED") == kept
}

test "deleting a failing case that's named by its position isn't a fix" with scenarios {
  boom = `<failure message="boom"/>`
  ran = run_on(
    [
      `<testsuite name="Calc"><testcase name="add(int)[1]"/>`
        + "<testcase name='add(int)[2]'>{boom}</testcase><testcase name='add(int)[3]'/>"
        + divides(0, "value_param", "5", boom)
        + "<testcase name='Pads/0'>{boom}</testcase></testsuite>",
    ],
    [
      `<testsuite name="Calc"><testcase name="add(int)[1]"/><testcase name="add(int)[2]"/>`
        + divides(0, "value_param", "5")
        + `<testcase name="Pads/0"/></testsuite>`,
    ],
  )
  expect ran.exit_code == 4
  expect ran.stdout == """
    No new failures, but 1 test needs a look.

    DISAPPEARED (1)
      - Calc > add(int)[3]

    FIXED (1)
      - Calc > Divides/0[5]

    PASSING AFTER A CHANGE (2)
      - Calc > add(int)[2]  (failed on main)
      - Calc > Pads/0  (failed on main)

    ALL TESTS (5: 5 on main, 4 in yours)
      Disappeared             1
      Fixed                   1
      Passing after a change  2
      Still passing           1

    """
}

// How a runner may name the case that's at position AT, and has the parameter VALUE.
table Naming    | attributes: Str                           | gives_value: Bool {
  maven         | "name='add(int)[AT]'"                     | false
  maven_nested  | "name='add/0[AT]'"                        | false
  go            | "name='TestAdd/AT'"                       | false
  gtest_pointer | "name='Adds/AT' value_param='0xVALUE'"    | false
  gtest         | "name='Adds/AT' value_param='VALUE'"      | true
  gtest_named   | "name='Adds/ofVALUE' value_param='VALUE'" | true
  pytest        | "name='test_add[0-VALUE]'"                | true
  plain         | "name='adds VALUE'"                       | true
}

// Each case is its parameter, and whether it fails.
fn named_cases(naming: Naming, cases: [(Int, Bool)]) -> Text {
  var xml = ""
  for at, (value, is_failing) in cases {
    attributes = naming.attributes.replace("AT", "{at}").replace("VALUE", "{value}")
    xml.add("<testcase {attributes}>{if is_failing { "<failure/>" } else { "" }}</testcase>")
  }

  testsuite("form", [xml])
}

type Fate = passes | is_mended | is_deleted

test "deleting failing cases fixes nothing, and a mended one is fixed if its name is sure" (
  naming: Naming,
  fates: List<Fate>,
) with scenarios {
  var before = List<(Int, Bool)>(), now = List<(Int, Bool)>(), fixed = 0
  for value, fate in fates {
    is_renamed = naming == :gtest and now.size != before.size
    if fate == :is_mended and naming.gives_value and not is_renamed { fixed += 1 }
    before.push((value, fate != :passes))
    if fate != :is_deleted { now.push((value, false)) }
  }

  ran = run_on([named_cases(naming, before)], [named_cases(naming, now)])
  expect section_size(ran.stdout, "FIXED") == fixed
}
