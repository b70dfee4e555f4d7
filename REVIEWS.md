# Reviews

## 2027-01-07, of e193523
I ran the built program on the 29 given cases, which all match, and on about 60 hand-written pairs of reports. I also tried real `go test` and `git diff` output, links, nested folders, other encodings, files cut short, 5,000 random pairs with odd text, and builds of 100,000 tests in seven shapes. Nothing crashed, no damaged file was accepted, and the slowest run took 6 seconds. The XML was all written by hand or by a script, and none by a real runner.

### Bugs, worst first
Each was run as `what-broke main.xml yours.xml`. Put a `<testsuites>` around each side.

**1. Deleting an ordinary failing test "fixes" it, if its title resembles a setup step's.**

    main:  <testsuite name="selectors"><testcase name="::before"><failure message="bad"/></testcase><testcase name="::after"/></testsuite>
    yours: <testsuite name="selectors"><testcase name="::after"/></testsuite>

- Right: Disappeared, with exit code 4, as when a failing `::after` is deleted. SPEC.md says that a failing test that was removed is never fixed, and so do rules 3 and 15 in NOTES.md.
- Seen: `FIXED (1)`, `selectors > ::before  (no longer listed)`, and exit code 0.
- The same happens to tests called `.before()`, `class method`, `build failed`, `setup` or just a space, and if the test is moved to another suite and skipped there. The ticket keeps the way that steps are known, but until then a wrong guess couldn't make a fix.

**2. Deleting or skipping a broken suite "fixes" its step, if another suite's name is the same up to a dot.**

    main:  <testsuite name="User"><testcase name="beforeAll"><failure message="db down"/></testcase></testsuite>
           <testsuite name="User.save"><testcase name="saves"/></testsuite>
    yours: <testsuite name="User.save"><testcase name="saves"/></testsuite>

- Right: Disappeared, with exit code 4, as when the other suite is called `User save`. README.md says that a test has to have run in the step's suite or one inside it. `User.save` is beside `User`, and it passed on main while the step was failing.
- Seen: `FIXED (1)`, `User > beforeAll  (no longer listed)`, and exit code 0. It's the same if `User` stays with its test skipped, or if both suites name one file.

**3. A broken test is called flaky, and all is well, if another title differs only by a space at its end.** A loop over the inputs `""` and `" "` gives such titles.

    main:  <testsuite name="s"><testcase name="rejects "/></testsuite>
    yours: <testsuite name="s"><testcase name="rejects "><failure message="bad"/></testcase><testcase name="rejects  "/></testsuite>

- Right: one new failure and one newly passing test, with exit code 1, by rules 2, 4 and 5. The names differ, so the limit on namesakes doesn't apply.
- Seen: one test, `s > rejects  (passed on main, flaky in yours)`, and exit code 0.

**4. A Mocha hook that still fails is "Fixed", and is also a new failure, when I rename the test that it ran for.**

    main:  <testsuite name="orders"><testcase name="orders lists" classname="lists"/>
           <testcase name='orders "before each" hook for "saves"' classname='"before each" hook for "saves"'><failure message="port in use"/></testcase></testsuite>
    yours: the same, with "saves an order" for "saves" in both places

- Right: Still failing, with exit code 0. My build lists the same hook with the same message, and SPEC.md says that renames are followed.
- Seen: the hook is under both `FIXED` (`no longer listed`) and `NEW FAILURES` (`not on main`), with exit code 1.
- With `"before all" hook for "saves"` and no passing test, it's a new failure that's said to block its own old name.

**5. A Go test's first log line is taken for its failure.** This is real `go test` output, as the text of `<failure message="Failed">`. The test begins with `t.Log("seeding the database")`.

    main:  === RUN   TestTotal                     yours: === RUN   TestTotal
               a_test.go:4: seeding the database              a_test.go:4: seeding the database
               a_test.go:5: wrong total                   --- FAIL: TestTotal (0.00s)
           --- FAIL: TestTotal (0.00s)                    panic: assignment to entry in nil map

- Right: Failing differently, with exit code 4, since it now panics.
- Seen: Still failing, which is only counted, and exit code 0.
- Two new failures, `wrong total` and `mail server refused`, that both log that line first are "1 likely cause", which is printed as `seeding the database`.

**6. Numbers aren't stripped properly from messages that have no spaces, as in Chinese.** README.md says that numbers are stripped, and that another message is "Failing differently". Each row is one test's `message` on main and in my build.

| Main | Yours | Right | Seen |
|-|-|-|-|
| `第1行第2列缺少价格` (row 1, column 2 has no price) | `用户7在30秒内没有响应` (user 7 didn't answer in 30 s) | Failing differently, 4 | Still failing, 0 |
| `连接超时3001毫秒` (timed out after 3001 ms) | `连接超时3002毫秒` | Still failing, 0 | Failing differently, 4 |

As new failures in one suite, the first row's two messages are one group, headed `<value>`. `用户123不存在` and `用户456不存在` (no such user) are two groups.

### For the owner to decide
These are known limits, or could be deliberate. I saw each one.

Exit code 0, though something may be wrong:
- A new test that fails is "flaky" if an old one with its title passes after it, and the report gives no files.
- A failing step is "Fixed" if I delete it from a suite that still runs, or skip the suite while its `afterAll` passes. So is one whose suite I delete, if another suite of that name is in the same file, as with two `as admin` blocks in Mocha. README.md suggests that files tell such suites apart.
- A removed test is "Fixed" if another takes over a name such as Go's `TestX/#00` or pytest's `t[cfg0]`, though rule 10 says that a position never is. (If no case was added, the last one disappears, and the code is 4.) The same goes for /ci/cart/index.js and /home/tax/index.js, if they're the only paths.
- A new failure that's only counted is hidden by an old one that's listed in the same file.
- If I replace a failing `adds[usd]` with a failing `adds[gbp]`, and both are bare assertions, it's still failing.
- These changes are still failing: `status was 404` to `500`, a `NameError` for `oauth2Base64Token` to one for `utf8ToUtf16Buffer`, and any change in `Request failed` that's below that first line. README.md doesn't give the last two.
- In a folder, a failing report in another format, such as NUnit's, is passed over without a word. So is a failure in a `<testcase>` that's inside another.

A build that's held up, though it broke nothing:
- Mending a step gives 4 if its suite is also renamed, or if it isn't known as a step. That goes for a test file that failed to load and is listed by its path, `setUpClass (t.Cart)`, and `(unlisted failure)`.
- A step that fails in one report of my folder, and is unlisted in a retry where its tests pass, is a new failure and not flaky.
- `timed out after 998 ms` and `timed out after 1,002 ms` fail differently.

A misleading cause:
- Unrelated failures that begin `Multiple Failures (1 failure)`, as JUnit's `assertAll` does, are one group across all suites.
- A Java failure's cause is taken from the "Caused by" of a `Suppressed:` exception, in place of its own message.
- A frame in any Util.java can be "a line you changed" in the one that I did change.
