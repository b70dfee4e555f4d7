# Reviews
Bugs 1, 2, 3 and 7 have since been fixed, and so have the first three rows of 9. So have two of the owner's items: a skipped suite whose `afterAll` passes, and a `<testcase>` inside another. The rest are open.

## 2027-01-07, of e193523
I ran the built program on the 29 given cases, which all match, and on about 60 hand-written pairs of reports. I also tried real `go test` and `git diff` output, links, nested folders, other encodings, files cut short, 5,000 random pairs with odd text, and builds of 100,000 tests in seven shapes. Nothing crashed, no damaged file was accepted, and the slowest run took 6 seconds. The XML was all written by hand or by a script, and none by a real runner.

### Bugs, worst first
Each was run as `what-broke main.xml yours.xml`. Put a `<testsuites>` around each side.

**1. Deleting an ordinary failing test "fixes" it, if its title resembles a setup step's.**

    main:  <testsuite name="selectors"><testcase name="::before"><failure message="bad"/></testcase><testcase name="::after"/></testsuite>
    yours: <testsuite name="selectors"><testcase name="::after"/></testsuite>

- Right: Disappeared, with exit code 4, as when a failing `::after` is deleted. SPEC.md says that a failing test that was removed is never fixed, and so do rules 3 and 15 in NOTES.md.
- Seen: `FIXED (1)`, `selectors > ::before  (no longer listed)`, and exit code 0.
- The same happens to tests called `.before()`, `class method`, `build failed`, `setup` or just a space, and if the test is moved to another suite and skipped there. The ticket keeps the way that steps are known, but until then a wrong guess couldn't make a fix.

**2. Deleting or skipping a broken suite "fixes" its step, if another suite's name is the same up to a dot.**

    main:  <testsuite name="User"><testcase name="beforeAll"><failure message="db down"/></testcase></testsuite>
           <testsuite name="User.save"><testcase name="saves"/></testsuite>
    yours: <testsuite name="User.save"><testcase name="saves"/></testsuite>

- Right: Disappeared, with exit code 4, as when the other suite is called `User save`. README.md says that a test has to have run in the step's suite or one inside it. `User.save` is beside `User`, and it passed on main while the step was failing.
- Seen: `FIXED (1)`, `User > beforeAll  (no longer listed)`, and exit code 0. It's the same if `User` stays with its test skipped, or if both suites name one file.

**3. A broken test is called flaky, and all is well, if another title differs only by a space at its end.** A loop over the inputs `""` and `" "` gives such titles.

    main:  <testsuite name="s"><testcase name="rejects "/></testsuite>
    yours: <testsuite name="s"><testcase name="rejects "><failure message="bad"/></testcase><testcase name="rejects  "/></testsuite>

- Right: one new failure and one newly passing test, with exit code 1, by rules 2, 4 and 5. The names differ, so the limit on namesakes doesn't apply.
- Seen: one test, `s > rejects  (passed on main, flaky in yours)`, and exit code 0.

**4. A Mocha hook that still fails is "Fixed", and is also a new failure, when I rename the test that it ran for.**

    main:  <testsuite name="orders"><testcase name="orders lists" classname="lists"/>
           <testcase name='orders "before each" hook for "saves"' classname='"before each" hook for "saves"'><failure message="port in use"/></testcase></testsuite>
    yours: the same, with "saves an order" for "saves" in both places

- Right: Still failing, with exit code 0. My build lists the same hook with the same message, and SPEC.md says that renames are followed.
- Seen: the hook is under both `FIXED` (`no longer listed`) and `NEW FAILURES` (`not on main`), with exit code 1.
- With `"before all" hook for "saves"` and no passing test, it's a new failure that's said to block its own old name.

**5. A Go test's first log line is taken for its failure.** This is real `go test` output, as the text of `<failure message="Failed">`. The test begins with `t.Log("seeding the database")`.

    main:  === RUN   TestTotal                     yours: === RUN   TestTotal
               a_test.go:4: seeding the database              a_test.go:4: seeding the database
               a_test.go:5: wrong total                   --- FAIL: TestTotal (0.00s)
           --- FAIL: TestTotal (0.00s)                    panic: assignment to entry in nil map

- Right: Failing differently, with exit code 4, since it now panics.
- Seen: Still failing, which is only counted, and exit code 0.
- Two new failures, `wrong total` and `mail server refused`, that both log that line first are "1 likely cause", which is printed as `seeding the database`.

**6. Numbers aren't stripped properly from messages that have no spaces, as in Chinese.** README.md says that numbers are stripped, and that another message is "Failing differently". Each row is one test's `message` on main and in my build.

| Main | Yours | Right | Seen |
|-|-|-|-|
| `第1行第2列缺少价格` (row 1, column 2 has no price) | `用户7在30秒内没有响应` (user 7 didn't answer in 30 s) | Failing differently, 4 | Still failing, 0 |
| `连接超时3001毫秒` (timed out after 3001 ms) | `连接超时3002毫秒` | Still failing, 0 | Failing differently, 4 |

As new failures in one suite, the first row's two messages are one group, headed `<value>`. `用户123不存在` and `用户456不存在` (no such user) are two groups.

### For the owner to decide
These are known limits, or could be deliberate. I saw each one.

Exit code 0, though something may be wrong:
- A new test that fails is "flaky" if an old one with its title passes after it, and the report gives no files.
- A failing step is "Fixed" if I delete it from a suite that still runs, or skip the suite while its `afterAll` passes. So is one whose suite I delete, if another suite of that name is in the same file, as with two `as admin` blocks in Mocha. README.md suggests that files tell such suites apart.
- A removed test is "Fixed" if another takes over a name such as Go's `TestX/#00` or pytest's `t[cfg0]`, though rule 10 says that a position never is. (If no case was added, the last one disappears, and the code is 4.) The same goes for /ci/cart/index.js and /home/tax/index.js, if they're the only paths.
- A new failure that's only counted is hidden by an old one that's listed in the same file.
- If I replace a failing `adds[usd]` with a failing `adds[gbp]`, and both are bare assertions, it's still failing.
- These changes are still failing: `status was 404` to `500`, a `NameError` for `oauth2Base64Token` to one for `utf8ToUtf16Buffer`, and any change in `Request failed` that's below that first line. README.md doesn't give the last two.
- In a folder, a failing report in another format, such as NUnit's, is passed over without a word. So is a failure in a `<testcase>` that's inside another.

A build that's held up, though it broke nothing:
- Mending a step gives 4 if its suite is also renamed, or if it isn't known as a step. That goes for a test file that failed to load and is listed by its path, `setUpClass (t.Cart)`, and `(unlisted failure)`.
- A step that fails in one report of my folder, and is unlisted in a retry where its tests pass, is a new failure and not flaky.
- `timed out after 998 ms` and `timed out after 1,002 ms` fail differently.

A misleading cause:
- Unrelated failures that begin `Multiple Failures (1 failure)`, as JUnit's `assertAll` does, are one group across all suites.
- A Java failure's cause is taken from the "Caused by" of a `Suppressed:` exception, in place of its own message.
- A frame in any Util.java can be "a line you changed" in the one that I did change.

## 2027-01-07, a second review, of 25d2262
The code hasn't changed, so bugs 1 to 6 are still open, and the numbers go on from there. I looked at moved tests with parameters, skips that name another test, the scope of a group, and leads. I ran about 80 hand-written pairs, and reports from two real runners: `cargo test` and CPython's `python -m test --junit-xml`. I also tried a real Go panic, ten forms of git's output, 6,000 random pairs with damaged diffs and odd frames, pipes, a loop of links, a folder of 30,000 reports, and messages of several megabytes. Nothing crashed or hung. Other runners' messages below are written by hand.

### Bugs, worst first
They were run as above, with a `<testsuites>` around each side.

**7. A moved test isn't followed if its title is like another's but for a number.** An old failure is then called new, and a break can be hidden.

    main:  <testsuite name="users"><testcase name="returns 200"/><testcase name="returns 404"><failure message="no route"/></testcase></testsuite>
    yours: <testsuite name="users"><testcase name="returns 200"/></testsuite>
           <testsuite name="errors"><testcase name="returns 404"><failure message="no route"/></testcase></testsuite>

- Right: Still failing, with exit code 0, as when the titles are `returns OK` and `returns Not Found`. SPEC.md says that moves are followed, and no other test in either build has this name.
- Seen: a new failure that's `not on main`, a test that has disappeared, and exit code 1. Moving a passing one gives 4, and so does moving `adds[usd]` away from `adds[1]`.

Here I delete the failing test, move `returns 200` and break it, and add `returns 201`:

    main:  <testsuite name="users"><testcase name="returns 404"><failure message="expected 1 to equal 2"/></testcase></testsuite>
           <testsuite name="orders"><testcase name="returns 200"/></testsuite>
    yours: <testsuite name="users"><testcase name="returns 200"><failure message="expected 3 to equal 4"/></testcase></testsuite>
           <testsuite name="orders"><testcase name="returns 201"/></testsuite>

- Right: a new failure, with exit code 1, by rules 4 and 5. Each build has just one `returns 200`, which passed and now fails.
- Seen: "No new failures.", `users > returns 200  (was returns 404)`, and exit code 0.

**8. `Error: 404` and `Error: 500` count as one failure.** JavaScript's `throw new Error(res.status)` gives these.

    main:  <testsuite name="s"><testcase name="t"><failure message="Error: 404"/></testcase></testsuite>
    yours: the same, with 500

- Right: Failing differently, with exit code 4, as for `error: 404`, `Error 404` and `Upload Error: 404`. README.md says that a number is kept after `error`, in any case.
- Seen: Still failing, which is only counted, and exit code 0. As new failures in one suite, the two are one group, headed `Error: <value>`.

**9. Bare assertions in unrelated files and suites are "1 likely cause".** NOTES.md says that they're only grouped within the file or suite where they failed. Each row is two new failures, in two suites, that should be two groups and were one.

| Messages | Traces | Seen |
|-|-|-|
| `3 != 4` and `0 != 1` | `File "cart/tests.py", line 4` and `File "users/tests.py", line 4`, as in any Django project | `2 failed in tests.py` |
| `Failed`, in both | `handler_test.go:3: got 3, want 4` in shop/cart, and `handler_test.go:9: got 0, want 1` in shop/users | `2 failed in handler_test.go` |
| `expected: <3> but was: <4>`, in both | `at app//org.junit.jupiter.api.AssertionUtils.fail(AssertionUtils.java:55)`, as Gradle writes it, above a frame in CartTest.java or TaxTest.java | `2 failed in AssertionUtils.java` |
| `Lists differ: [1] != [2]` and `Lists differ: [7] != [9]` | cart/test_cart.py and users/test_users.py | `2 failed` |
| `assert Decimal('3') == Decimal('4')` and `assert Decimal('9') == Decimal('1')` | None | `2 failed` |

The first row is two groups if the files have different last names, and the third is two without `app//`.

**10. A changed number isn't followed if it gains a sign, a point or a comma.**

    main:  <testsuite name="s"><testcase name="rounds 1"/><testcase name="rounds 2"/></testsuite>
    yours: <testsuite name="s"><testcase name="rounds 1"/><testcase name="rounds 2.5"/></testsuite>

- Right: `rounds 2.5  (was rounds 2)`, with exit code 0, as for `rounds 3`. NOTES.md says that a name's numbers are its parameters, and that changed cases are paired in order if both builds have as many left.
- Seen: `rounds 2` has disappeared, and the exit code is 4. The same goes for 2 to -2, and 999 to 1,000. If the case fails with one message in both builds, it's a new failure, with exit code 1.

**11. A skipped test is blamed on the wrong failure, or on none, though its reason names the right one.** The reason is in PHPUnit's words.

    main:  <testsuite name="UserTest"><testcase name="testCreate"/></testsuite>
           <testsuite name="OrderTest"><testcase name="testCreate"><failure message="old bug"/></testcase><testcase name="testPay"/></testsuite>
    yours: <testsuite name="UserTest"><testcase name="testCreate"><failure message="db down"/></testcase></testsuite>
           <testsuite name="OrderTest"><testcase name="testCreate"><failure message="old bug"/></testcase>
           <testcase name="testPay"><skipped message='This test depends on "UserTest::testCreate" to pass'/></testcase></testsuite>

- Right: blocked by `UserTest > testCreate`, which is my doing.
- Seen: `By OrderTest > testCreate  (old bug)`, so main seems to be at fault.

NOTES.md says that a test is blocked if its reason says "depend" or "fail" and names a failed test. Each of these was Newly skipped instead:
- `OrderTest > testCreate` itself, with the reason above.
- `test_pay depends on tests/test_a.py::test_login[admin]`, where `test_login[admin]` failed.
- `depends on test_gpu, test_login`, where `test_gpu` is skipped in both builds and `test_login` failed.
- `signs in failed`, where `signs in` failed.

**12. unittest's bare assertion on two strings isn't known as one.** Its form is from a real report.

    main:  <testsuite name="s"><testcase name="t"><failure message="AssertionError: 'Ann' != 'Bo'"/></testcase></testsuite>
    yours: the same, with 'Cy' for 'Bo'

- Right: Still failing, with exit code 0, as for pytest's `assert 'Ann' == 'Bo'`. NOTES.md says that two bare assertions that differ only in their values count as the same message.
- Seen: Failing differently, with exit code 4. Two such new failures in one file are also two causes.

**13. With `--diff`, a library's frame is "a line you changed", and my own frame is passed over.** README.md says that libraries' frames are left out, and that a lead is the innermost frame on one of my lines.
- A Go test panics in `strings.Repeat`, so its real trace has Go's own src/strings/strings.go:628. The diff adds lines 2 to 901, all comments, to my strings.go at the project's top. Right: no lead, since the trace never enters that file (rule 11). Seen: `At strings.go:628, a line you changed`.
- The diff adds line 5 of tree_test.go, and the trace is `tree_test.go:5: bad node: 3`. Right: `At tree_test.go:5, a line you changed`, as with `bad leaf: 3`. Seen: no lead.
- A frame in src/cart.py has a lead in a checkout called shop, but none in one called gems or lib/python-shop.

### For the owner to decide
These are known limits, or could be deliberate. I saw each one.

Still failing, with exit code 0, though the failure changed:
- `cargo test` puts a panic's text in `<system-out>`, which isn't read. So a wrong total that became an index out of bounds is unchanged, and unrelated panics in one module are one cause, `assert`.
- PHPUnit begins each failure with the test's name, so a failed assertion that became `PDOException: no such table` is unchanged.
- A test keeps its old `<failure>`, and gains a second one, as GoogleTest's `EXPECT_` checks can.
- 404 becomes 500 in `expected status 200, got 404`, or in Spring's `Status expected:<200> but was:<404>`, though that's caught in unittest's `404 != 200`. Two new failures with those two statuses are also one group.
- `KeyError: 'address1'` becomes `'address2'`, `'2fa_secret'` becomes `'3ds_secret'`, or `exited with code -11` becomes `-9`.
- Jest's `expect(received).resolves` is rejected with another error.

Others:
- Deleting `users > returns 404` gives exit code 0 if I also add an unrelated `tax > returns "x" (eu)`, which is shown as its successor.
- An id with few digits isn't stripped, so `no customer cus_NffrFeUfNV2Hib` fails differently when the id changes.
- My own src/vendor/orders.js is taken for a library, so it gives no lead.
- In a folder, XML that isn't JUnit stops the run if its DOCTYPE has declarations.
- Giving one more parameter to 10,000 cases that each have 200 words in their name took 76 seconds. With 20,000 cases of 20 words it took 4.
