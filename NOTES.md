# Notes

## Rules that must always hold
README.md's limits give the cases where a guess can still defeat one of these.

1. Every listing in a report counts toward exactly one test, and every test from either build lands in exactly one category.
2. A test that both passed and failed within one build is called flaky, and no other test is.
3. A failing test that was removed or skipped is never reported as fixed, and nor is a name that may give only a position. Only a setup step can be fixed without being listed in my build. That takes more than a guess that it's a step, and never happens if its suite was deleted or skipped.
4. A test that only passed on main, and only failed in my build, is a new failure. A namesake that passes in the same report doesn't hide it, even if I rename their suite. Nor does any move, if the test has a title of its own that isn't like a setup step's. If a renamed suite is too unlike the old one to follow, a broken namesake is called flaky, but the old tests have disappeared, so the exit code isn't 0.
5. I'm never told that all is well when a test that passed on main didn't pass in my build. Nor am I when nothing failed on main and my reports count a failure, "todo" and flaky tests aside.
6. A build that only mends a setup step, so that its tests run and pass, exits with 0. That gives way to rule 3, and the code is 4, if the step is no longer listed and:
    - it isn't a whole suite's failure, and isn't named exactly as a runner writes it
    - it's a namesake, may be named by its position, or is in a file whose pairing is in doubt
    - its suite was also renamed or moved, or the report puts its tests outside its suite or file, as with a root hook in Mocha
    - or each of its tests is named like a setup step or a teardown, or is in a suite that's inside the step's only by a dot and had a test run on main.
7. A report that's cut short or unreadable is refused, and never compared as if it were whole.
8. Bare assertions that failed at different paths never share a group, HTTP statuses and leads aside.
9. A diff that's accepted never changes a test's category or the exit code, and never splits a group, so each new failure is in exactly one.
10. I'm only told that I changed a line if the diff adds it, and the failure's own trace names it.

## Other rules that a user would notice
- If a test is flaky on main, and then fails, is skipped or is gone in your build, the report says what became of it, and the exit code isn't 0.
- Within one build, /ci/1/a.js and /ci/2/a.js are two files, so a retry in another checkout isn't seen as a retry.
- A listing that passed on a retry inside it has passed, so another listing after it makes the name shared.
- Spaces at a title's ends are part of it, but aren't printed, so a title of only spaces prints as nothing. They don't count when a skip's reason names the test, or when a name is tested for a position.
- A namesake that's left over is never paired with a test of another name, even one whose title really ends in " #2".
- A test that was skipped in one attempt and ran in another is judged by the attempts that ran.
- A test marked "todo" by Node's runner is skipped, even if it failed.
- Two absolute paths are one file if they end in the same names, and no other path in either build does, or else if they differ just as most such pairs do. That file is then shown by your path. A test that goes to any other file has moved. The last name alone carries a shared name from one build to the other, unless both have the test's file.
- A failing test that's new, or was skipped on main, is a new failure.
- A test that fails in both builds with different messages is a new failure if its pair is only a guess. Two known bare assertions that differ only in their values count as the same message.
- Temporary paths count as one in a message, since scratch files have random names, so /tmp/a.json is the same as /tmp/b.json. /tmp/ci/a.json is also the same as /home/me/a.json.
- A name's parameters are its numbers, without any sign, point or comma, and whatever is in brackets or quotes. Changed cases are paired by their likeness, and then in order if both builds have as many left.
- A GoogleTest case's type or value isn't added to its name if it's printed as an address or as raw bytes.
- Namesakes count as one test when a title is followed. A test that also changed its parameters or style is followed to an unrelated suite only if no other test in either build has its name, its own cases aside.
- A renamed test or suite has to share three fifths of its words with the old one, and a tie pairs nothing. A word that more than 100 unpaired names share isn't enough to suggest a pair.
- A test's first failure gives its cause, and the innermost "Caused by" is used if there is one.
- A title of only spaces may be a setup step's. A step counts as a test, and one that passed on a retry still blocks tests.
- A suite that's inside a step's only by a dot ran on main if a test in it or its nested suites did, or one that was followed there from another name or place.
- Node doesn't list a failed `before` hook, so the tests that it canceled are one group of new failures.
- A test that was also skipped on main isn't blocked. If a skip's reason gives a shared name, the first of those tests that failed is blamed.
- The line that names a blocker gives its file too, if it prints like another test.
- In a folder, every .xml file at any depth is read. The run stops for one that's empty or damaged, or isn't JUnit but has a `<testcase>`, for a link that leads outside, and for a folder with no report.
- If one build's report or folder is inside the other's folder, the run stops, since it would count toward both. A build may be compared with itself.
- A report is refused if it has a `<testcase>` at any depth inside another, or inside a suite's own failure, whatever became of that test.
- A report with no tests is accepted, and the other build's tests are then new or gone.
- If the reader of the output stops early, the exit code is still the verdict.
- Text around a diff's files, such as the message that `git show` prints, is passed over. A diff of only blank lines is empty. A merge's combined diff is refused, and so is a hunk with more lines than its header counts.
- A file that a diff both deletes and adds, as when a link becomes a file, is a changed file.
- When a path is fitted to a diff's files, `.` and doubled slashes don't count as names.
- A frame's path may have spaces or parentheses, and a file: URL is decoded. If an "at" frame has no parentheses around its path, the path begins at the first word with a slash, so `at my cart.js:1:2` is read as cart.js.
- For a lead, a trace is Python's if it has a `File "..."` frame or one in a .py file, and its last frame doesn't begin with "at".
- A test's file is fitted among all of the diff's files, so one that was only renamed can win, and then there's no note. It's the path in your report, or in main's if only main lists the test.
