# Notes

## Open questions about the spec
- **Which format do results come in?** The spec names none. The program reads JUnit XML, which nearly every test runner can write, and which has retries, nested suites and messages.
- **What is a test that's flaky on main, and then fails, is skipped or is gone in your build?** The spec says that it's called flaky and has one category, so it's flaky. That could hide a real break, so the report says what became of it, and the exit code isn't 0.
- **Is a failing test fixed if it passes under another name, in another suite or with other parameters?** Such a pair is a guess, and a wrong guess would call a removed test fixed. So it has a category of its own, "passing after a change", and never counts as fixed.

## Rules that must always hold
1. Every test from either build lands in exactly one category.
2. A test that both passed and failed within one build is called flaky, and no other test is.
3. A failing test that was removed or skipped is never reported as fixed.
4. A test that only passed on main, and only failed in my build, is reported as a new failure.
5. I'm never told that all is well when a test that passed on main didn't pass in my build.
6. A report that's cut short or unreadable is refused, and never compared as if it were whole.
