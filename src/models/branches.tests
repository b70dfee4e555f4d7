// Small branches, each with a diff and some new failures, and a simple model of how those are
// printed. It follows README.md, and uses none of the real code.
import random

table Source | path: Str {
  cart       | "src/cart.py"
  twin       | "lib/cart.py"
}

table Message | text: Str {
  price       | "no price"
  stock       | "no stock"
  carrier     | "no carrier"
  coupon      | "no coupon"
}

type Dialect = node | python | java

type LineNumber = Int where 1 <= it <= 3
type BlockedCount = Int where 0 <= it <= 2

data Spot { source: Source, line: LineNumber }

// `spots` begins with the innermost frame.
data Break { message: Message, dialect: Dialect, spots: List<Spot>, blocked_count: BlockedCount }

// The diff replaces each line in `edits`.
pub data Branch { edits: List<Spot>, breaks: List<Break> }

pub fn Branch.draw(edit rng: random.Rng) -> Branch {
  edits = draw_spots(edit rng)
  breaks = List.filled_by(rng.below(7), _ => Break {
    message: Message.all[rng.below(Message.all.size)],
    dialect: Dialect.all[rng.below(Dialect.all.size)],
    spots: draw_spots(edit rng),
    blocked_count: rng.below(3),
  })

  Branch { edits, breaks }
}

fn draw_spots(edit rng: random.Rng) -> List<Spot> {
  List.filled_by(rng.below(4), _ => Spot {
    source: Source.all[rng.below(2)],
    line: 1 + rng.below(3),
  })
}

pub fn Branch.diff(self) -> Text {
  var diff = ""
  for source, spots in @edits.group_by(spot => spot.source) {
    diff.add("--- a/{source.path}\n+++ b/{source.path}\n@@ -1,3 +1,3 @@\n")
    for line in 1..=3 {
      diff.add(if spots.any(spot => spot.line == line) { "-a\n+b\n" } else { " a\n" })
    }
  }

  diff
}

// Each break is the setup step of a suite of its own, so that it can block tests.
pub fn Branch.suites(self, is_main: Bool) -> Text {
  var xml = ""
  for index, broken in @breaks {
    failure = if is_main {
      ""
    } else {
      "<error message='{broken.message.text}'>{broken.trace()}</error>"
    }

    xml.add("<testsuite name='s{index}'><testcase name='beforeAll'>{failure}</testcase>")
    for number in 0..broken.blocked_count {
      xml.add("<testcase name='t{number}'>{if is_main { "" } else { "<skipped/>" }}</testcase>")
    }

    xml.add("</testsuite>")
  }

  xml
}

fn Break.trace(self) -> Text {
  frames = @spots.map(spot => match @dialect {
    :python => "File \"/me/{spot.source.path}\", line {spot.line}, in f"
    :node | :java => "at f (/me/{spot.source.path}:{spot.line})"
  })

  match @dialect {
    :node => frames.join("\n")
    :python => frames.reversed().join("\n")
    :java => frames.reversed().join("\nCaused by: {@message.text}\n")
  }
}

fn Branch.lead(self, index: Int) -> Text? {
  spots = @breaks[index].spots
  if spots.first_where(spot => @edits.has(spot)) is some(mine) {
    return "At {mine.source.path}:{mine.line}, a line you changed"
  }

  near = try spots.first_where(spot => @edits.any(edited => edited.source == spot.source))
  "At {near.source.path}:{near.line}, in a file you changed"
}

// The positions of the breaks that have one message.
type Members = List<Int>

fn Branch.lead_line(self, group: Members) -> Text? {
  all_leads = group.filter_map(index => @lead(index))
  mine = all_leads.filter(lead => lead.ends_with("a line you changed"))
  choices = if mine.is_empty() { all_leads } else { mine }
  most = try choices.map(lead => choices.count(other => other == lead)).max()
  chosen = try choices.first_where(lead => choices.count(other => other == lead) == most)
  if most == group.size { chosen } else { "{chosen} ({most} of {group.size})" }
}

fn Branch.blocked_count(self, group: Members) -> Int {
  group.sum(index => @breaks[index].blocked_count)
}

fn Branch.weight(self, group: Members) -> Int { group.size + @blocked_count(group) }

fn Branch.are_joined(self, a: Members, b: Members) -> Bool {
  a == b or (@lead(a[0]) is not none and (a + b).all(index => @lead(index) == @lead(a[0])))
}

// The report's lines as far as the end of its new failures, without their spacing.
pub fn Branch.outline(self) -> List<Text> {
  if @breaks.is_empty() { return ["No new failures."] }
  positions: Members = List.filled_by(@breaks.size, index => index)
  groups =
    positions.group_by(index => @breaks[index].message).values().sorted_by(group => -@weight(group))
  joined = Set.of(groups.map(group => groups.filter(other => @are_joined(group, other)))).keys()
  var lines: List<Text> = [
    "Your build has {@breaks.size.with_noun("new failure")}, from {joined.size.with_noun("likely cause")}.",
    "NEW FAILURES ({@breaks.size})",
  ]
  for rank, parts in joined.sorted_by(each => -each.sum(group => @weight(group))) {
    for group in parts {
      message = @breaks[group[0]].message.text
      if group == parts[0] {
        lines.push("{rank + 1}. {message}")
        if @lead_line(group) is some(line) { lines.push(line) }
      } else {
        lines.push("Also: {message}")
      }

      blocked = @blocked_count(group)
      lines.push(
        "{group.size} failed{if blocked == 0 { "" } else { ", blocking {blocked} more" }}:"
      )
      lines += group.map(index => "- s{index} > beforeAll")
    }
  }

  lines
}

pub fn outline_of(report: Str) -> List<Text> {
  start = report.cut_text("\nALL TESTS").0.cut_text("\nBLOCKED").0
  start.lines().filter(line => not line.is_empty()).map(line => "{line.trim()}")
}
