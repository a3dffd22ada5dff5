import ./fixtures { gauge }

table Gap  | text: Str {
  single   | " "
  double   | "  "
  tab      | " \t"
  new_line | "\n"
  no_break | "\u{a0}"
}

test "tags and tasks are compared by their words, whatever space is around them" (
  gaps: (Gap, Gap, Gap, Gap),
) {
  (a, b, c, d) = (gaps.0.text, gaps.1.text, gaps.2.text, gaps.3.text)
  plain = Details { ..gauge("LT 1"), task: "Read the gauge" }
  spaced = Details { ..plain, tag: "LT{a}1{b}", task: "{a}Read{b}the{c}{d}gauge" }
  expect spaced.check_key() == plain.check_key()
  expect Details { ..spaced, tag: "LT1" }.check_key() != plain.check_key()
  expect Details { ..spaced, task: "Read{a}thegauge" }.check_key() != plain.check_key()
}
