// Texts that are one slip away from a tolerance. In a form, T stands for a term.

import ../tolerance

// Whether the form may follow a nominal. This shares nothing with the parser.
fn is_allowed(form: Str) -> Bool {
  var reduced = form.replace("+/-", "±")
  while reduced.contains("(T+T") { reduced = reduced.replace("(T+T", "(T") }
  reduced = reduced.replace("(T)", "A").replace("T", "A")
  reduced == "±A" or reduced == "+A/-A"
}

// Every form that has one mark more, fewer or changed.
fn slips(form: Str) -> List<Text> {
  marks = form.char_list().map(mark => "{mark}")
  var slipped = List<Text>()
  for at in 0..=marks.size {
    for mark in ["", "T", "+", "-", "/", "±", "(", ")"] {
      before = marks[..at].join("")
      slipped.push("{before}{mark}{marks[at..].join("")}")
      if at < marks.size { slipped.push("{before}{mark}{marks[at + 1..].join("")}") }
    }
  }

  slipped
}

test "a slip in the marks is refused, unless it makes another tolerance" {
  term = each("1%", " 1E+0 mV ")
  for form in slips(each("±T", "+/-(T)", "±(T+T+T)", "+T/-T", "+(T+T)/-(T+T)")) {
    text = "5 V{form.replace("T", term)}"
    if is_allowed(form) {
      expect tolerance.parse(text) succeeds
    } else {
      expect tolerance.parse(text) fails _
    }
  }
}
