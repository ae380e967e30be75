// The order in which a chart's bars are played.
import ./chart { Bar, Chart, Form, Mistake, Pass }

// The bars from `first` up to, but not including, `end`.
data Span { first: Size, end: Size }

// Bars that are played once for each item of `endings`, and followed each time by that ending. A
// plain repeat's endings are empty, and a bar outside any repeat has one empty ending.
data Passage { body: Span, endings: List<Span> }

// Returns the index of each bar that's played, in order.
pub fn play_order(chart: Chart) -> List<Size> {
  if chart.form is some(form) { return play_form(chart, form) }

  // A :| with no |: goes back to the top. After a second section begins, it's as likely that the
  // writer meant the top of that, so they have to say.
  first_section_end = chart.sections.first_where(section => section.first_bar > 0)?.first_bar
  play(chart.bars, first_section_end else chart.bars.size)
}

// With a form, each section is played whole, so a repeat has to stay inside its section.
fn play_form(chart: Chart, form: Form) -> List<Size> {
  if chart.sections.first()?.first_bar != 0 {
    fail mistake(chart.bars[0], "with a form, every bar has to be in a section")
  }

  var orders = Map<Text, List<Size>>()
  for index, section in chart.sections {
    if orders.has(section.name) {
      fail Mistake {
        line: section.line,
        message: "the form can't tell this {section.name} from the last",
      }
    }

    if not form.names.has(section.name) {
      fail Mistake { line: form.line, message: "the form leaves out section {section.name}" }
    }

    end = chart.sections.get(index + 1)?.first_bar else chart.bars.size
    order = play(chart.bars[section.first_bar..end], if index == 0 { end } else { 0 })
    orders[section.name] = order.map(bar => section.first_bar + bar)
  }

  var whole = List<Size>()
  for name in form.names {
    whole.extend(orders.get(name)
      else fail Mistake { line: form.line, message: "there's no section {name}" })
  }

  whole
}

// A repeat with no opening may go back to the first bar if its first sign is before `top_end`.
fn play(bars: [Bar], top_end: Size) -> List<Size> {
  var order = List<Size>(), at: Size = 0
  first_sign = bars[..top_end].first_where(bar => has_sign(bar))
  repeats_from_top = first_sign is some(bar) and not bar.opens_repeat
  while at < bars.size {
    is_repeat = bars[at].opens_repeat or (at == 0 and repeats_from_top)
    passage = if is_repeat { read_repeat(bars, at) } else { read_single_bar(bars, at) }
    for ending in passage.endings {
      for bar in passage.body.first..passage.body.end { order.push(bar) }
      for bar in ending.first..ending.end { order.push(bar) }
      at = max(at, ending.end)
    }
  }

  order
}

fn has_sign(bar: Bar) -> Bool {
  bar.opens_repeat or bar.closes_repeat or not bar.ending.is_empty()
}

fn mistake(bar: Bar, message: Str) -> Mistake { Mistake { line: bar.line, message } }

fn without_endings(body: Span, times: Pass) -> Passage {
  Passage { body, endings: List.filled(times, Span { first: body.end, end: body.end }) }
}

fn read_single_bar(bars: [Bar], at: Size) -> Passage {
  if has_sign(bars[at]) {
    fail mistake(bars[at], "there's no |: for this repeat to go back to")
  }

  without_endings(Span { first: at, end: at + 1 }, 1)
}

fn read_repeat(bars: [Bar], first: Size) -> Passage {
  for at in first..bars.size {
    bar = bars[at]
    if at > first and bar.opens_repeat { break }
    if not bar.ending.is_empty() {
      return Passage { body: Span { first, end: at }, endings: read_endings(bars, at) }
    }

    if bar.closes_repeat {
      return without_endings(Span { first, end: at + 1 }, bar.times else 2)
    }
  }

  fail mistake(bars[first], "this repeat has no :| to close it")
}

// Returns the ending for each pass of a repeat whose first ending begins at `first`.
fn read_endings(bars: [Bar], first: Size) -> List<Span> {
  var by_pass = Map<Int, Span>(), at = first
  loop {
    // An ending that doesn't go back runs into the music after it, so its first bar will do.
    closing = closing_bar(bars, at)
    span = Span { first: at, end: (closing else at) + 1 }
    for pass in bars[at].ending {
      if by_pass.has(pass) {
        fail mistake(bars[at], "there are two endings numbered {pass}")
      }

      by_pass[pass] = span
    }

    at = span.end
    is_another = bars.get(at) is some(next) and not next.ending.is_empty() and not next.opens_repeat
    if closing is none or not is_another { break }
  }

  var endings = List<Span>()
  for pass in 1..=max(by_pass.size, 2) {
    endings.push(by_pass.get(pass) else fail mistake(bars[first], "ending {pass} is missing"))
  }

  check_endings(bars, endings, at)
  endings
}

// Finds the :| of the ending that begins at `first`, if it has one.
fn closing_bar(bars: [Bar], first: Size) -> Size? {
  for at in first..bars.size {
    if at > first and (bars[at].opens_repeat or not bars[at].ending.is_empty()) { break }
    if bars[at].closes_repeat { return at }
  }

  none
}

// The signs and the numbers have to agree on which passes go back, and which goes on at `end`.
fn check_endings(bars: [Bar], endings: [Span], end: Size) {
  for index, ending in endings {
    first = bars[ending.first]
    last = bars[ending.end - 1]
    pass = index + 1
    if last.times is some(times) and times != endings.size {
      fail mistake(last, "this says x{times}, but has endings for {endings.size} passes")
    }

    if pass < endings.size {
      if not last.closes_repeat { fail mistake(first, "ending {pass} has no :| to go back") }
    } else if ending.end != end {
      fail mistake(first, "ending {pass} is played last, so it has to be written last")
    } else if last.closes_repeat and first.ending.size == 1 {
      fail mistake(last, "ending {pass} goes back, but there's no ending {pass + 1}")
    }
  }
}
