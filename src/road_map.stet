// The order in which a chart's bars are played.
part proofs/road_map

import ./chart { Bar, Chart, Form, Mistake, Pass, max_chords_played, too_long }
import ./performance { bars_played, has_ending, read_form, read_from, read_on, read_section }

// The bars from `first` up to, but not including, `end`.
data Span { first: Size, end: Size }

// Bars that are played once for each item of `endings`, and followed each time by that ending. A
// plain repeat's endings are empty, and a bar outside any repeat has one empty ending.
data Passage { body: Span, endings: List<Span> } where not endings.is_empty()

// Returns the index of each bar that's played, in order.
pub fn play_order(chart: Chart) -> List<Size> {
  claim if succeeds { result == bars_played(chart) }

  // No bar that's written is hidden from a search.
  claim if succeeds {
    every bar in 0..chart.bars.size { result.has(bar) }
  }

  if chart.form is some(form) { return play_form(chart, form) }

  // A :| with no |: goes back to the top. After a second section begins, it's as likely that the
  // writer meant the top of that, so they have to say.
  first_section_end = chart.sections.first_where(section => section.first_bar > 0)?.first_bar
  play(chart.bars, first_section_end else chart.bars.size)
}

// With a form, each section is played whole, so a repeat has to stay inside its section.
fn play_form(chart: Chart, form: Form) -> List<Size> {
  claim if succeeds { result == read_form(chart, form.names) }
  claim if succeeds { result.size <= max_chords_played }
  claim if succeeds {
    every bar in 0..chart.bars.size { result.has(bar) }
  }

  if chart.sections.first()?.first_bar != 0 {
    fail mistake(chart.bars[0], "with a form, every bar has to be in a section")
  }

  var orders = Map<Text, List<Size>>()
  for index, section in chart.sections {
    invariant every done in 0..index {
      orders.get(chart.sections[done].name) is some(its) and its == read_section(chart, done)
    }

    invariant every bar in 0..(chart.sections.get(index)?.first_bar else chart.bars.size) {
      any done in 0..index { read_section(chart, done).has(bar) }
    }

    invariant every done in 0..index { form.names.has(chart.sections[done].name) }

    invariant every name, _ in orders {
      any named in chart.sections { named.name == name }
    }

    if orders.has(section.name) {
      fail Mistake {
        line: section.line,
        message: "the form can't tell this {section.name} from the last",
      }
    }

    if not form.names.has(section.name) {
      fail Mistake { line: form.line, message: "the form leaves out section {section.name}" }
    }

    end = chart.sections.get(index + 1)?.first_bar else chart.bars.size
    order = play(chart.bars[section.first_bar..end], if index == 0 { end } else { 0 })
    orders[section.name] = order.map(bar => section.first_bar + bar)
    prove every bar in section.first_bar..end { read_section(chart, index).has(bar) } by {
      prove order.has(bar - section.first_bar)
    }
  }

  var whole = List<Size>()
  for index, name in form.names {
    invariant whole == read_form(chart, form.names[..index])
    invariant every done in form.names[..index] {
      orders.get(done) is some(its) and every bar in its { whole.has(bar) }
    }

    whole.extend(orders.get(name)
      else fail Mistake { line: form.line, message: "there's no section {name}" })
    if whole.size > max_chords_played { fail too_long(form.line) }
  }

  whole
}

// A repeat with no opening may go back to the first bar if its first sign is before `top_end`.
fn play(bars: [Bar], top_end: Size) -> List<Size> {
  claim if succeeds { result == read_from(bars, 0) }
  claim if succeeds {
    every bar in 0..bars.size { result.has(bar) }
  }

  var order = List<Size>(), at: Size = 0
  first_sign = bars[..top_end].first_where(bar => has_sign(bar))
  repeats_from_top = first_sign is some(bar) and not bar.opens_repeat
  while at < bars.size {
    invariant if at == 0 or is_fresh_start(bars, at) {
      read_from(bars, 0) == order + read_from(bars, at)
    }

    invariant every bar in 0..at { order.has(bar) }

    is_repeat = bars[at].opens_repeat or (at == 0 and repeats_from_top)
    passage = if is_repeat { read_repeat(bars, at) } else { read_single_bar(bars, at) }
    passage.play(edit order)
    at = passage.end()
  }

  order
}

fn Passage.end(self) -> Size { @endings[@endings.size - 1].end }

fn Passage.play(self, edit order: List<Size>) {
  claim order == old order + passes(@body, @endings, @endings.size)
  claim every bar: Size {
    if is_in_passage(bar, self) { order.has(bar) }
  }

  for index, ending in @endings {
    // Each pass adds the body, and then its own ending.
    invariant order == old order + passes(@body, @endings, index)
    invariant every done in @endings[..index] {
      every bar in done.first..done.end { order.has(bar) }
    }

    @body.play(edit order)
    ending.play(edit order)
  }
}

fn Span.play(self, edit order: List<Size>) {
  claim order == old order + range_list(@first, @end)
  claim every bar in @first..@end { order.has(bar) }

  for bar in @first..@end { order.push(bar) }
}

fn has_sign(bar: Bar) -> Bool {
  bar.opens_repeat or bar.closes_repeat or not bar.ending.is_empty()
}

fn mistake(bar: Bar, message: Str) -> Mistake { Mistake { line: bar.line, message } }

fn without_endings(body: Span, times: Pass) -> Passage {
  Passage { body, endings: List.filled(times, Span { first: body.end, end: body.end }) }
}

fn read_single_bar(bars: [Bar], at: Size) -> Passage {
  claim if succeeds { is_read_as(bars, at, result.body, result.endings) } by {
    reads_single_bar(bars, result.body, result.endings)
  }

  if has_sign(bars[at]) {
    fail mistake(bars[at], "there's no |: for this repeat to go back to")
  }

  without_endings(Span { first: at, end: at + 1 }, 1)
}

fn read_repeat(bars: [Bar], first: Size) -> Passage {
  claim if succeeds { is_read_as(bars, first, result.body, result.endings) }
  claim if succeeds {
    every bar in first..result.end() { is_in_passage(bar, result) }
  }

  for at in first..bars.size {
    bar = bars[at]
    if at > first and bar.opens_repeat { break }
    if not bar.ending.is_empty() {
      passage = Passage { body: Span { first, end: at }, endings: read_endings(bars, at) }
      proof reads_passes_with_endings(bars, passage.body, passage.endings, passage.endings.size)
      return passage
    }

    if bar.closes_repeat {
      passage = without_endings(Span { first, end: at + 1 }, bar.times else 2)
      proof reads_plain_passes(bars, passage.body, passage.endings, passage.endings.size)
      return passage
    }
  }

  fail mistake(bars[first], "this repeat has no :| to close it")
}

// Returns the ending for each pass of a repeat whose first ending begins at `first`.
fn read_endings(bars: [Bar], first: Size) -> List<Span> {
  require first < bars.size and not bars[first].ending.is_empty()

  claim if succeeds { are_endings(bars, first, result) }
  claim if succeeds {
    every bar in first..result[result.size - 1].end {
      any span in result { is_in(bar, span) }
    }
  }

  // An ending is there to be skipped, so no repeat is played with the same one every time.
  claim if succeeds {
    any span in result { span != result[0] }
  }

  var by_pass = Map<Pass, Span>(), last_pass: Pass = 2, at = first
  loop {
    invariant every bar in first..at {
      any _, span in by_pass { is_in(bar, span) }
    }

    invariant first <= at < bars.size and not bars[at].ending.is_empty()
    invariant every later in first + 1..=at { not bars[later].opens_repeat }
    invariant every pass, span in by_pass {
      pass <= last_pass and first <= span.first and span.end <= at and is_ending(bars, span, pass)
    }

    // An ending that doesn't go back runs into the music after it, so its first bar will do.
    closing = closing_bar(bars, at)
    span = Span { first: at, end: (closing else at) + 1 }
    for index, pass in bars[at].ending {
      invariant has_endings_up_to(bars, first, at, by_pass)
      invariant every bar in first..at {
        any _, its in by_pass { is_in(bar, its) }
      }

      invariant every earlier in bars[at].ending[..index] { by_pass.get(earlier) == span }
      invariant every other, its in by_pass {
        other <= last_pass
          and first <= its.first
          and its.end <= span.end
          and is_ending(bars, its, other)
      }

      if by_pass.has(pass) {
        fail mistake(bars[at], "there are two endings numbered {pass}")
      }

      by_pass[pass] = span
      last_pass = max(last_pass, pass)
    }

    at = span.end
    is_another = bars.get(at) is some(next) and not next.ending.is_empty() and not next.opens_repeat
    if closing is none or not is_another { break }
  }

  var endings = List<Span>()
  for pass in 1..last_pass + 1 {
    invariant endings.size == pass - 1
    invariant every index, span in endings { by_pass.get(index + 1) == span }

    endings.push(by_pass.get(pass) else fail mistake(bars[first], "ending {pass} is missing"))
  }

  check_endings(bars, endings, at)
  if endings.all(ending => ending == endings[0]) {
    fail mistake(bars[first], "ending {last_pass + 1} is missing")
  }

  endings
}

// Finds the :| of the ending that begins at `first`, if it has one.
fn closing_bar(bars: [Bar], first: Size) -> Size? {
  claim if result is some(last) {
    first <= last < bars.size and every at in first + 1..=last {
      bars[at].ending.is_empty() and not bars[at].opens_repeat and not bars[at - 1].closes_repeat
    }
  }

  for at in first..bars.size {
    if at > first and (bars[at].opens_repeat or not bars[at].ending.is_empty()) { break }
    if bars[at].closes_repeat { return at }
  }

  none
}

// The signs and the numbers have to agree on which passes go back, and which goes on at `end`.
fn check_endings(bars: [Bar], endings: [Span], end: Size) {
  for index, ending in endings {
    first = bars[ending.first]
    last = bars[ending.end - 1]
    pass = index + 1
    if last.times is some(times) and times != endings.size {
      fail mistake(last, "this says x{times}, but has endings for {endings.size} passes")
    }

    if pass < endings.size {
      if not last.closes_repeat { fail mistake(first, "ending {pass} has no :| to go back") }
    } else if ending.end != end {
      fail mistake(first, "ending {pass} is played last, so it has to be written last")
    } else if last.closes_repeat and first.ending.size == 1 {
      fail mistake(last, "ending {pass} goes back, but there's no ending {pass + 1}")
    }
  }
}
