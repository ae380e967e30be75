// Why a chart's passages, one after another, are what a player reads.
part of road_map

spec fn is_in(bar: Int, span: Span) -> Bool { span.first <= bar < span.end }

spec fn is_in_passage(bar: Int, passage: Passage) -> Bool {
  is_in(bar, passage.body) or any ending in passage.endings { is_in(bar, ending) }
}

// The bars of a passage's first few passes.
spec fn passes(body: Span, endings: [Span], count: Int) -> [Int] {
  if not (0 < count <= endings.size) { return [] }
  ending = endings[count - 1]
  passes(body, endings, count - 1)
    + range_list(body.first, body.end)
    + range_list(ending.first, ending.end)
}

// Whether the first sign from `at` on is a |:, if there's any. Another would belong to the repeat
// before.
spec fn is_fresh_start(bars: [Bar], at: Int) -> Bool {
  decreases bars.size - at

  if not (0 <= at < bars.size) { return true }
  bars[at].opens_repeat or (not has_sign(bars[at]) and is_fresh_start(bars, at + 1))
}

// Whether a player who starts at `first` plays this passage, and then starts afresh after it.
spec fn is_read_as(bars: [Bar], first: Int, body: Span, endings: [Span]) -> Bool {
  endings.last() is some(last)
    and first < last.end <= bars.size
    and if is_fresh_start(bars, last.end) {
      read_from(bars, first) == passes(body, endings, endings.size) + read_from(bars, last.end)
    } else {
      true
    }
}

// Whether these bars have no sign, apart from a |: on the first.
spec fn is_straight(bars: [Bar], first: Int, end: Int) -> Bool {
  0 <= first <= end <= bars.size and every at in first..end {
    bars[at].ending.is_empty()
      and not bars[at].closes_repeat
      and (at == first or not bars[at].opens_repeat)
  }
}

proof fn reads_straight(bars: [Bar], at: Int, end: Int, top: Int, pass: Pass, bracket: [Pass]) {
  require 0 <= top <= at and is_straight(bars, at, end)
  require at == top or at == end or not bars[at].opens_repeat
  require bracket.is_empty() or bracket.has(pass)
  decreases end - at

  claim read_on(bars, at, top, pass, bracket)
    == range_list(at, end) + read_on(bars, end, top, pass, bracket)

  if at < end { reads_straight(bars, at + 1, end, top, pass, bracket) }
}

// Past a repeat, it no longer matters which pass the player was on.
proof fn leaves_the_repeat(bars: [Bar], at: Int, top: Int, pass: Pass, bracket: [Pass]) {
  require 0 <= top < at and is_fresh_start(bars, at)
  require bracket.is_empty() or bracket.has(pass)
  decreases bars.size - at

  claim read_on(bars, at, top, pass, bracket) == read_from(bars, at)

  if at < bars.size and not bars[at].opens_repeat {
    leaves_the_repeat(bars, at + 1, top, pass, bracket)
    leaves_the_repeat(bars, at + 1, at, 1, [])
  }
}

proof fn reads_single_bar(bars: [Bar], body: Span, endings: [Span]) {
  require body.first + 1 == body.end <= bars.size and not has_sign(bars[body.first])
  require endings.size == 1 and endings[0].first == body.end and endings[0].end == body.end

  claim is_read_as(bars, body.first, body, endings)

  if is_fresh_start(bars, body.end) { leaves_the_repeat(bars, body.end, body.first, 1, []) }
}

// After `count` passes of a repeat with no endings, the player is back at its top, or else past it.
proof fn reads_plain_passes(bars: [Bar], body: Span, endings: [Span], count: Pass) {
  require body.end <= bars.size and is_straight(bars, body.first, body.end - 1)

  spec last = bars[body.end - 1]

  require last.closes_repeat
    and last.ending.is_empty()
    and (body.first == body.end - 1 or not last.opens_repeat)
  require count <= endings.size and endings.size == (last.times else 2)
  require every ending in endings { ending.first == body.end and ending.end == body.end }

  claim not is_fresh_start(bars, body.end)
    or read_from(bars, body.first)
      == passes(body, endings, count)
        + if count < endings.size {
          read_on(bars, body.first, body.first, count + 1, [])
        } else {
          read_from(bars, body.end)
        }

  if count > 1 { reads_plain_passes(bars, body, endings, count - 1) }
  reads_straight(bars, body.first, body.end - 1, body.first, count, [])
  if is_fresh_start(bars, body.end) { leaves_the_repeat(bars, body.end, body.first, count, []) }
}

// Whether `span` begins under this pass's number, and has no sign between its bars.
spec fn is_ending(bars: [Bar], span: Span, pass: Pass) -> Bool {
  span.first < span.end <= bars.size
    and bars[span.first].ending.has(pass)
    and every at in span.first + 1..span.end {
      bars[at].ending.is_empty() and not bars[at - 1].closes_repeat
    }
}

// Whether `endings` has the ending for each pass, out of those that are written from `first` on.
spec fn are_endings(bars: [Bar], first: Int, endings: [Span]) -> Bool {
  endings.last() is some(last)
    and 0 <= first < last.end <= bars.size
    and endings.size <= 99
    and (every at in first + 1..last.end { not bars[at].opens_repeat })
    and (every index, span in endings {
      first <= span.first
        and span.end <= last.end
        and is_ending(bars, span, index + 1)
        and (index == endings.size - 1 or bars[span.end - 1].closes_repeat)
    })
    and every at in first..last.end {
      every pass in bars[at].ending { pass <= endings.size and endings[pass - 1].first == at }
    }
}

// Whether `by_pass` has each ending that begins in these bars, under each of its numbers.
spec fn has_endings_up_to(bars: [Bar], first: Size, end: Size, by_pass: Map<Pass, Span>) -> Bool {
  every at in first..min(end, bars.size) {
    every pass in bars[at].ending { by_pass.get(pass) is some(span) and span.first == at }
  }
}

proof fn skips_other_endings(
  bars: [Bar],
  at: Int,
  own: Int,
  top: Int,
  pass: Pass,
  bracket: [Pass],
) {
  require 0 <= top <= at <= own < bars.size and bars[own].ending.has(pass)
  require every other in at..own {
    not bars[other].ending.has(pass) and (other == top or not bars[other].opens_repeat)
  }

  require not bars[at].ending.is_empty() or not (bracket.is_empty() or bracket.has(pass))
  decreases own - at

  claim read_on(bars, at, top, pass, bracket) == read_on(bars, own, top, pass, [])

  if at < own {
    skips_other_endings(
      bars,
      at + 1,
      own,
      top,
      pass,
      if bars[at].ending.is_empty() { bracket } else { bars[at].ending },
    )
  }
}

proof fn reads_ending(bars: [Bar], span: Span, top: Int, pass: Pass) {
  require 0 <= top <= span.first and is_ending(bars, span, pass)
  require every at in top + 1..span.end { not bars[at].opens_repeat }

  claim read_on(bars, span.first, top, pass, [])
    == range_list(span.first, span.end)
      + if bars[span.end - 1].closes_repeat and pass < 99 and has_ending(bars, top, pass + 1) {
        read_on(bars, top, top, pass + 1, [])
      } else {
        read_on(bars, span.end, top, pass, bars[span.first].ending)
      }

  if span.first + 1 < span.end {
    reads_straight(bars, span.first + 1, span.end - 1, top, pass, bars[span.first].ending)
  }
}

proof fn sees_endings_up_to(bars: [Bar], at: Int, end: Int, pass: Pass) {
  require 0 <= at < end <= bars.size and is_fresh_start(bars, end)
  require every later in at + 1..end { not bars[later].opens_repeat }
  decreases bars.size - at

  claim has_ending(bars, at, pass) == any found in at..end { bars[found].ending.has(pass) }

  if at + 1 < bars.size and not bars[at + 1].opens_repeat {
    sees_endings_up_to(bars, at + 1, max(end, at + 2), pass)
  }
}

// After `count` passes of a repeat with endings, the player is back at its top, or else past it.
proof fn reads_passes_with_endings(bars: [Bar], body: Span, endings: [Span], count: Pass) {
  require is_straight(bars, body.first, body.end) and are_endings(bars, body.end, endings)
  require not bars[body.end].ending.is_empty()
    and (body.first == body.end or not bars[body.end].opens_repeat)

  spec end = endings[endings.size - 1].end

  require count <= endings.size

  claim not is_fresh_start(bars, end)
    or read_from(bars, body.first)
      == passes(body, endings, count)
        + if count < endings.size {
          read_on(bars, body.first, body.first, count + 1, [])
        } else {
          read_from(bars, end)
        }

  if not is_fresh_start(bars, end) { return }
  (top, own) = (body.first, endings[count - 1])
  if count > 1 { reads_passes_with_endings(bars, body, endings, count - 1) }
  reads_straight(bars, top, body.end, top, count, [])
  skips_other_endings(bars, body.end, own.first, top, count, [])
  reads_ending(bars, own, top, count)
  if count < 99 { sees_endings_up_to(bars, top, end, count + 1) }

  // The player goes back after every pass but the last.
  prove (count < 99 and has_ending(bars, top, count + 1)) == (count < endings.size)
  leaves_the_repeat(bars, end, top, count, bars[own.first].ending)
}
