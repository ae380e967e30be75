// What a band plays from a chart, for claims to compare the code with. None of this is built.
//
// It reads a bar at a time, as a player does, and shares no code with road_map.stet, which takes a
// repeat apart first. Keep the two separate, so that one slip can't change both.
import ./chart { Bar, Chart, Pass, Slot }
import ./chord { Detail }
import ./progression { Sound, in_detail, start_of_change, without_holds }

// The bars that are played from `at` on. The player is on this `pass` through a repeat that begins
// at `top`, and `bracket` has the numbers of the last ending that began on the way, if any.
pub spec fn read_on(bars: [Bar], at: Int, top: Int, pass: Pass, bracket: [Pass]) -> [Int] {
  decreases (bars.size - top, 99 - pass, bars.size - at)

  if not (0 <= top <= at < bars.size) { return [] }
  bar = bars[at]
  if bar.opens_repeat and at > top { return read_on(bars, at, at, 1, []) }
  ending: [Pass] = if bar.ending.is_empty() { bracket } else { bar.ending }
  if not ending.is_empty() and not ending.has(pass) {
    return read_on(bars, at + 1, top, pass, ending)
  }

  has_next_pass = if ending.is_empty() {
    pass < (bar.times else 2)
  } else {
    pass < 99 and has_ending(bars, top, pass + 1)
  }

  if bar.closes_repeat and has_next_pass { return [at] + read_on(bars, top, top, pass + 1, []) }
  [at] + read_on(bars, at + 1, top, pass, ending)
}

// Whether there's an ending for this pass from `at` on, before another repeat opens.
pub spec fn has_ending(bars: [Bar], at: Int, pass: Pass) -> Bool {
  decreases bars.size - at

  if not (0 <= at < bars.size) { return false }
  bars[at].ending.has(pass)
    or (at + 1 < bars.size and not bars[at + 1].opens_repeat and has_ending(bars, at + 1, pass))
}

// The bars that are played if the band starts at `first`.
pub spec fn read_from(bars: [Bar], first: Int) -> [Int] { read_on(bars, first, first, 1, []) }

// A form plays a section as if it were a chart of its own.
pub spec fn read_section(chart: Chart, index: Int) -> [Int] {
  first = chart.sections.get(index)?.first_bar else return []
  end = chart.sections.get(index + 1)?.first_bar else chart.bars.size
  if not (first <= end <= chart.bars.size) { return [] }
  read_from(chart.bars[first..end], 0).map(bar => first + bar)
}

// The bars of the sections with these names, one after another.
pub spec fn read_form(chart: Chart, names: [Text]) -> [Int] {
  name = names.last() else return []
  index = chart.sections.find_where(section => section.name == name) else return []
  read_form(chart, names[..names.size - 1]) + read_section(chart, index)
}

// The index of each bar that's played, in order.
pub spec fn bars_played(chart: Chart) -> [Int] {
  if chart.form is some(form) { read_form(chart, form.names) } else { read_from(chart.bars, 0) }
}

// A sound, and the slot that the band is reading as it plays it. `step` counts the bars played
// before.
pub spec data Heard { step: Int, bar: Int, slot: Int, sound: Sound }

// All that's been heard once these slots of a bar have been played, after `before`.
pub spec fn after_slots(before: [Heard], step: Int, bar: Int, slots: [Slot]) -> [Heard] {
  written = slots.last() else return before
  slot = slots.size - 1
  so_far = after_slots(before, step, bar, slots[..slot])
  sounds: [Sound] = match written {
    :chord(chord) => [some(chord.harmony())]
    :no_chord => [none]
    :hold => if so_far.last() is some(held) { [held.sound] } else { [] }
    :last_bar => before.filter(heard => heard.step == step - 1).map(heard => heard.sound)
  }

  so_far + sounds.map(sound => Heard { step, bar, slot, sound })
}

// All that's heard if the bars are played in this order.
pub spec fn heard_in(bars: [Bar], order: [Int]) -> [Heard] {
  bar = order.last() else return []
  written = bars.get(bar) else return []
  step = order.size - 1
  after_slots(heard_in(bars, order[..step]), step, bar, written.slots)
}

pub spec fn performance_of(chart: Chart) -> [Heard] { heard_in(chart.bars, bars_played(chart)) }

pub spec fn sounds_of(chart: Chart, detail: Detail) -> [Sound] {
  in_detail(performance_of(chart).map(heard => heard.sound), detail)
}

// All that's heard from the start of one change until the start of a later one, or the tune's end.
pub spec fn heard_during(chart: Chart, detail: Detail, first: Size, end: Size) -> [Heard] {
  from = start_of_change(sounds_of(chart, detail), first)
  until = start_of_change(sounds_of(chart, detail), end)
  performance_of(chart)[from..max(from, until)]
}
