// Describes a stretch of a tune in a line of text.
import ./chord { Chord, Detail }
import ./note { Pitch }
import ./tune { Beat, Stretch, Tune }

// Names the bars in the order that they're played, as in "7-8, 1 (2nd time)". A time is given if
// the stretch begins in a bar that's played more than once.
pub fn bar_numbers(tune: Tune, stretch: Stretch, detail: Detail) -> Text {
  bar_numbers_through(tune, [stretch], detail)
}

// The same, for stretches that are played one after another.
pub fn bar_numbers_through(tune: Tune, stretches: [Stretch], detail: Detail) -> Text {
  steps = stretches.flat_map(stretch => {
    beats = tune.beats_of(stretch, detail)
    copy tune.steps[beats[0].step..beats[beats.size - 1].step + 1]
  })

  var runs = List<Text>(), first = steps[0].bar
  for index, step in steps {
    next = steps.get(index + 1)?.bar
    if next == step.bar + 1 { continue }
    runs.push(if first == step.bar { "{first + 1}" } else { "{first + 1}-{step.bar + 1}" })
    first = next else break
  }

  is_replayed = tune.steps.count(step => step.bar == steps[0].bar) > 1
  runs.join(", ") + if is_replayed { " ({ordinal(steps[0].time)} time)" } else { "" }
}

table ordinal_suffix(tens: Int, units: Int) -> Str {
  1 | _ => "th"
  _ | 1 => "st"
  _ | 2 => "nd"
  _ | 3 => "rd"
  _ | _ => "th"
}

fn ordinal(number: Int) -> Text { "{number}{ordinal_suffix(number / 10 % 10, number % 10)}" }

// Spells out the chords bar by bar, as in "Dm7 | G7 G7b9 | C", with / and % filled in.
pub fn chord_names(tune: Tune, beats: [Beat], name_of: fn(Chord) -> Text) -> Text {
  var names = List<Text>()
  for index, beat in beats {
    if index > 0 and beats[index - 1].step != beat.step { names.push("|") }
    name = if tune.chord_on(beat) is some(chord) { name_of(chord) } else { "N.C." }
    if names.last() != name { names.push(name) }
  }

  names.join(" ")
}

// Says how far apart two keys are, by the shorter way.
pub fn distance(semitones: Pitch) -> Text {
  match semitones {
    0 => "same"
    1..=6 => "up {semitones}"
    else => "down {12 - semitones}"
  }
}
