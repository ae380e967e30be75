// A chart as the band plays it, from the first bar to the last.
import ./chart { Chart, Mistake, max_chords_played, too_long }
import ./chord { Chord, Detail }
import ./performance {
  Heard, after_slots, bars_played, heard_during, heard_in, performance_of, sounds_of,
}
import ./progression { Progression, Sound, has_in_any_key, without_holds }
import ./road_map

// A slot of a bar in the chart.
pub data Place { bar: Size, slot: Size }

// One playing of a bar. `time` is 1 for its first.
pub data Step { bar: Size, time: Size }

// One playing of a slot. `source` is where its chord is written, which is elsewhere for / and %.
pub data Beat { step: Size, slot: Size, source: Place }

// A run of a tune's changes, from `first` up to, but not including, `end`.
pub data Stretch { first: Size, end: Size } where first < end

pub type Tune {
  pub readonly chart: Chart,
  pub readonly steps: List<Step>,
  beats: List<Beat>,
  exact: Progression,
  simple: Progression,
}
  claim @steps.map(step => step.bar) == bars_played(@chart)
  claim as_heard(@chart, @steps, @beats) == performance_of(@chart)
  claim @exact.is_of(sounds_of(@chart, :exact)) and @simple.is_of(sounds_of(@chart, :simple))
  claim @beats.size <= max_chords_played

pub fn Tune.new(take chart: Chart) -> Tune {
  claim if succeeds { result.chart == old chart }

  var steps = List<Step>(), times = List.filled(chart.bars.size, 0)
  order = road_map.play_order(chart)
  for bar in order {
    times[bar] += 1
    steps.push(Step { bar, time: times[bar] })
  }

  beats = play_beats(chart, steps)
  sounds = beats.map(beat => written_chord(chart, beat.source)?.harmony())
  prove sounds == performance_of(chart).map(heard => heard.sound)
  exact = Progression.new(sounds, :exact)
  simple = Progression.new(sounds, :simple)
  Tune { chart, steps, beats, exact, simple }
}

// A / or a % refers to what was just played, which after a jump isn't what's written before it.
fn play_beats(chart: Chart, steps: [Step]) -> List<Beat> {
  spec order = steps.map(step => step.bar)
  claim if succeeds {
    as_heard(chart, steps, result) == heard_in(chart.bars, order)
  }

  var beats = List<Beat>(), last_bar_start: Size = 0
  for step, played in steps {
    invariant as_heard(chart, steps, beats) == heard_in(chart.bars, order[..step])
    invariant step_starts_at(beats, step - 1, last_bar_start)

    spec before = as_heard(chart, steps, beats)
    proof last_step_is_the_tail(before, step - 1, last_bar_start)
    bar = chart.bars[played.bar]
    start = beats.size
    for slot, written in bar.slots {
      invariant as_heard(chart, steps, beats)
        == after_slots(before, step, played.bar, bar.slots[..slot])
      invariant step_starts_at(beats, step, start)
        and as_heard(chart, steps, beats)[..start] == before

      if beats.is_empty() and written is :hold | :last_bar {
        fail Mistake { line: bar.line, message: "a tune can't start with / or %" }
      }

      spec so_far = beats
      match written {
        :chord(_) | :no_chord =>
          beats.push(Beat { step, slot, source: Place { bar: played.bar, slot } })
        :hold => beats.push(Beat { step, slot, source: beats[beats.size - 1].source })
        :last_bar => for earlier in last_bar_start..start {
          invariant beats
            == so_far + so_far[last_bar_start..earlier].map(beat => Beat { ..beat, step, slot })

          beats.push(Beat { step, slot, source: beats[earlier].source })
        }
      }
    }

    if beats.size > max_chords_played { fail too_long(bar.line) }
    last_bar_start = start
  }

  beats
}

// The sound of each beat, and where in the chart the band is.
spec fn as_heard(chart: Chart, steps: [Step], beats: [Beat]) -> [Heard] {
  beats.map(beat => Heard {
    step: beat.step,
    bar: steps.get(beat.step)?.bar else -1,
    slot: beat.slot,
    sound: written_sound(chart, beat.source),
  })
}

spec fn written_sound(chart: Chart, place: Place) -> Sound {
  bar = chart.bars.get(place.bar) else return none
  if bar.slots.get(place.slot) is some(:chord(written)) { written.harmony() } else { none }
}

// Whether the beats from `start` on are of this step, and the others are of earlier ones.
spec fn step_starts_at(beats: [Beat], step: Int, start: Size) -> Bool {
  start <= beats.size and every at, beat in beats {
    if at < start { beat.step < step } else { beat.step == step }
  }
}

proof fn last_step_is_the_tail(all: [Heard], step: Int, start: Int) {
  require 0 <= start <= all.size
    and every at, heard in all { (heard.step == step) == (at >= start) }

  claim all.filter(heard => heard.step == step) == all[start..]

  if all.size > 0 {
    last_step_is_the_tail(all[..all.size - 1], step, min(start, all.size - 1))
  }
}

fn written_chord(chart: Chart, place: Place) -> read Chord? {
  if chart.bars[place.bar].slots[place.slot] is :chord(written) { written } else { none }
}

// Returns none for N.C.
pub fn Tune.chord_on(self, beat: Beat) -> read Chord? { written_chord(@chart, beat.source) }

pub fn Tune.changes(self, detail: Detail) -> [Sound] {
  // These are the chords of the bars as they're played, with each held chord once.
  claim result == without_holds(sounds_of(@chart, detail))

  match detail {
    :exact => @exact.changes
    :simple => @simple.changes
  }
}

// Returns the beats that a stretch lasts for, including all those that its last chord is held for.
pub fn Tune.beats_of(self, stretch: Stretch, detail: Detail) -> [Beat] {
  require stretch.end <= @changes(detail).size

  claim as_heard(@chart, @steps, result) == heard_during(@chart, detail, stretch.first, stretch.end)

  starts: [Size] = match detail {
    :exact => @exact.starts
    :simple => @simple.starts
  }

  @beats[starts[stretch.first]..(starts.get(stretch.end) else @beats.size)]
}

// Returns the slots of the chart that a stretch is played from, in that order.
pub fn Tune.places_of(self, stretch: Stretch, detail: Detail) -> List<Place> {
  claim result.map(place => (place.bar, place.slot))
    == heard_during(@chart, detail, stretch.first, stretch.end)
      .map(heard => (heard.bar, heard.slot))

  @beats_of(stretch, detail).map(beat => Place { bar: @steps[beat.step].bar, slot: beat.slot })
}

// Returns each stretch that has these changes in some key, in the order that they're played.
pub fn Tune.find(self, pattern: [Sound], detail: Detail) -> List<Stretch> {
  spec played = without_holds(sounds_of(@chart, detail))
  claim every stretch: Stretch {
    result.has(stretch)
      == (stretch.end == stretch.first + pattern.size
        and has_in_any_key(played, stretch.first, pattern))
  }

  claim every i in 1..result.size { result[i - 1].first < result[i].first }

  progression.find(@changes(detail), pattern)
    .map(first => Stretch { first, end: first + pattern.size })
}
