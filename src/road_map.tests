import random
import ./arranger { arrange }
import ./fixtures { chart_of }

// Returns the numbers of the bars that are played.
fn played(bars: Str) -> Text {
  order = play_order(chart_of(bars))
  order.map(bar => "{bar + 1}").join(" ")
}

expect played("| C | C | C |") == "1 2 3"
expect played("| C |: C | C :| C |") == "1 2 3 2 3 4"
expect played("|: C :| x3 |: C :| x1") == "1 1 1 2"
expect played("|: C |1. C | C :|2. C | C |") == "1 2 3 1 4 5"
expect played("|: C |1,2. C :| x3 |3. C |: C :|") == "1 2 1 2 1 3 4 4"
expect played("|: C |1,3. C :|2. C :|4. C |") == "1 2 1 3 1 2 1 4"
expect played("|: C |1,3. C :|2,4. C | C :| C |") == "1 2 1 3 4 1 2 1 3 4 5"
expect played("[A] |: C |\n[B] | C :|") == "1 2 1 2"

test "a repeat with no opening goes back to the top" {
  expect played("[A] | C | C :|\n[B] | C |") == "1 2 1 2 3"
  expect played("| C |1. C :|2. C |") == "1 2 1 3"
}

test "a form plays sections in its own order, each with its repeats" {
  expect played("Form: A B A\n[A] |: C |1. C :|2. C |\n[B] |: C :|") == "1 2 1 3 4 4 1 2 1 3"
  expect played("Form: Solo 2, A, Solo 2\n[A] | C :|\n[Solo 2] | C |") == "2 1 1 2"
}

fn refusal(bars: Str) -> Text {
  order = played(bars) catch e { return "line {e.line}: {e.message}" }
  "accepted as {order}"
}

test "a road map that a band would have to ask about is refused" {
  (bars, message) = each(
    ("| C |\n|: C | C |", "line 3: this repeat has no :| to close it"),
    ("|: C |: C :| C :|", "line 2: this repeat has no :| to close it"),
    ("|: C :|\n| C :|", "line 3: there's no |: for this repeat to go back to"),
    ("[Intro] | C |\n[A] | C :|", "line 3: there's no |: for this repeat to go back to"),
    ("|: C :|2. C |", "line 2: there's no |: for this repeat to go back to"),
    ("|: C |1. C :| C |", "line 2: ending 2 is missing"),
    ("|: C |1. C :|3. C |", "line 2: ending 2 is missing"),
    ("|: C |1. C |2. C |", "line 2: ending 2 is missing"),
    ("|: C |1. C :|1. C |", "line 2: there are two endings numbered 1"),
    ("|: C |1,2. C |", "line 2: ending 1 has no :| to go back"),
    ("|: C |1,3. C :|2. C :|", "line 2: ending 3 is played last, so it has to be written last"),
    ("|: C |1. C :|2. C :|", "line 2: ending 2 goes back, but there's no ending 3"),
    ("|: C |1. C :| x4 |2. C |", "line 2: this says x4, but has endings for 2 passes"),
    ("Form: A B\n[A] | C |", "line 2: there's no section B"),
    ("Form: A\n[A] | C |\n[B] | C |", "line 2: the form leaves out section B"),
    ("Form: A\n[A] | C |\n[A] | C |", "line 4: the form can't tell this A from the last"),
    ("Form: A\n| C |\n[A] | C |", "line 3: with a form, every bar has to be in a section"),
    ("Form: A B\n[A] |: C |\n[B] | C :|", "line 3: this repeat has no :| to close it"),
  )
  expect refusal(bars) == message
}

type Length = Int where 1 <= it <= 3
type Strain = plain(Length) | repeated(Length, Length) | with_endings(Length, [Length; 3], Bool)

// Writes a chart from its structure, and keeps the bar numbers that the structure calls for.
type Copyist { text: Text = "", bar_count: Int = 0 }

fn Copyist.write(edit self, before: Str, length: Length, after: Str) -> List<Int> {
  @text.add(before + List.filled(length, " C ").join("|") + after + "\n")
  @bar_count += length
  List.filled_by(length, i => @bar_count - length + i + 1)
}

test "any mix of strains, repeats and endings is played as it was built" (strains: List<Strain>) {
  var copyist = Copyist {}
  var expected = copyist.write("|", 1, "|")
  for strain in strains {
    match strain {
      :plain(length) => expected += copyist.write("|", length, "|")
      :repeated(length, times) => {
        body = copyist.write("|:", length, ":| x{times}")
        for _ in 0..times { expected += body }
      }
      :with_endings(length, lengths, has_three) => {
        body = copyist.write("|:", length, "|")
        count = if has_three { 3 } else { 2 }
        for pass in 1..=count {
          bar_line = if pass < count { ":|" } else { "|" }
          expected += body + copyist.write("|{pass}.", lengths[pass - 1], bar_line)
        }
      }
    }
  }

  expect played(copyist.text) == expected.map(number => "{number}").join(" ")
}

test "any mix of forms, repeats and shared endings is played as it was built" (seed: u64) {
  var rng = random.new(seed)
  arrangement = arrange(edit rng)
  expect played(arrangement.text) == arrangement.order.map(bar => "{bar + 1}").join(" ")
}

test "a repeat can be played 99 times, with or without endings" {
  numbers = List.filled_by(98, index => "{index + 1}").join(",")
  expect played("|: C :| x99") == "1 ".repeat(98) + "1"
  expect played("|: C |{numbers}. C :|99. C |") == "1 2 ".repeat(98) + "1 3"
}

test "whatever the signs, a chart is refused or has every bar played" (choices: List<u8>) {
  signs = ["|", "|:", ":|", ":|:", "|1.", ":|2.", "|1,3.", ":|3.", ":|2,4.", "|:1.", "|\n[B] |"]
  text = choices.map(choice => signs[choice % signs.size] + " C ").join("") + "|"
  order = played(text) catch _ { return }
  for number in 1..=choices.size { expect order.words().has("{number}") }
}

test "an ending for two passes isn't played straight into the bar that follows it" {
  expect refusal("|: C |1,2. D :| E |") == "line 2: ending 3 is missing"
}
