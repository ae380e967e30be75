import ./fixtures { library_of, matches, suspensions }

fn semitones(written: Str) -> List<Int> {
  tones = parse(written) else panic("{written} wasn't read")
  var found = List<Int>()
  for semitone in 0..16 {
    if ((tones >> semitone) & 1) == 1 { found.push(semitone) }
  }

  found
}

fn all_are(spellings: Str, expected: [Int]) -> Bool {
  spellings.words().all(written => semitones(written) == expected)
}

expect semitones("") == [0, 4, 7] and all_are("maj M", [0, 4, 7])
expect all_are("m mi min -", [0, 3, 7])
expect all_are("5 (no3)", [0, 7])
expect all_are("6 maj6 add6", [0, 4, 7, 9])
expect all_are("6/9 69 6(9) 6add9", [0, 2, 4, 7, 9])
expect all_are("add9 2 (9) (add2)", [0, 2, 4, 7])
expect all_are("madd9 m(add9)", [0, 2, 3, 7])
expect all_are("7", [0, 4, 7, 10])
expect all_are("maj7 Maj7 MA7 ma7 M7 Δ Δ7 ^7 △", [0, 4, 7, 11])
expect all_are("maj9 Δ9 maj7(9)", [0, 2, 4, 7, 11])
expect all_are("m7 mi7 min7 MI7 -7 m7#9", [0, 3, 7, 10])
expect all_are("m11 m9(11)", [0, 2, 3, 5, 7, 10])
expect all_are("mM7 m(maj7) -Δ mmaj7", [0, 3, 7, 11])
expect all_are("m7b5 m7(♭5) -7-5 ø ø7", [0, 3, 6, 10])
expect all_are("dim o °", [0, 3, 6])
expect all_are("dim7 o7 °7", [0, 3, 6, 9])
expect all_are("aug + +5 (#5)", [0, 4, 8])
expect all_are("7#5 7+ +7 aug7 7(+5) 7♯5", [0, 4, 8, 10])
expect all_are("sus sus4", [0, 5, 7])
expect all_are("7sus 7sus4", [0, 5, 7, 10])
expect all_are("sus9", [0, 2, 5, 7]) and all_are("sus13", [0, 5, 7, 9])
expect all_are("9sus", [0, 2, 5, 7, 10])
expect all_are("7b9 7(-9)", [0, 1, 4, 7, 10])
expect all_are("7#9 7+9", [0, 4, 7, 10, 15])
expect all_are("13b9 7(b9,13)", [0, 1, 4, 7, 9, 10])
expect all_are("9#11 7(9,#11)", [0, 2, 4, 6, 7, 10])
expect all_are("7alt alt", [0, 1, 4, 6, 8, 10, 15])

test "other text isn't a quality" {
  expect parse(each("8", "77", "mm", "7b", "7(b9", "su", "add", "oda", "7 ", "é")) is none
}

test "an ornamented chord simplifies to its family" {
  (plain, members) = each(
    ("", "6 6/9 maj7 maj9 maj7#11 add9 sus4 5"),
    ("m", "m6 m7 m9 m11 m(maj7) m7#11 m#5"),
    ("7", "9 11 13 7b9 7#9 7b5 7#5 7alt 13#11 7sus4"),
    ("m7b5", "ø m9b5"),
    ("dim", "dim7 dim(maj7)"),
    ("aug", "maj7#5"),
  )
  for member in members.words().list() + [plain] {
    expect parse(member).map(tones => simplified(tones)) == parse(plain)
  }
}

test "no text makes the reader panic" (written: Text) { _ = parse(written) }

test "a diminished ninth isn't half-diminished" {
  expect all_are("dim9 o9 °9 dim7(9)", [0, 2, 3, 6, 9])
}

test "any triad's ninth, eleventh or thirteenth has all of its seventh chord, and is of its family" {
  triad = each(triads.flat_map(sign => sign.spellings.words().list()) + ["", "maj", "mM", "dimM"])

  plain = parse(triad + "7") else panic("{triad}7 wasn't read")
  for height in ["9", "11", "13"] {
    tones = parse(triad + height) else panic("{triad}{height} wasn't read")
    expect (tones & plain) == plain and simplified(tones) == simplified(plain)
  }
}

test "a sharp ninth isn't a minor third, even in a chord with no third" {
  tones = parse(each("7sus4#9", "7#9sus4", "7(no3,#9)", "7susalt")) else panic("it wasn't read")
  expect simplified(tones) == parse("7")
  expect not ["7sus4", "m7", "m7(11)"].any(other => parse(other) == tones)
}

test "any two ornaments may come in either order, and leave a dominant chord dominant" {
  base = each("", "m", "dim", "6", "maj9", "m7", "7", "9", "13")
  spellings = ornaments.flat_map(sign => sign.spellings.words().list())
  for one in spellings {
    for other in spellings {
      tones = parse("{base}({one},{other})") else panic("it wasn't read")
      expect parse("{base}({other},{one})") == tones
      if base is "7" | "9" | "13" { expect simplified(tones) == parse("7") }
    }
  }
}

test "an ornament keeps its first letter" {
  expect parse("Madd9") == parse("add9") and parse("omit3") == parse("no3")
}

test "an ornament that's a word needs no parentheses, whatever comes before it" {
  starts = (triads + heights).map(sign => sign.spellings).join(" ") + " {triangles} {major_words}"
  start = each(starts.words().list() + [""])
  for word in ornaments.flat_map(sign => sign.spellings.words().list()) {
    if not word.bytes[0].is_letter() { continue }
    expect parse(start + word) is some(tones) and parse("{start}({word})") == tones
  }
}

test "no ornament but no3 changes whether a chord is minor" {
  minor_triads = "m mi min Mi Min MI MIN - dim o ° º ø Ø".words().list()
  triad = each(minor_triads + ["", "aug", "+"])
  spellings = ornaments.flat_map(sign => sign.spellings.words().list())
  for height in ["", "6", "7", "9", "11", "13", "maj7"] {
    for one in spellings {
      for other in spellings {
        written = "{triad}{height}({one},{other})"
        tones = parse(written) else panic("{written} wasn't read")
        has_third = not [one, other].any(ornament => ornament is "no3" | "omit3")
        expect is_minor(simplified(tones)) == (minor_triads.has(triad) and has_third)
      }
    }
  }
}

test "a sus adds its tone, and takes away only a major third" {
  base = each("", "m", "dim", "ø", "aug", "5") + each("", "6", "7", "9", "13", "maj7")
  (sus, added) = each(("sus", "add11"), ("sus4", "add11"), ("sus2", "add9"))
  expect semitones(base + sus) == semitones(base + added).filter(semitone => semitone != 4)
}

test "a minor seventh with a sus is found as a minor chord, and not as a dominant" {
  library = library_of(suspensions)
  expect matches(library, "Dm7 G7 C", :simple) == ["Minor 1-4"]
  expect matches(library, "D7 G7 C", :simple) == ["Dominant 1-3"]
  expect matches(library, each("Dm7add11 G7 C", "Em7sus4 A7 D")) == ["Minor 2-4"]
  expect matches(library, "D7sus4 G7 C") == ["Dominant 1-3"]
}

test "a triad with a sus is found as minor just when it's written with an m" {
  library = library_of("""
    Title: Fourth
    | Dmsus4 | G7 | C |
    Title: Second
    | Dmsus2 | G7 | C |
    Title: Major
    | Dsus4 | G7 | C |
    """)
  expect matches(library, "Dm G7 C", :simple) == ["Fourth 1-3", "Second 1-3"]
  expect matches(library, "D G7 C", :simple) == ["Major 1-3"]
}
