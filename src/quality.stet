// What follows a chord's root, as in m7b5 or 13(#11), read as the set of tones that it asks for.
// Two ways to write one quality, such as -7 and mi7, give the same set.

// Bit n is set if the chord has the tone that's n semitones above its root.
pub type Tones = u16

const root: Tones = 1 << 0
const flat_ninth: Tones = 1 << 1
const ninth: Tones = 1 << 2
const minor_third: Tones = 1 << 3
const major_third: Tones = 1 << 4
const fourth: Tones = 1 << 5
const flat_fifth: Tones = 1 << 6
const fifth: Tones = 1 << 7
const sharp_fifth: Tones = 1 << 8
const sixth: Tones = 1 << 9
const seventh: Tones = 1 << 10
const major_seventh: Tones = 1 << 11

// This is an octave above the minor third, so that it can't make a chord minor.
const sharp_ninth: Tones = 1 << 15

const thirds = minor_third | major_third
const major = root | major_third | fifth
const minor = root | minor_third | fifth
const diminished = root | minor_third | flat_fifth
const augmented = root | major_third | sharp_fifth

// One part of a symbol. `spellings` lists the ways to write it, with spaces between them.
data Sign { spellings: Text, adds: Tones, removes: Tones = 0 }

// A symbol has at most one of these, first.
const triads: List<Sign> = [
  Sign { spellings: "m mi min Mi Min MI MIN -", adds: minor, removes: major },
  Sign { spellings: "dim o ° º", adds: diminished, removes: major },
  Sign { spellings: "ø Ø", adds: diminished | seventh, removes: major },
  Sign { spellings: "aug + +5", adds: augmented, removes: major },
  Sign { spellings: "5", adds: 0, removes: thirds },
]

// Then it has at most one of these.
const heights: List<Sign> = [
  Sign { spellings: "2", adds: ninth },
  Sign { spellings: "6", adds: sixth },
  Sign { spellings: "69 6/9", adds: sixth | ninth },
  Sign { spellings: "7", adds: seventh },
  Sign { spellings: "9", adds: seventh | ninth },
  Sign { spellings: "11", adds: seventh | ninth | fourth },
  Sign { spellings: "13", adds: seventh | ninth | sixth },
]

// Then it has any number of these.
const ornaments: List<Sign> = [
  Sign { spellings: "sus sus4", adds: fourth, removes: major_third },
  Sign { spellings: "sus2", adds: ninth, removes: major_third },
  Sign { spellings: "add9 add2 9", adds: ninth },
  Sign { spellings: "add11 add4 11", adds: fourth },
  Sign { spellings: "add13 add6 13", adds: sixth },
  Sign { spellings: "b5 -5", adds: flat_fifth, removes: fifth },
  Sign { spellings: "#5 +5 + aug", adds: sharp_fifth, removes: fifth },
  Sign { spellings: "b9 -9", adds: flat_ninth, removes: ninth },
  Sign { spellings: "#9 +9", adds: sharp_ninth, removes: ninth },
  Sign { spellings: "#11 +11 #4", adds: flat_fifth },
  Sign { spellings: "b13 -13 b6", adds: sharp_fifth },
  Sign {
    spellings: "alt",
    adds: seventh | flat_ninth | sharp_ninth | flat_fifth | sharp_fifth,
    removes: fifth | ninth,
  },
  Sign { spellings: "no3 omit3", adds: 0, removes: thirds },
  Sign { spellings: "no5 omit5", adds: 0, removes: fifth },
]

// These make a seventh major. Alone, a triangle stands for maj7, and a word for the plain triad.
const triangles = "Δ ∆ △ ^"
const major_words = "maj Maj MAJ ma Ma MA M"

// A quality that's partly read. The ornaments' tones are kept apart, so that none removes
// another's.
type Reader { rest: Str, tones: Tones = major, ornament_tones: Tones = 0 }

// Returns the size of the longest of these spellings that the text starts with, or 0.
fn Reader.size_of(self, spellings: Str) -> Size {
  var longest: Size = 0
  for spelling in spellings.words() {
    if @rest.starts_with(spelling) and not @would_cut_ornament(spelling.size) {
      longest = max(longest, spelling.size)
    }
  }

  longest
}

// Madd9 doesn't begin with Ma, nor omit3 with the o of a diminished chord.
fn Reader.would_cut_ornament(self, size: Size) -> Bool {
  ["add", "alt", "aug", "no3", "no5", "omit"].any(word => @rest.bytes[size - 1..].starts_with(word))
}

fn Reader.skip(edit self, spellings: Str) -> Bool {
  size = @size_of(spellings)
  @rest = @rest[size..]
  size > 0
}

fn Reader.skip_sign(edit self, signs: [Sign]) -> Sign? {
  sign = try signs.max_by(sign => @size_of(sign.spellings))
  if @skip(sign.spellings) { sign } else { none }
}

fn Reader.read_sign(edit self, signs: [Sign]) -> Bool {
  sign = @skip_sign(signs) else return false
  @tones = (@tones & ~sign.removes) | sign.adds
  true
}

fn Reader.read_ornament(edit self) -> Bool {
  sign = @skip_sign(ornaments) else return false
  @tones &= ~sign.removes
  @ornament_tones |= sign.adds
  true
}

// MI7 is a minor chord, though it starts like M7.
fn Reader.is_at_major_word(self) -> Bool { @size_of(major_words) > 0 and @size_of("MI Mi") == 0 }

// Reads a part such as maj7, M9 or a triangle.
fn Reader.read_major(edit self) -> Bool {
  is_triangle = @skip(triangles)
  if not is_triangle and not (@is_at_major_word() and @skip(major_words)) { return false }
  if not @read_sign(heights) and is_triangle { @tones |= seventh }
  @replace_tone(seventh, major_seventh)
  true
}

// Over a diminished triad, the seventh is diminished too.
fn Reader.read_height(edit self) {
  is_diminished = @tones == diminished
  if @read_sign(heights) and is_diminished { @replace_tone(seventh, sixth) }
}

fn Reader.replace_tone(edit self, tone: Tones, other: Tones) {
  if has(@tones, tone) { @tones = (@tones & ~tone) | other }
}

fn has(tones: Tones, tone: Tones) -> Bool { (tones & tone) != 0 }

pub fn parse(written: Str) -> Tones? {
  if written.count("(") != written.count(")") { return none }
  text = written.replace("♭", "b").replace("♯", "#")
  var reader = Reader { rest: text }
  if not reader.is_at_major_word() { _ = reader.read_sign(triads) }
  if not reader.read_major() { reader.read_height() }
  while reader.skip("( ) ,") or reader.read_major() or reader.read_ornament() {}
  if not reader.rest.is_empty() { return none }

  // A sharp ninth adds nothing to a minor chord.
  tones = reader.tones | reader.ornament_tones
  if is_minor(tones) { tones & ~sharp_ninth } else { tones }
}

pub fn is_minor(tones: Tones) -> Bool { has(tones, minor_third) }

// Returns the plain chord of this one's family: major, minor, dominant, half-diminished, diminished
// or augmented.
pub fn simplified(tones: Tones) -> Tones {
  // Beside a plain fifth, a flat or a sharp one is really an ornament.
  is_fifth_altered = not has(tones, fifth)
  if is_minor(tones) {
    if is_fifth_altered and has(tones, flat_fifth) { diminished | (tones & seventh) } else { minor }
  } else if has(tones, seventh) {
    major | seventh
  } else if is_fifth_altered and has(tones, sharp_fifth) {
    augmented
  } else {
    major
  }
}
