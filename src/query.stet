// The chords that the user has typed.
import ./chord { Chord }

pub data Query {
  chords: List<Chord> = [],
  // The last word, if it isn't a chord and is still being typed. The chords before it are searched
  // for, so that the list doesn't go blank on the way from C to Cmaj7.
  unfinished: Text? = none,
}

pub data NotAChord { word: Text }

const separators = ascii_set(" \t|")

// A query is typed in a hurry, so its notes may be in lower case, as in bb7/d.
fn capitalized(word: Str) -> Text {
  var result = "", is_note_next = true
  for char in word.chars {
    result.push_char(if is_note_next { char.upper_ascii() } else { char })
    is_note_next = char == '/'
  }

  result
}

pub fn parse(typed: Str) -> Query {
  var query = Query {}
  words = typed.split_in(separators).list()
  for index, punctuated in words {
    word = punctuated.trim_suffix(",")
    if word.is_empty() or word == "-" { continue }
    if chord.parse(capitalized(word)) is some(found) {
      query.chords.push(found)
    } else if index == words.size - 1 {
      query.unfinished = word
    } else {
      fail NotAChord { word }
    }
  }

  query
}
