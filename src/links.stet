// Finds the other tunes that share the chords that follow a match.
import ./chord { Detail }
import ./note { Pitch }
import ./progression { Sound, has_in_any_key, shared_count }
import ./tune { Stretch, Tune }

// A place in a tune that has the first `count` of the chords that follow the match.
pub data Sharing {
  first: Size,
  count: Size,
  // Whether it arrives there by the chords of the match, too.
  has_lead_in: Bool,
}

// `semitones` is how much higher the other tune has those chords.
pub data Link { tune: Size, sharing: Sharing, semitones: Pitch }

pub fn Sharing.stretch(self) -> Stretch { Stretch { first: @first, end: @first + @count } }

// In a free choice of key, one chord alone is no movement, and nearly every tune has it.
fn Sharing.is_movement(self) -> Bool { @count >= 2 or (@count == 1 and @has_lead_in) }

fn Sharing.is_better_than(self, other: Sharing) -> Bool {
  @count > other.count or (@count == other.count and @has_lead_in and not other.has_lead_in)
}

// Returns the place in `line` that has the most of the chords that follow `matched` in `source`.
fn best_sharing(line: [Sound], source: [Sound], matched: Stretch) -> Sharing? {
  require matched.end <= source.size

  // It does have those chords, and no place in the tune has more of them.
  claim if result is some(found) {
    1 <= found.count <= source.size - matched.end
      and has_in_any_key(line, found.first, source[matched.end..][..found.count])
  }

  claim every at in 0..line.size {
    shared_count(line, at, source[matched.end..]) <= (result?.count else 1)
  }

  following = source[matched.end..]
  if following.is_empty() { return none }
  lead_in = source[matched.first..matched.end + 1]
  var best: Sharing? = none
  for first in 0..line.size {
    count = shared_count(line, first, following)
    if count == 0 { continue }
    lead_in_first = first - (matched.end - matched.first)
    has_lead_in = lead_in_first >= 0 and shared_count(line, lead_in_first, lead_in) == lead_in.size
    sharing = Sharing { first, count, has_lead_in }
    if best is some(found) and not sharing.is_better_than(found) { continue }
    if sharing.is_movement() { best = sharing }
  }

  best
}

// Returns a link to each other tune that shares what follows `matched`, the best first.
pub fn find(tunes: [Tune], from: Size, matched: Stretch, detail: Detail) -> List<Link> {
  source = tunes[from].changes(detail)
  var links = List<Link>()
  for index, tune in tunes {
    if index == from { continue }
    line = tune.changes(detail)
    sharing = best_sharing(line, source, matched) else continue
    semitones = progression.interval(line, sharing.first, source[matched.end..])
      else panic("a link starts with a chord in both tunes")
    links.push(Link { tune: index, sharing, semitones })
  }

  links.sort_by(link => (-link.sharing.count, not link.sharing.has_lead_in))
  links
}
