// Finds the other tunes that share the chords that follow a match.
import ./chord { Detail }
import ./note { Pitch }
import ./progression { Sound, has_in_any_key, has_in_key, shared_count }
import ./tune { Stretch, Tune }

// A place in a tune that has the first `count` of the chords that follow the match.
pub data Sharing {
  first: Size,
  count: Size,
  // Whether it arrives there by the chords of the match, too.
  has_lead_in: Bool,
}

// `semitones` is how much higher the other tune has those chords.
pub data Link { tune: Size, sharing: Sharing, semitones: Pitch }

pub fn Sharing.stretch(self) -> Stretch { Stretch { first: @first, end: @first + @count } }

// In a free choice of key, one chord alone is no movement, and nearly every tune has it.
fn Sharing.is_movement(self) -> Bool { @count >= 2 or (@count == 1 and @has_lead_in) }

fn Sharing.is_better_than(self, other: Sharing) -> Bool {
  @count > other.count or (@count == other.count and @has_lead_in and not other.has_lead_in)
}

// Whether `line` has, from `at` on, this many of the chords that follow `matched` in `source`.
pub spec fn shares(line: [Sound], at: Int, source: [Sound], matched: Stretch, count: Int) -> Bool {
  1 <= count <= source.size - matched.end
    and has_in_any_key(line, at, source[matched.end..][..count])
}

// Whether `line` has the matched chords and then, at `at`, the next one, all in one key.
pub spec fn leads_in(line: [Sound], at: Int, source: [Sound], matched: Stretch) -> Bool {
  matched.end < source.size
    and has_in_any_key(
      line,
      at - (matched.end - matched.first),
      source[matched.first..matched.end + 1],
    )
}

// Whether this is a place that shares what it says, and no place in `line` would make a better
// link.
pub spec fn is_best(found: Sharing, line: [Sound], source: [Sound], matched: Stretch) -> Bool {
  shares(line, found.first, source, matched, found.count)
    and found.has_lead_in == leads_in(line, found.first, source, matched)
    and every at in 0..line.size {
      not shares(line, at, source, matched, found.count + 1)
        and (found.has_lead_in
          or not (shares(line, at, source, matched, found.count)
            and leads_in(line, at, source, matched)))
    }
}

// A tune is listed if it has the next two chords, or the matched chords and the next one.
pub spec fn deserves_link(line: [Sound], source: [Sound], matched: Stretch) -> Bool {
  any at in 0..line.size {
    shares(line, at, source, matched, 2) or leads_in(line, at, source, matched)
  }
}

// Returns the place in `line` that has the most of the chords that follow `matched` in `source`.
fn best_sharing(line: [Sound], source: [Sound], matched: Stretch) -> Sharing? {
  require matched.end <= source.size

  // There's a place just when the tune deserves a link, and no other place would make a better one.
  claim (result is not none) == deserves_link(line, source, matched)
  claim if result is some(found) { is_best(found, line, source, matched) }

  following = source[matched.end..]
  if following.is_empty() { return none }
  lead_in = source[matched.first..matched.end + 1]
  var best: Sharing? = none
  for first in 0..line.size {
    invariant if best is some(found) {
      found.is_movement()
        and shares(line, found.first, source, matched, found.count)
        and found.has_lead_in == leads_in(line, found.first, source, matched)
    }

    invariant every at in 0..first { shared_count(line, at, following) <= (best?.count else 1) }
    invariant every at in 0..first {
      if leads_in(line, at, source, matched) {
        best is some(found)
          and (found.has_lead_in or shared_count(line, at, following) < found.count)
      }
    }

    count = shared_count(line, first, following)
    if count == 0 { continue }
    lead_in_first = first - (matched.end - matched.first)
    has_lead_in = lead_in_first >= 0 and shared_count(line, lead_in_first, lead_in) == lead_in.size
    sharing = Sharing { first, count, has_lead_in }
    if best is some(found) and not sharing.is_better_than(found) { continue }
    if sharing.is_movement() { best = sharing }
  }

  best
}

// Links are in order of shared chords. A lead-in settles a tie, and then the library's order does.
pub spec fn comes_before(one: Link, other: Link) -> Bool {
  if one.sharing.count != other.sharing.count { return one.sharing.count > other.sharing.count }
  if one.sharing.has_lead_in != other.sharing.has_lead_in { return one.sharing.has_lead_in }
  one.tune < other.tune
}

// Returns a link to each other tune that shares what follows `matched`, the best first.
pub fn find(tunes: [Tune], from: Size, matched: Stretch, detail: Detail) -> List<Link> {
  require from < tunes.size and matched.end <= tunes[from].changes(detail).size

  spec played = tunes[from].changes(detail)
  claim every link in result { link.tune < tunes.size }
  claim every index in 0..tunes.size {
    result.count(link => link.tune == index)
      == if index != from and deserves_link(tunes[index].changes(detail), played, matched) {
        1
      } else {
        0
      }
  }

  claim every link in result {
    is_best(link.sharing, tunes[link.tune].changes(detail), played, matched)
  }

  // A band that moves the next chords up by the link's semitones plays what the other tune has
  // there.
  claim every link in result {
    has_in_key(
      tunes[link.tune].changes(detail),
      link.sharing.first,
      played[matched.end..][..link.sharing.count],
      link.semitones,
    )
  }

  claim every i in 1..result.size { comes_before(result[i - 1], result[i]) }

  source = tunes[from].changes(detail)
  var links = List<Link>()
  for index, tune in tunes {
    invariant every link in links { link.tune < index }
    invariant every done in 0..index {
      links.count(link => link.tune == done)
        == if done != from and deserves_link(tunes[done].changes(detail), played, matched) {
          1
        } else {
          0
        }
    }

    invariant every j in 0..links.size {
      every i in 0..j { links[i].tune < links[j].tune }
    }

    if index == from { continue }
    line = tune.changes(detail)
    sharing = best_sharing(line, source, matched) else continue
    semitones = progression.interval(line, sharing.first, source[matched.end..])
      else panic("a link starts with a chord in both tunes")
    prove has_in_key(line, sharing.first, source[matched.end..][..sharing.count], semitones)
    links.push(Link { tune: index, sharing, semitones })
  }

  links.sort_by(link => (-link.sharing.count, not link.sharing.has_lead_in))
  links
}
