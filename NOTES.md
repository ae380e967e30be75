# Notes

## Open questions
None.

## Rules that must always hold
1. Typing my chords in another key finds the same tunes, at the same bars.
2. Every place where a tune has my chords is found, and no place where it doesn't.
3. Bars are searched in the order that the band plays them, through repeats and endings.
4. A chord that's held counts once, however many beats or bars it lasts.
5. Sharp and flat spellings of one pitch match each other.
6. A player who reads the transposed chords sounds the same chords as the rest of the band.
7. A chart that can't be read is named, with its line, and never costs me the other charts.
8. I can see every chord of an opened tune by scrolling, or I'm told that the window is too small.
9. In a medley, each tune comes in on the root that the tune before it would have played next,
   however many I join, and for any instrument.
10. A saved medley loads with no problem or warning, and plays just the bars and chords that I was
    shown in concert pitch.
11. Saving a medley or a part never changes a file that's already there.
12. A saved part has just the bars and chords that I was shown for that instrument, spelled the same
    way.
13. A chart that loads has every bar that I wrote and no other, within the limits that README.md
    gives.
14. A library reads the same, whichever way its lines end.

## Other rules
- A linked tune needn't have the searched chords. It's listed if it has at least the next two
  chords, or the searched chords and the next one.
- A simpler form is the chord's family, so C6, Cmaj7 and C are one chord, as are Cm7 and Cm, but C7
  isn't C.
- A tune's last bar doesn't lead back to its first, unless the chart says so. Only a medley goes on
  from the top, when a tune is left at a chord that comes before the one where it began.
- Exact chords match if they have the same tones and bass, so C-7 is Cm7, but C7#5 isn't C7b13.
  A sharp ninth doesn't make a chord minor, so C7(no3,#9) isn't Cm7.
- A sharp or a flat right after a letter belongs to the root, so C#5 is on C sharp. For that reason,
  Bb#5 is shown as Bb(#5), and a tone higher as C(#5).
- A match covers every bar that its first and last chords are held for. Matches may overlap, and
  bars that are played twice match twice.
- No match or link runs through N.C.
- Bars are numbered as they're written, from 1, with each ending's bars counted.
- `/` and `%` refer to what was just played, so in a second ending they skip the first.
- A `:|` with no `|:` goes back to the top only if it's the first repeat and in the first section.
  Any other is a mistake, as are nested repeats, a missing ending and an unknown heading.
- A repeat with endings needs at least two, so `|1,2.` has to be followed by a `3.`
- A section's name is refused as an ending's number just when a bar would take it as one, so `[0.]`,
  `[100.]` and `[1, 2.]` are sections.
- A count such as `x3` goes right after its `:|`, on the same line.
- The gap between two repeats is only that of `:| |:`, so `:|| |:` and `:| ||:` have an empty bar.
- With a `Form`, every section has to be named in it, and a repeat can't leave its section.
- A repeat is played at most 99 times, and a tune plays at most 100,000 chords, held ones included,
  so that one chart can't use up the memory.
- A query may be in lower case, but a chart may not. A last word that isn't yet a chord is ignored,
  with a notice. Any other word that isn't a chord empties the list.
- A bar that's too wide for the window goes on in the next row, broken between chords, with its
  highlights and its one number. The bar after it begins a new row.
- A window is too small for a tune if it has no row for the chart, if a chord is too wide for a row,
  or if there are links and it has no row for one or fewer than 40 columns. Enter then follows
  nothing, and the other keys still work.
- The list is in order of title, and shows concert pitch. Links are in order of shared chords, with
  `+ match` first in a tie. Following one makes the shared chords the match.
- A transposed part takes the easier of two enharmonic keys, and never has E#, B#, Cb, Fb or a double
  accidental. Concert pitch keeps the chart's spelling.
- The easier key has fewer sharps or flats. A chart with no `Key` is in that of its last chord, if it
  also begins on that root. If not, or in a tie, the part keeps its roots nearest to the natural notes.
- Hidden files in a folder are skipped, and an identical copy of a chart is loaded once.
- A link in a folder is reported if its way leaves the folder at any point, or leads nowhere, unless
  it's hidden or is itself on the command line. Naming only what it leads to isn't enough. Of the
  links that stay inside, those called .chart are read, and the rest are passed over.
- A byte that isn't UTF-8 is read as U+FFFD. A file with such bytes and no title is left out whole.
- Unread charts are also named on standard error. If none can be read, the program exits with 1.
- A chart runs up to the next `Title:`. Once its music has begun, it also ends at any other line
  that may be a damaged title: one that resembles `Title:`, an unknown or repeated heading, or words
  with no bar line. What follows is reported as a chart with no title. Unless it resembles
  `Title:`, a line that's mostly chords and the chart's section names, or a direction such as
  `(D.S. al Coda)`, `x3` or `Tempo:`, is a mistake in the chart that it's in.
- A chart that may be cut short, as by `Solos here` or a second `Key:`, loads without any `Form`
  below that line. The message and the tune's screen both warn of it.
- A `Composer:`, `Key:` or `Form:` with bars above and below it, and no title or damaged title before
  those below, ends its chart. The rest is reported at that line, and takes with it a section's name
  or a `|:` that has no bar yet. The bars above are refused if they can't be played alone, as when a
  repeat is still open, or their `Form` names a section that was cut off.
- That goes for a heading at a chart's foot too, when the next title is missing, even if a second
  `Key:` follows. The chart loads with its warning and without that heading, which may be its `Form`.
- In a window of fewer than 16 rows, a tune's help says `next` for `next match` and `part` for
  `instrument`, to keep to one row.
- `.` and `,` slide the match by one chord in playing order, past any place that has N.C. With no
  further place, nothing changes. With no match, either takes the first chord that isn't N.C.
- A medley's first tune begins at its top, and each later one at the place that its link named,
  wherever the match has moved since. Each is left at the end of its match, and the last at its end.
- A bar that's entered or left midway is one bar of the medley, and isn't joined to the next tune's.
- A medley writes out each `%`, and a `/` that begins a bar. Any other `/` stays.
- A medley's tune keeps its chart's spelling only if it's unmoved and in concert pitch. Otherwise
  it's spelled as a part would be, from its whole chart. Its key is shown as the instrument reads it,
  and its semitones are those that the band is moved by.
- `+` and `-` move the whole medley, until I'm back in the list. A tune's own screen isn't moved.
- A medley of more than 100,000 chords is neither shown nor saved. As in a tune, held chords and
  N.C. count.
- `w` saves a medley in concert pitch, as `medley-N.chart` in the working folder. N is the lowest
  number that no file, folder or link has. Its sections are named 1, 2 and so on. It joins the
  library only when the program is next given it.
- `p` saves the chosen instrument's part in the same way, as `medley-Bb-N.chart` and so on, with each
  instrument numbered by itself. Its key, chords and comments are those on the screen, and below its
  title is a line such as `For: Bb instruments`. In concert pitch, `p` does just what `w` does.
- A chart with that line above its music is moved to concert pitch as it's loaded, and spelled as a
  part would be, from its whole chart. `For:` with any other words is an unknown heading.
- If saving fails, I'm told why, no partial file is left, and I keep the medley. `w` and `p` also
  work in a window that's too small.
