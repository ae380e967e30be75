# Notes

## Open questions
None.

## Rules that must always hold
1. Typing my chords in another key finds the same tunes, at the same bars.
2. Every place where a tune has my chords is found, and no place where it doesn't.
3. Bars are searched in the order that the band plays them, through repeats and endings.
4. A chord that's held counts once, however many beats or bars it lasts.
5. Sharp and flat spellings of one pitch match each other.
6. A player who reads the transposed chords sounds the same chords as the rest of the band.
7. A chart that can't be read is named, with its line, and never costs me the other charts.
8. I can see every chord of an opened tune by scrolling, or I'm told that the window is too small.
9. In a medley, each tune comes in on the root that the tune before it would have played next,
   however many I join, and for any instrument.
10. A saved medley loads with no problem or warning, and plays just the bars and chords that I was
    shown in concert pitch.
11. Saving a medley or a part never changes a file that's already there.
12. A saved part has just the bars and chords that I was shown for that instrument, spelled the same
    way.
13. A chart that loads has every bar that I wrote and no other, within the limits that README.md
    gives.
14. A library reads the same, whichever way its lines end.

## Other rules
These are the ones that neither SPEC.md nor README.md gives.

### Chords
- Exact chords match if they have the same tones and bass, so C-7 is Cm7, but C7#5 isn't C7b13.
  A sharp ninth doesn't make a chord minor, so C7(no3,#9) isn't Cm7.
- A sharp or a flat right after a letter belongs to the root, so C#5 is on C sharp. For that reason,
  Bb#5 is shown as Bb(#5), and a tone higher as C(#5).
- What I type may be in lower case, but a chart's chords may not. A last word that isn't yet a chord
  is ignored, with a notice. Any other word that isn't a chord empties the list.

### Matches and linked tunes
- The list is in order of title, and shows concert pitch.
- Bars are numbered as they're written, from 1, with each ending's bars counted.
- Matches may overlap, and bars that are played twice match twice.
- No match or link runs through N.C., or from a tune's last bar to its first unless the chart says so.
- Linked tunes are in order of shared chords, with `+ match` first in a tie. Following a link makes
  the shared chords the match.
- With no match to slide, `.` and `,` take the first chord that isn't N.C.

### Spelling
- A tune keeps its chart's spelling only if it's unmoved and in concert pitch. Otherwise it takes the
  easier of two enharmonic keys, chosen from its whole chart. That goes for each tune of a medley, and
  for a saved part as it's loaded.
- The easier key has fewer sharps or flats. A chart with no `Key` is in that of its last chord, if it
  also begins on that root. If not, or in a tie, the roots are kept nearest to the natural notes.

### The window
- A bar that's too wide for the window goes on in the next row, broken between chords, with its
  highlights and its one number. The bar after it begins a new row.
- A window is also too small if a chord is too wide for a row, or if there are linked tunes and it has
  fewer than 40 columns. Only Enter stops working then, so a medley can still be saved.
- In a window of fewer than 16 rows, a tune's help says `next` for `next match` and `part` for
  `instrument`, to keep to one row.

### Medleys
- A bar that's entered or left midway is one bar of the medley, and isn't joined to the next tune's.
- A medley writes out each `%`, and a `/` only if it begins a bar.
- A tune's caption gives its key as the instrument reads it, and the semitones that the band moves it.
- `w` and `p` pass over a number that any file, folder or symbolic link has. They write the tunes as
  sections 1, 2 and so on, with the captions as comments. If saving fails, I'm told why, no partial
  file is left, and I keep the medley.

### Repeats, endings and forms
- `/` and `%` refer to what was just played, so in a second ending they skip the first.
- A `:|` with no `|:` goes back to the top only if it's the first repeat and in the first section.
  Any other is a mistake, as are nested repeats.
- A repeat with endings needs at least two, with none missing, so `|1,2.` has to be followed by a `3.`
- A count such as `x3` goes right after its `:|`, on the same line.
- The gap between two repeats is only that of `:| |:`, so `:|| |:` and `:| ||:` have an empty bar.
- A section's name is refused as an ending's number just when a bar would take it as one, so `[0.]`,
  `[100.]` and `[1, 2.]` are sections.
- With a `Form`, every section has to be named in it, and a repeat can't leave its section.
- A repeat is played at most 99 times. Held chords and N.C. count toward the 100,000 chords that a
  tune or a medley may play. Both limits keep one chart from using up the memory.

### Where a chart ends
- A chart runs up to the next `Title:`. Once its music has begun, these lines end it too, and what
  follows is reported as a chart with no title:
  - a line that resembles `Title:`
  - an unknown or repeated heading, or words with no bar line, which may be a damaged title
  - a `Composer:`, `Key:` or `Form:` with bars above and below it, and no title or damaged title
    before those below. A repeated heading doesn't count as a damaged title here. It takes with it a
    section's name or a `|:` that has no bar yet.
- Unless that line resembles `Title:`, the message and the tune's screen both warn that the chart may
  be cut short. It loads without the headings from that line on, even its own `Form`. It's refused if
  it can't be played alone, as when a repeat is still open, or its `Form` names a section that was
  cut off.
- Some lines that don't resemble `Title:` end nothing, and are mistakes in the chart that they're in:
  an unknown heading above the music, a line that's mostly chords and the chart's section names, and
  a direction such as `(D.S. al Coda)`, `x3` or `Tempo:`.

### Files and folders
- Hidden files in a folder are skipped, and an identical copy of a chart is loaded once.
- A symbolic link in a folder is reported if its way leaves the folder at any point, unless it's
  hidden or is itself on the command line. Naming only what it leads to isn't enough. Of those that
  stay inside, the ones called .chart are read, and the rest are passed over.
- A byte that isn't UTF-8 is read as U+FFFD. A file with such bytes and no title is left out whole.
- Unread charts are also named on standard error. If none can be read, the program exits with 1.
