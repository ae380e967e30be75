# Reviews

## 2027-01-08, after saving a part was added
One small bug, on an unusual kind of file. I found none in searching, links, medleys or parts.

### Bug: a file with old Mac line endings can go missing with no message

    mkdir band
    printf 'Title: Kept\n| C | F |\n' > band/a.chart
    printf '# Ballads\rTitle: Lost\r| Dm7 | G7 | C |\r' > band/b.chart
    tmp/main band

- **Right answer:** Lost is listed, or b.chart is named as unread. Rule 7 in NOTES.md says that a
  chart that can't be read is named. README.md asks only for UTF-8, and its example begins with a
  comment, as this file does.
- **What it did:** it says `1 tune`, and `Dm7 G7 C` finds `0 of 1 tune`. Nothing is said on the screen
  or on standard error. A chart with such lines and no comment above it is reported.
- U+2028, the line separator, does the same. One of either after a comment loses bars:
  `Title: X\n| C | F |\n# bridge\r| Dm7 | G7 |\n| C |\n` opens as `| C | F | C |`, with no warning.

### For the owner to decide
I saw each of these. None breaks a written rule. The first six give no warning.
1. **Text outside the bar lines is a bar.** With rehearsal letters in the margin, `A | Dm7 | G7 |` and
   `B | Cmaj7 | F |` load as six bars, with chords of A and B, so the tune has no `Dm7 G7 Cmaj7`. A
   file that's cut off, as in `| Dm7 | G7 | C`, loads as whole. A bar that's broken over two lines
   is two bars. Should a line of bars have to begin and end with a bar line?
2. **`Gsus9` and `Gsus13` are read with no seventh.** Simplified, `Dm7 G7 C` finds
   `| Dm7 | G9sus | C |`, but not the same bars with either of those. Many players mean the same by them.
3. **Two tunes load as one** if the second has no title and no heading, as README.md says. That
   includes a title that's been made a comment, `# Title: Y`.
4. **A bar left blank between two repeats is dropped,** as in `|: Dm7 :|     |: G7 :|`. README.md
   says so too.
5. **A link to a hidden folder hides its tunes.** With `Ballads -> .store` in the library's folder,
   nothing in Ballads is searched. Each half of that is in NOTES.md.
6. **A saved part looks just like its concert chart in the list,** with the same title and key, and
   is its best link. This is the open question in NOTES.md.
7. **`For: Bb instruments` below the last bar is ignored,** though the other headings may go there.
   The Bb chords are shown as `Concert pitch`, and the warning says only that it may be cut short.

### What I tried
- 240 sessions of the built program on generated libraries, with random searches, slides, links,
  moves and instruments, typed slowly or all at once. The bars and pitches of all 1,498 saved medleys
  and parts agreed with a separate model. The one surprise was harmless: if the chart fits the
  window, Page Down moves through the links.
- Saving where the name is taken by a file, a folder, a pipe or a link of any kind; in a folder that's
  oddly named, reached by a link, renamed or deleted; in a window of 20 by 3; and from two programs at
  once, which made 200 whole files. A part was loaded back, as was one with repeats and a form.
- Charts from a pipe, with CRLF and a byte order mark, and with control characters in a title.
- 20,000 tunes load in 0.6 s. A medley of 100,000 chords and its part each save in under a second.
  With both loaded beside their tune, a four-chord vamp, each move to a match takes 6 to 8 s. A chart
  of 200,000 bars played 99 times takes 500 MB before it's refused. No band has either.

## 2027-01-08, a second look at the same program
One more small bug, in reading charts. The bug and the questions above are still open.

### Bug: a line of bars that begins with `[` and ends with `]` is lost with no message

    printf 'Title: X\n[Intro | Dm7 | G7 | Cmaj7 |]\n| F | Bb7 | F |\n' > x.chart
    tmp/main x.chart

- **Right answer:** the chart is named as unread, at line 2, since `Intro` has lost its `]`. That's
  what happens if the line ends in `|`. The owner's ticket "Lose no tune or bar without telling me"
  counts `|]` as a bar line, and would "rather be told to mend a chart than give the band a wrong
  bar number". With `[Intro]`, the tune has six bars, and `Dm7 G7 Cmaj7` finds it.
- **What it did:** it loads with no problem or warning, and `Dm7 G7 Cmaj7` finds `0 of 1 tune`. The
  tune has three bars, with F as bar 1, and so has its saved medley. The only sign is a section
  called `Intro | Dm7…` in the margin.
- Lines that use brackets as double bars are lost in the same way: `[| Dm7 | G7 | Cmaj7 |]` and
  `[ Dm7 | G7 | Cmaj7 ]`. In each case, the next line has to be plain bars.

### For the owner to decide
I saw each of these. None breaks a written rule, or gives a warning.
1. **A minor chord with a `sus` isn't minor.** Simplified, `Dm7 G7 C` doesn't find
   `| Dm7sus4 | G7 | C |`, and `D7 G7 C` does. `Dmsus4` likewise counts as D major. They have no
   third, but whoever wrote the `m` may expect them to go with Dm11.
2. **`(1st time)` counts the playings of a bar, and not the passes of its repeat.** In
   `|: C | F |1. G :|2,3. Bdim7 Ebm6 :|4. C |`, `Bdim7 Ebm6` is at `bar 4 (1st time)` and
   `(2nd time)`, though the band plays that bar on the second and third times through.
3. **Endings in brackets are sections.** With `|: Dm7 | G7 |`, `[1.] | A7 :|` and `[2.] | Cmaj7 |` on
   three lines, A7 is played both times, so the tune has no `Dm7 G7 Cmaj7`. On the screen, the
   `1.` and `2.` look much like endings.
4. **A tune's form can be out of sight.** It's shown only on the top row, after the tunes that led
   there. At 80 columns, `Jumpin' at the Woodside  after In a Sentimental Mood, after Sophisticated
   Lady …` leaves no sign that there's a form. `[Trumpet solo 1]` and `[Trumpet solo 2]` are both
   shown as `Trumpet sol…`.
5. **An empty .chart file isn't named,** so a chart that a failed copy has emptied just goes missing.

### What I tried
- 129,000 one-key slips in a file of two charts, through the library's reader. None panicked, and
  none lost a tune or a chord with no message, unless it removed that chord or made its line a comment.
- 5,600 random keys and resizes in the built program, on 300 tunes. The chosen tune or link was
  always in view, and Enter always opened it. The list, a tune, the instruments and a medley each
  came back as they were from windows of 1 by 1 to 500 by 150.
- Pasted chords, pasted `w` and `p`, keys behind a dialog, Ctrl-Z and `fg`, five signals, a closed
  terminal, and plain terminals with no color.
- Names that aren't UTF-8 or have wildcards or line breaks, a folder 300 deep, chains and loops of
  links, UTF-16, and 5,000 files or folders on the command line with only 256 open files allowed.
- Saving beside 3,000 medleys, and past a limit on file size, which says why and leaves no file.
