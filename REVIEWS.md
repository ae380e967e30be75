# Reviews

## 2027-01-08, after saving a part was added
One small bug, on an unusual kind of file. I found none in searching, links, medleys or parts.

### Bug: a file with old Mac line endings can go missing with no message

    mkdir band
    printf 'Title: Kept\n| C | F |\n' > band/a.chart
    printf '# Ballads\rTitle: Lost\r| Dm7 | G7 | C |\r' > band/b.chart
    tmp/main band

- **Right answer:** Lost is listed, or b.chart is named as unread. Rule 7 in NOTES.md says that a
  chart that can't be read is named. README.md asks only for UTF-8, and its example begins with a
  comment, as this file does.
- **What it did:** it says `1 tune`, and `Dm7 G7 C` finds `0 of 1 tune`. Nothing is said on the screen
  or on standard error. A chart with such lines and no comment above it is reported.
- U+2028, the line separator, does the same. One of either after a comment loses bars:
  `Title: X\n| C | F |\n# bridge\r| Dm7 | G7 |\n| C |\n` opens as `| C | F | C |`, with no warning.

### For the owner to decide
I saw each of these. None breaks a written rule. The first six give no warning.
1. **Text outside the bar lines is a bar.** With rehearsal letters in the margin, `A | Dm7 | G7 |` and
   `B | Cmaj7 | F |` load as six bars, with chords of A and B, so the tune has no `Dm7 G7 Cmaj7`. A
   file that's cut off, as in `| Dm7 | G7 | C`, loads as whole. A bar that's broken over two lines
   is two bars. Should a line of bars have to begin and end with a bar line?
2. **`Gsus9` and `Gsus13` are read with no seventh.** Simplified, `Dm7 G7 C` finds
   `| Dm7 | G9sus | C |`, but not the same bars with either of those. Many players mean the same by them.
3. **Two tunes load as one** if the second has no title and no heading, as README.md says. That
   includes a title that's been made a comment, `# Title: Y`.
4. **A bar left blank between two repeats is dropped,** as in `|: Dm7 :|     |: G7 :|`. README.md
   says so too.
5. **A link to a hidden folder hides its tunes.** With `Ballads -> .store` in the library's folder,
   nothing in Ballads is searched. Each half of that is in NOTES.md.
6. **A saved part looks just like its concert chart in the list,** with the same title and key, and
   is its best link. This is the open question in NOTES.md.
7. **`For: Bb instruments` below the last bar is ignored,** though the other headings may go there.
   The Bb chords are shown as `Concert pitch`, and the warning says only that it may be cut short.

### What I tried
- 240 sessions of the built program on generated libraries, with random searches, slides, links,
  moves and instruments, typed slowly or all at once. The bars and pitches of all 1,498 saved medleys
  and parts agreed with a separate model. The one surprise was harmless: if the chart fits the
  window, Page Down moves through the links.
- Saving where the name is taken by a file, a folder, a pipe or a link of any kind; in a folder that's
  oddly named, reached by a link, renamed or deleted; in a window of 20 by 3; and from two programs at
  once, which made 200 whole files. A part was loaded back, as was one with repeats and a form.
- Charts from a pipe, with CRLF and a byte order mark, and with control characters in a title.
- 20,000 tunes load in 0.6 s. A medley of 100,000 chords and its part each save in under a second.
  With both loaded beside their tune, a four-chord vamp, each move to a match takes 6 to 8 s. A chart
  of 200,000 bars played 99 times takes 500 MB before it's refused. No band has either.
