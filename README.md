# Find Those Chord Changes

This is a full-screen terminal program for a bandleader who is building a medley. You type a few
chords, and it lists the tunes in your library that have that progression in any key. It opens each
tune at the right bars, and lists the other tunes that share the chords that come next. Those are
its *linked tunes*. As you go from one to another you build a medley, which you can save for the
band, or transposed as a *part* for any instrument.

## Running it
Build the program in this folder, and then start it in one of these three ways.

    stet build
    tmp/main                        # a sample library of 14 tunes
    tmp/main charts                 # every .chart file in a folder and below it
    tmp/main charts/forms.chart     # or any number of files and folders

## Your first medley
Start `tmp/main` in a window of at least 80 columns by 24 rows, and follow these steps.

1. Type `dm7 g7 cmaj7`. The list narrows to `6 of 14 tunes`.
2. Press Tab, so that ornamented chords count as their simpler forms. It now has `11 of 14 tunes`.
3. Press Enter. After You've Gone opens at `Match 1 of 2, in bars 15-16, 1-2`, with those bars
   highlighted. Its linked tunes are below the chart, and Avalon is the chosen one.
4. Press `i`. The list of instruments opens.
5. Press Down to choose Bb, for the trumpets. The chart is now
   `For Bb instruments, in C (concert Bb)`.
6. Press Enter. The list of instruments closes.
7. Press Enter again to follow the link. Avalon opens at bars 15-17, which have the shared chords.
8. Press `m`. You see the 28 bars of `Medley: After You've Gone / Avalon`.
9. Press `w`. It says `Saved medley-1.chart.` That is the medley in concert pitch, in Bb.
10. Press `p`. It says `Saved medley-Bb-1.chart.` That is the trumpets' part, in C.
11. Press Ctrl-Q to quit. Both files are in the folder where you started the program.

## Writing a chart
A chart is UTF-8 text, written in concert pitch. A file may hold many charts, and each begins with
its title. Save this one as `opener.chart`, and open it with `tmp/main opener.chart`.

    # Composer, Key and Form are optional.
    Title: Opener
    Composer: A. Writer
    Key: Eb
    Form: A B A Coda

    [A]
    |: Eb6 | Cm7 / / C7 |1. Fm7 | Bb7 :|2. Fm7 Bb7 | Eb6 |
    [B]
    | Bbm7 Eb7 | % | Abmaj7 | N.C. |
    [Coda]
    |: Fm9 Bb13(b9) :| x3 | Eb6/9 |

- Each bar goes between two bar lines. A line that begins with `#` is a comment.
- The usual symbols are read, such as `C-7`, `Cmi7`, `CΔ`, `Cø`, `C°7`, `C+`, `C7alt`, `C9sus`,
  `Cm(maj7)`, `C7(b9,#11)` and `C/E`.
- `/` holds the chord, `%` plays the last bar again, and `N.C.` is a break. `NC` is read as `N.C.`
- `|:` and `:|` repeat, twice unless a count such as `x3` follows. `1.`, `2.` or `1,2.` starts an
  ending, inside its first bar, as in `|1. Fm7 |`.
- `[A]` starts a section, at the start of a line. `Form` plays the sections in another order, which
  is how to write a D.C., a D.S. or a coda. If a name has a space, put commas between the names.

A chart with a mistake is left out, and the others still load. Ctrl-O gives the line and the reason.

## Finding a tune
| In the list | What it does |
|-|-|
| any text | It searches for those chords. Put spaces between them. |
| Tab | It treats ornamented chords as their simpler forms, or stops doing so. |
| Up, Down, Enter | They choose a tune and open it. |
| Escape | It clears the chords. |
| Ctrl-O | It shows which charts couldn't be read, and why. Escape closes that. |
| Ctrl-Q | It quits, here or on any other screen. |

| Simplified, these count | as |
|-|-|
| C6, C6/9, Cmaj7, Cadd9, Csus4, C/E | C |
| Cm6, Cm7, Cm11, Cm(maj7), Cm7sus4 | Cm |
| C9, C13, C7b9, C7#5, C7alt, C7sus4 | C7 |
| Cm9b5 | Cm7b5 |
| Cdim7 | Cdim |
| Cmaj7#5 | Caug |

## Going from tune to tune
In an open tune, the match is highlighted, and the shared chords after it are underlined.

| In a tune | What it does |
|-|-|
| Left, Right | They go to another match. |
| `,` `.` | They slide the match one chord earlier or later, to choose where to leave the tune. |
| Up, Down, Enter | They choose a linked tune, and open it at the shared bars. |
| `m` | It shows the medley of the tunes that led here. |
| `i` | It opens the list of instruments. Up and Down choose one, and Enter or Escape closes the list. |
| Page Up, Page Down | They scroll the chart. |
| Escape | It goes back one step. |

A linked tune needn't have the chords that you typed. Its row says how many of the next chords it
shares, and how many semitones higher or lower it has them. `+ match` means that it arrives there by
the matched chords too.

A match's `(1st time)` counts the playings of its first bar, and not the passes of the repeat. So
under a `2,3.` ending, it means the band's second time through.

## Making a medley
The medley is the tunes that you came through to reach this one, and this one. The first begins at
its top, and each later one at the place that its link named. Each is played to the end of the match
that you left it from, going on from its top if need be, and the last is played to its end. Each
later tune is moved so that it comes in where the one before was heading.

| In a medley | What it does |
|-|-|
| `+`, `-` | They move the medley a semitone, until you're back in the list. A tune's own screen isn't moved. |
| `i` | It opens the list of instruments. |
| `w` | It saves the medley in the working folder, as `medley-1.chart` or the lowest number that's free. |
| `p` | It saves the chosen instrument's part there, as `medley-Bb-1.chart`, `medley-Eb-1.chart` and so on. |
| Page Up, Page Down | They scroll the medley. |
| Escape | It goes back to the tune. |

`w` saves the medley in concert pitch, whatever the instrument. The next time that you give the
program that file, it can be searched like any other chart.

A part is for printing and handing out. It has the chords and the key that are on the screen, says
who it's for below its title, and takes the lowest number that's free for its instrument. In concert
pitch, `p` does just what `w` does. If you give the program a part, or a folder that has one, it's
read back into concert pitch, and listed as a tune of its own, under the same title as its medley.

## Limits that you'll rarely meet
### Sizes
- If the window has no room for a row of the chart, and for a linked tune where there are any, it
  says that it's too small until you enlarge it. 80 by 16 is large enough.
- A medley of more than 100,000 chords, held ones included, is neither shown nor saved.

### Files and folders
- A symbolic link, which is a file that points to another, isn't followed out of a folder. One that
  leads out, or nowhere, is named under Ctrl-O and on standard error. To search it, name it on the
  command line too.
- Since the program may write files called `medley-*.chart`, it won't read a symbolic link with such
  a name that leads out of the working folder, even if you name it. Name its target instead.
- An empty file holds no charts, and isn't reported.
- A line may end in a line feed, a carriage return, the two together, a vertical tab, a form feed,
  U+0085, U+2028 or U+2029. Each counts as one line in a message's line number.

### Bars and sections
- Every chord, `/`, `%` and `N.C.` needs a bar line before it and after it on its own line, so
  `Dm7 | G7 | C` is refused, as is a rehearsal letter in the margin. A file that's cut off right
  after a bar line can't be noticed.
- A blank between two bar lines on one line is refused as an empty bar, with or without repeat dots.
  Only the gap in `:| |:` is no bar, however wide it is, so a bar left blank there can't be noticed.
- A section's name can't have a `|` in it, so brackets can't stand for double bars. With no `|`,
  what's in brackets is a name even if it looks like a bar, as `[ Dm7 G7 ]` does.
- An ending's number in brackets, such as `[1.]` or `[1,2.]`, is refused. Any other name, such as
  `[1]` or `[1st ending]`, is a section and no ending, so its bars are played every time through.

### Headings and stray lines
- A line that begins with `#`, `Title:` or `Composer:` is text to its end, even if it has bars in it.
- A stray line below a chart's bars, such as `Solos here` or `B: Dm7 | G7 |`, can't be told from the
  next chart's damaged title. The bars above it load as the tune, with a warning that it may be cut
  short.
- Put `Composer:`, `Key:` and `Form:` above a chart's first bar or below its last. Between bars, one
  is taken for the start of a chart whose title is missing, and ends the chart above with that
  warning. A missing title with no heading after it can't be noticed, so the two tunes load as one.
- A saved part has a line such as `For: Bb instruments` above its music. Its chords and its key are
  then as those instruments read them. Without that line, it would be taken for concert pitch.
  `For:` is read only in those words, and only above the music. Below the bars it's a stray line, and
  nothing is moved.

### Suspended chords
- A `sus` takes away only a major third, so `Cm7sus4` is exactly `Cm7add11`, in a chart and in what
  you type. `no3` takes away either third.
- `Gsus9` and `Gsus13` have no seventh, so they simplify to G. `G9sus` has one, and simplifies to G7.

## What's proved, and what's tested
A proof covers every input, and a test covers only those that it tries. `stet prove --thorough`
checks the proofs, and `stet test --thorough --scripts` runs the tests.

The proofs begin once your chords and charts have been read, and end before anything is drawn or
written to a file. These are proved:
- Bars are played in the order that their repeats, endings and form call for, and every written bar
  is played. A tune is searched as the chords of those bars, with `/` and `%` filled in. The rules
  for that are in src/performance.stet, which reads a chart as a player does.
- A search finds every place where a tune has the chords in some key, and no other place. It lists
  just the tunes that have such a place, each once.
- A match covers just the bars and chords that are played from where its first chord begins to where
  its last one ends.
- Typing the chords in another key, or with flats for sharps, finds the same places, with exact or
  simplified chords.
- A held chord counts once, in a tune and in what you type.
- A chord that's transposed for an instrument sounds as the chart's chord does, or as much higher or
  lower as it's been moved. Once transposed or moved, it has no E#, B#, Cb, Fb or double accidental.
  If the chart has a `Key`, the new key is spelled with the fewest sharps or flats, as Db and not C#.
- Another tune is linked, once, just when it has the next two chords, or the matched chords and the
  next one. The link goes to the place that has the most of the next chords, and in a tie, to one
  with `+ match`. Its count, its `+ match`, its semitones and the order of the links are right.
- No tune plays more than 100,000 chords. That's checked as each chart is loaded.
- A match slides to the nearest place in that direction that has as many chords and no N.C. It stays
  only if there's none.
- Each tune of a medley comes in on the root that the tune before would have played next, however
  many you join. Choosing where each tune begins and ends, and writing out its bars, are only tested.
- When a part is loaded, each bar gets the chords that its player would sound. Reading who it's for,
  moving its key and keeping its repeats are only tested.
- The program writes files only by the standard library's `io.save_new`, which is trusted to leave
  alone a file that's already there. On some shared folders, that can't protect a file that another
  program makes under the same name at the same moment.

The proofs take as given the pitch and name of each note and instrument, the signature of each key,
and the table of simplified chords above. They don't rule out a crash, or a good chart being refused.

All the rest is only tested. That includes reading chords, charts and folders, refusing a faulty
chart and keeping its neighbors, choosing between sharps and flats if the chart has no `Key`, opening
a linked tune, all that's on the screen, and **that a saved medley or part has what the screen
showed**.
- Playing order, matches, bar numbers, linked tunes and highlights are compared with simple models,
  on generated charts that have forms, repeats, shared endings, `/`, `%`, N.C. and bass notes.
- Every line of up to five bar lines, chords, signs and brackets that has a bar line is either
  refused, or read as just the bars between its bar lines.
- Generated libraries have to read the same with any mix of line endings.
- Every pair of ornaments is tried on minor and other chords. Only `no3` may change which they are.
- Transposed chord names are read back, on every root and for every instrument.
- Generated tunes are scrolled through in windows of many sizes, to see every chord.
- Medleys are built from random slides and linked tunes, and compared with a simple model for any
  instrument. Once saved, they have to load with the same bars and chords. Their saved parts are
  compared with the screen, and have to load in concert pitch.
- Saving is tried on a disk that's full, and on one that fails at each step.
- The built program is run on the first medley above, on 5,000 tunes, on a folder that has symbolic
  links, and on a medley of 100,000 chords and its part.
