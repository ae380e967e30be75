# Find Those Chord Changes

A full-screen terminal program that searches a big band's library by chord progression, in any key.
It opens each match at the right bars, transposed for any instrument, and links to the tunes that
share the chords that follow.

    stet build
    tmp/main                        # a sample library of 14 tunes
    tmp/main charts                 # every .chart file in a folder and below it
    tmp/main charts/forms.chart     # or any number of files and folders

In the samples, type `dm7 g7 cmaj7`, press Tab to simplify the chords, and press Enter. After You've
Gone opens where its B section leads back into A. Press `i` to see it as the trumpets would, and
Enter to go on to a tune that continues the same way.

| In the list | |
|-|-|
| type | chords, with spaces between them |
| Tab | treat ornamented chords as their simpler forms, or stop |
| Up, Down, Enter | choose a tune and open it |
| Escape | clear the chords |
| Ctrl-O | see which charts couldn't be read, and why |
| Ctrl-Q | quit, here or in a tune |

| In a tune | |
|-|-|
| Left, Right | go to another match. It's highlighted, and the shared chords after it are underlined |
| Up, Down, Enter | choose a linked tune, and open it at the shared bars |
| `i` | choose the instrument |
| Page Up, Page Down | scroll the chart |
| Escape | go back one step |

A link says how many of the next chords the other tune shares, and how many semitones higher or
lower it has them. `+ match` means that it arrives there by the matched chords too.

## Writing a chart
Charts are UTF-8 text, in concert pitch. A file may hold many, and each begins with its title.

    # Composer, Key and Form are optional.
    Title: Opener
    Composer: A. Writer
    Key: Eb
    Form: A B A Coda

    [A]
    |: Eb6 | Cm7 / / C7 |1. Fm7 | Bb7 :|2. Fm7 Bb7 | Eb6 |
    [B]
    | Bbm7 Eb7 | % | Abmaj7 | N.C. |
    [Coda]
    |: Fm9 Bb13(b9) :| x3 | Eb6/9 |

- `[A]` starts a section, at the start of a line. `Form` plays the sections in another order, which
  is how to write a D.C., a D.S. or a coda. If a name has a space, put commas between the names.
- `|:` and `:|` repeat, twice unless `x3` follows. `1.`, `2.` or `1,2.` starts an ending.
- `/` holds the chord, `%` plays the last bar again, and `N.C.` is a break.
- The usual symbols are read, such as `C-7`, `Cmi7`, `CΔ`, `Cø`, `C°7`, `C+`, `C7alt`, `C9sus`,
  `Cm(maj7)`, `C7(b9,#11)` and `C/E`.

| Simplified, these count | as |
|-|-|
| C6, C6/9, Cmaj7, Cadd9, Csus4, C/E | C |
| Cm6, Cm7, Cm11, Cm(maj7) | Cm |
| C9, C13, C7b9, C7#5, C7alt, C7sus4 | C7 |
| Cm9b5 | Cm7b5 |
| Cdim7 | Cdim |
| Cmaj7#5 | Caug |

## What's proved, and what's tested
Once the chords have been read and put in playing order, these are proved:
- A search finds every place where a tune has the chords in some key, and no other place. It lists
  just the tunes that have such a place.
- Moving the query to another key, or respelling its roots and bass notes, finds the same places,
  with exact or simplified chords.
- A held chord counts once, in a tune and in a query.
- The chord that's worked out for an instrument sounds as the chord in the chart.
- The place chosen for a link has the next chords, and no place in that tune has more of them. A
  tune that has two or more of them always has such a place.

These are only tested: reading symbols and charts, the pitch of each note name and instrument, the
families above, the order of play through repeats, endings and forms, turning a match back into
bars, the order of the links, loading files, and all that's on the screen. Playing order and matching
are compared with plain models on generated charts, and the built program is run on 5,000 tunes.
