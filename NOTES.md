# Notes

## Open questions
- **Must a tune that shares "the chords that follow" have the searched chords too?** We assume not.
  It's listed if it has at least the next two chords, or the searched chords and the next one.
- **How simple is a "simpler form"?** We assume a chord's family, so that C6, Cmaj7 and C are one
  chord, as are Cm7 and Cm, but C7 isn't C.
- **Does a tune's last bar lead back to its first?** We assume not, unless the chart says so.

## Rules that must always hold
1. Typing my chords in another key finds the same tunes, at the same bars.
2. Every place where a tune has my chords is found, and no place where it doesn't.
3. Bars are searched in the order that the band plays them, through repeats and endings.
4. A chord that's held counts once, however many beats or bars it lasts.
5. Sharp and flat spellings of one pitch match each other.
6. A player who reads the transposed chords sounds the same chords as the rest of the band.
7. A chart that can't be read is named, with its line, and never costs me the other charts.
