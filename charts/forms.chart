# Progressions that many tunes are built on.

Title: Blues in B flat
Key: Bb

|: Bb13 | Eb9 | Bb13 | Fm9 Bb13 |
| Eb9 | Edim7 | Bb13 | Dm7 G7#9 |
| Cm9 | F13 |1. Bb13 G7alt | Cm9 F13b9 :|
|2. Bb6/9 |

Title: Minor Blues
Key: Cm

|: Cm6 | Dm7b5 G7b9 | Cm6 | C7b9 |
| Fm7 | % | Cm6 | % |
| Ab13 | G7#5 | Cm6 | Dm7b5 G7b9 :|

Title: Rhythm Changes
Key: Bb
Form: A A Bridge A Tag

[A]
| Bbmaj7 G7 | Cm7 F7 | Dm7 G7 | Cm7 F7 |
| Fm7 Bb7 | Ebmaj7 Ab7 | Cm7 F7 | Bb6 |
[Bridge]
| D7 | % | G7 | % |
| C7 | % | F7 | % |
[Tag]
|: Dm7 G7 | Cm7 F7 :| x3 | Bbmaj9 |
