# Tunes from before 1930, with changes as a band might fake them. They're here to try searches on.

Title: After You've Gone
Composer: Turner Layton
Key: Bb
Form: A B A C

[A]
| Ebmaj7 | %      | Ebm6   | Ab9     |
| Bbmaj7 | %      | Dm7    | G7      |
[B]
| C9     | %      | F13    | %       |
| Bb6    | %      | Fm7    | Bb7     |
[C]
| Cm7    | G7     | Cm7    | Ab9     |
| Bbmaj7 | Am7 D7 | Gm7    | C#dim7  |
| Bb6/F  | G7     | Cm7    | F7      |
| Bb6    | %      | Fm7    | Bb7     |

Title: Ain't Misbehavin'
Composer: Fats Waller and Harry Brooks
Key: Eb

[A]
|: Eb6 Edim7 | Fm7 F#dim7 | Eb/G G7#5 | Ab6 Db9 |
| Eb/G C7 | Fm7 Bb7 |1. G7 C7 | F7 Bb7 :|
|2. Eb6 Ab7 | Eb6 G7 |
[B]
| Cm | Ab7/C | F7/C | C7 |
| Bb6 G7 | Cm7 F7 | Bb7 C7 | F7 Bb7 |
[A]
| Eb6 Edim7 | Fm7 F#dim7 | Eb/G G7#5 | Ab6 Db9 |
| Eb/G C7 | Fm7 Bb7 | Eb6 | Fm7 Bb7 |

Title: Avalon
Composer: Vincent Rose
Key: F

[A]
|: Gm7 | C7 | Gm7 | C7 |
| Fmaj7 | % | F6 | % :|
[B]
| Am7b5 | % | D7b9 | % |
| Gm7 | % | Bbm7 | Eb9 |
[C]
| Fmaj7 | Eb7 | D7 | % |
| Gm7 | C7 | F6 | % |

Title: Bye Bye Blackbird
Composer: Ray Henderson
Key: F

[A]
| Fmaj7 | % | Gm7 C7 | Fmaj7 |
| F/A | Abdim7 | Gm7 | C7 |
| Gm | Gm(maj7) | Gm7 | C7 |
| Gm7 | C7 | Fmaj7 | F6 |
[B]
| F7 | % | Am7b5 | D7b9 |
| Gm7 | % | Bbm7 Eb7 | Gm7 C7 |
[C]
| Fmaj7 | % | Am7b5 | D7 |
| Gm7 | C7 | F6 | % |

Title: Honeysuckle Rose
Composer: Fats Waller
Key: F

[A]
|: Gm7 C7 | % | % | % |
| F6 F7/A | Bb6 C7 |1. F6 | Am7 D7 :|
|2. F6 | % |
[B]
| Cm7 | F7 | Bb6 | % |
| Dm7 | G7 | C7 | % |
[A]
| Gm7 C7 | % | % | % |
| F6 F7/A | Bb6 C7 | F6 | % |

Title: Indiana
Composer: James F. Hanley
Key: F

[A]
|: Fmaj7 Eb7 | D7 | G7 | % |
|1. Gm7 | C7 | Fmaj7 | Cm7 F7 |
| Bbmaj7 | Eb9 | Fmaj7 | D7 |
| G7 | % | Gm7 | C7 :|
|2. Em7b5 | A7b9 | Dm | A7 |
| Dm | A7 | Dm | G#dim7 |
| Am7 D7 | Gm7 C7 | F6 | % |

Title: Ja-Da
Composer: Bob Carleton
Key: F

[A]
| F6 D7 | G7 C7 | F6 | Gm7 C7 |
| F6 D7 | G7 | C7 | % |
[B]
| F6 Abdim7 | Gm7 C7 | F6 Abdim7 | Gm7 C7 |
| F6 D7 | G7 C7 | F6 | % |

Title: St. James Infirmary
Composer: Traditional
Key: Dm

|: Dm A7 | Dm | Dm Gm6 | A7 |
| Dm A7/E | Dm/F Bm7b5 | Bb7 A7#5 |1,2. Dm A7 :|
|3. Dm6 |

Title: Sweet Georgia Brown
Composer: Ben Bernie and Maceo Pinkard
Key: Ab

[A]
|: F7 | % | % | % |
| Bb7 | % | % | % |
|1. Eb7 | % | Bbm7 | Eb7 |
| Ab6 | Bbm7 Eb7 | Ab6 | Gm7b5 C7 :|
|2. Fm | C7 | Fm | C7 |
| Ab7 G7 | Gb7 F7 | Bb7 Eb7 | Ab6 |

Title: Tea for Two
Composer: Vincent Youmans
Key: Ab

[A]
| Bbm7 Eb7 | % | Abmaj7 Db7 | Cm7 Bdim7 |
| Bbm7 Eb7 | % | Abmaj7 | % |
[B]
| Dm7 G7 | % | Cmaj7 F7 | Em7 D#dim7 |
| Dm7 G7 | % | Cmaj7 | Eb7 |
[C]
| Bbm7 Eb7 | % | Abmaj7 Db7 | Cm7 Bdim7 |
| Bbm7 Eb7 | % | Cm7b5 | F7b9 |
[D]
| Bbm7 | Cm7b5 F7 | Bbm7 | Dbm6 |
| Ab/C Bdim7 | Bbm7 Eb7 | Ab6 | % |

Title: When the Saints Go Marching In
Composer: Traditional
Key: F

[Intro]
| N.C. | % |
[Chorus]
|: F | % | % | % |
| F | D7 | G7 | C7 |
| F | F7 | Bb | Bbm |
| F/C D7 | G7 C7 | F | % :| x3
