# Find Those Chord Changes

A full-screen terminal program that searches a big band's library by chord progression, in any key.
