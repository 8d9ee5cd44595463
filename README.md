# Braille Melody Line Writer
A library, called from Rust, that turns a stream of melody notes into lines of braille music.
