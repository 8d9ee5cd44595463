// Turns a stream of melody notes into lines of braille music.
