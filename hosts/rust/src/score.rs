//! A small text notation, which stands in for the service's score import.
use stet_braille::{Alteration, Bar, Length, Letter, Marks, Pitch, Value};

pub enum Event {
    Note(Pitch, Length, Marks),
    Rest(Length),
    Bar(Bar),
    Break,
}

/// Reads a note such as `f#4:8.`, a rest such as `r:2`, one of `|`, `||` and `|]`, or `/` for a
/// line break. A note or a rest with no value is a quarter. A note may have `(` before it to begin
/// a slur, and after it `)` to end one and then `~` for a tie.
pub fn parse_event(word: &str) -> Option<Event> {
    Some(match word {
        "|" => Event::Bar(Bar::Single),
        "||" => Event::Bar(Bar::Sectional),
        "|]" => Event::Bar(Bar::Final),
        "/" => Event::Break,
        _ if word.starts_with('r') => parse_rest(word)?,
        _ => parse_note(word)?,
    })
}

fn parse_rest(word: &str) -> Option<Event> {
    let (name, length) = split_length(word)?;
    (name == "r").then_some(Event::Rest(length))
}

fn parse_note(word: &str) -> Option<Event> {
    let (word, begins_slur) = word.strip_prefix('(').map_or((word, false), |rest| (rest, true));
    let (word, is_tied) = word.strip_suffix('~').map_or((word, false), |rest| (rest, true));
    let (word, ends_slur) = word.strip_suffix(')').map_or((word, false), |rest| (rest, true));
    let (name, length) = split_length(word)?;
    Some(Event::Note(parse_pitch(name)?, length, Marks { is_tied, begins_slur, ends_slur }))
}

/// Returns what's before the word's colon, and the length after it, which is a quarter by default.
fn split_length(word: &str) -> Option<(&str, Length)> {
    let (name, length) = word.split_once(':').unwrap_or((word, "4"));
    Some((name, parse_length(length)?))
}

fn parse_pitch(name: &str) -> Option<Pitch> {
    use Letter::*;
    let [letter, alteration @ .., octave @ b'0'..=b'9'] = name.as_bytes() else {
        return None;
    };
    let letter = [C, D, E, F, G, A, B][b"cdefgab".iter().position(|each| each == letter)?];
    let alteration = match alteration {
        b"bb" => Alteration::DoubleFlat,
        b"b" => Alteration::Flat,
        b"" => Alteration::Natural,
        b"#" => Alteration::Sharp,
        b"##" => Alteration::DoubleSharp,
        _ => return None,
    };
    Some(Pitch { letter, alteration, octave: octave - b'0' })
}

fn parse_length(text: &str) -> Option<Length> {
    let number = text.trim_end_matches('.');
    let value = match number {
        "1" => Value::Whole,
        "2" => Value::Half,
        "4" => Value::Quarter,
        "8" => Value::Eighth,
        "16" => Value::Sixteenth,
        "32" => Value::ThirtySecond,
        "64" => Value::SixtyFourth,
        "128" => Value::HundredTwentyEighth,
        _ => return None,
    };
    Some(Length { value, dots: u8::try_from(text.len() - number.len()).ok()? })
}
