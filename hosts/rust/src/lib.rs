//! A small caller of the braille library, with the parts that a transcription service would own.
pub mod score;
pub mod tables;

use score::{parse_event, Event};
use std::error::Error;
use stet_braille::{Line, Style, Writer};

/// Writes a melody in `score`'s notation. Each link's id is the number of its word, from 1.
pub fn transcribe(style: &Style, melody: &str) -> Result<Vec<Line>, Box<dyn Error>> {
    let mut writer = Writer::new(style)?;
    let mut lines = Vec::new();
    for (id, word) in (1..).zip(melody.split_whitespace()) {
        let finished = push(&mut writer, id, word);
        lines.extend(finished.map_err(|problem| format!("word {id} ({word}): {problem}"))?);
    }
    lines.extend(writer.finish()?);
    Ok(lines)
}

fn push(writer: &mut Writer, id: u64, word: &str) -> Result<Vec<Line>, Box<dyn Error>> {
    Ok(match parse_event(word).ok_or("not a note, a rest, a bar line or a break")? {
        Event::Note(pitch, length, marks) => {
            writer.push_marked_note(id, &pitch, &length, &marks)?
        }
        Event::Rest(length) => writer.push_rest(id, &length)?,
        Event::Bar(bar) => writer.push_bar(bar)?,
        Event::Break => writer.push_break()?,
    })
}
