//! Melodies far longer than any real one, to show that the work grows only with their length.
use std::time::{Duration, Instant};
use stet_braille::Style;
use transcribe::tables::{plain_style, standard_style};
use transcribe::transcribe;

fn write_a_million(phrase: &str, style: &Style) {
    let is_item = |word: &&str| !word.starts_with(['|', '/']);
    let melody = phrase.repeat(1_000_000 / phrase.split_whitespace().filter(is_item).count());
    let began = Instant::now();
    let lines = transcribe(style, &melody).unwrap();
    assert!(began.elapsed() < Duration::from_secs(30));

    assert!(lines.iter().all(|line| line.cells.len() <= style.width));
    let pushed = (1..).zip(melody.split_whitespace()).filter(|(_, word)| is_item(word));
    let linked = lines.iter().flat_map(|line| &line.links);
    assert!(linked.map(|link| link.item.id).eq(pushed.map(|(id, _)| id)));
}

#[test]
fn in_measures() {
    for width in [12, 40, 1 << 56] {
        write_a_million(
            "c4 f#4:8. r bb5 | c4 f#4:8. r bb5 | e##0:2.... g8 | ",
            &plain_style(-3, width),
        );
    }
}

#[test]
fn with_no_bar_lines() {
    for width in [12, 40, 500_000, 1 << 56] {
        write_a_million("c4 f#4:8. r f4 e##0:2.... ", &plain_style(-3, width));
    }
}

#[test]
fn with_ties_and_slurs() {
    let long_slur = format!("(c4 {} c4) ", "d4 r | ".repeat(400_000));
    for width in [16, 1 << 56] {
        for phrase in ["(c4 | f#4~ | f#4) (g4 r a4) ", "f#4~ ", "f#4:2.~ | ", &long_slur] {
            write_a_million(phrase, &standard_style(-3, width));
        }
    }
}

#[test]
fn with_breaks() {
    let long_part = format!("c4 | {} / ", "d4 r ".repeat(200_000));
    for width in [16, 1 << 56] {
        for phrase in ["f#4 / ", "(c4 / | f#4~ / f#4) (g4 r | / / a4) ", &long_part] {
            write_a_million(phrase, &standard_style(-3, width));
        }
    }
}
