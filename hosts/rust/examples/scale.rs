use stet_braille::{Alteration, Bar, Length, Letter, Pitch, Value, Writer};
use transcribe::tables::{standard_style, to_unicode};

fn main() -> Result<(), Box<dyn std::error::Error>> {
    let mut writer = Writer::new(&standard_style(0, 40))?; // C major, 40 cells to a line.
    let quarter = Length { value: Value::Quarter, dots: 0 };
    let mut lines = Vec::new();
    for (id, letter) in (1..).zip([Letter::C, Letter::D, Letter::E]) {
        let pitch = Pitch { letter, alteration: Alteration::Natural, octave: 4 };
        lines.extend(writer.push_note(id, &pitch, &quarter)?);
    }
    lines.extend(writer.push_rest(4, &quarter)?);
    lines.extend(writer.push_bar(Bar::Final)?);
    lines.extend(writer.finish()?);

    for line in lines {
        for link in line.links {
            println!("{}: {}", link.item.id, to_unicode(&line.cells[link.start..link.end]));
        }
    }
    Ok(())
}
