//! The standard signs of braille music, in Braille ASCII, and its rules for octave signs.
use stet_braille::{IntervalRules, Marking, PhrasingSigns, SignTables, Style};

pub fn standard_style(key: i64, width: usize) -> Style {
    let signs = SignTables {
        notes: [b"YZ&=(!)", b"NOPQRST", b"?:$]\\[W", b"DEFGHIJ"].map(|row| row.map(|c| vec![c])),
        rests: ["M", "U", "V", "X"].map(Vec::from),
        dot: "'".into(),
        accidentals: ["<<", "<", "*", "%", "%%"].map(Vec::from),
        octaves: ["@@", "@", "^", "_", "\"", ".", ";", ",", ",,"].map(Vec::from),
        space: " ".into(),
        sectional_bar: "<K'".into(),
        final_bar: "<K".into(),
        repeat: "7".into(),
        hyphen: "\"".into(),
        phrasing: Some(PhrasingSigns {
            tie: "@C".into(),
            slur: "C".into(),
            opening_bracket: ";B".into(),
            closing_bracket: "^2".into(),
        }),
    };
    let intervals = IntervalRules {
        unison: Marking::Unmarked,
        second: Marking::Unmarked,
        third: Marking::Unmarked,
        fourth: Marking::AcrossOctaves,
        fifth: Marking::AcrossOctaves,
        sixth: Marking::Marked,
        seventh: Marking::Marked,
    };
    Style { signs, intervals, key, width }
}

/// The standard style without the signs for ties and slurs, which allows narrower lines.
pub fn plain_style(key: i64, width: usize) -> Style {
    let mut style = standard_style(key, width);
    style.signs.phrasing = None;
    style
}

/// Returns the signature for a heading, which is empty in C major. `key` is from -7 to 7.
pub fn key_signature(key: i64) -> Vec<u8> {
    let sign = if key < 0 { b'<' } else { b'%' };
    match key.unsigned_abs() as usize {
        count @ 0..=3 => vec![sign; count],
        count => vec![b'#', b"DEFG"[count - 4], sign],
    }
}

/// Turns Braille ASCII into Unicode's braille patterns.
pub fn to_unicode(cells: &[u8]) -> String {
    const BY_DOTS: &[u8; 64] =
        b" A1B'K2L@CIF/MSP\"E3H9O6R^DJG>NTQ,*5<-U8V.%[$+X!&;:4\\0Z7(_?W]#Y)=";
    let pattern = |cell: &u8| {
        let dots = BY_DOTS.iter().position(|each| each == cell).expect("a Braille ASCII cell");
        char::from_u32(0x2800 + dots as u32).expect("a braille pattern")
    };
    cells.iter().map(pattern).collect()
}
