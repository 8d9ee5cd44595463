use stet_braille::*;
use transcribe::tables::{plain_style, standard_style};
use transcribe::transcribe;

const MIDDLE_C: Pitch = Pitch { letter: Letter::C, alteration: Alteration::Natural, octave: 4 };
const QUARTER: Length = Length { value: Value::Quarter, dots: 0 };

#[test]
fn links_lead_from_cells_to_source_notes() {
    let lines = transcribe(&standard_style(0, 40), "c4 | bb4:2. r |]").unwrap();
    assert_eq!(lines.len(), 1);
    assert_eq!(lines[0].cells, b"\"? <\"T'V<K");
    let links: Vec<_> = lines[0].links.iter().map(|l| (l.item.id, l.start..l.end)).collect();
    assert_eq!(links, [(1, 0..2), (3, 3..7), (4, 7..8)]);
}

#[test]
fn the_callers_rules_decide_the_octave_signs() {
    let mut style = standard_style(0, 40);
    assert_eq!(transcribe(&style, "a4 c5 g5").unwrap()[0].cells, b"\"[?\\");
    style.intervals.third = Marking::AcrossOctaves;
    style.intervals.fifth = Marking::Marked;
    assert_eq!(transcribe(&style, "a4 c5 g5").unwrap()[0].cells, b"\"[.?.\\");
}

#[test]
fn a_bad_style_is_refused_with_its_reason() {
    let narrow = Writer::new(&standard_style(0, 15));
    assert!(matches!(narrow, Err(stet::Error::Failed(BadStyle::TooNarrow(16)))));
    let mut style = plain_style(0, 11);
    assert!(matches!(Writer::new(&style), Err(stet::Error::Failed(BadStyle::TooNarrow(12)))));
    style.signs.repeat = style.signs.dot.clone();
    let problem = Writer::new(&style).unwrap_err();
    assert_eq!(problem.to_string(), "the sign repeat could be read as dot");
    assert!(matches!(Writer::new(&standard_style(8, 40)), Err(stet::Error::Call(_))));
}

#[test]
fn the_widest_line_ends_at_a_break() {
    let lines = transcribe(&standard_style(0, 1 << 56), "c4 d4 / e4 |]").unwrap();
    let cells: Vec<_> = lines.iter().map(|line| &line.cells).collect();
    assert_eq!(cells, [b"\"?:\"", b"\"$<K"]);
}

#[test]
fn a_width_out_of_range_is_refused_with_the_limit() {
    let reason = |width: usize| Writer::new(&standard_style(0, width)).unwrap_err().to_string();
    assert_eq!(reason(15), "a line needs at least 16 cells with these signs");

    // README.md says which widths are quoted as negative. If Stet stops doing that, take it out.
    for (width, quoted) in [
        (72057594037927937, "72057594037927937"),
        (9223372036854775807, "9223372036854775807"),
        (9223372036854775808, "-9223372036854775808"),
        (18446744073709551615, "-1"),
    ] {
        let expected = format!("style.width: {quoted} isn't a Size, where 0 <= it <= 1 << 56");
        assert!(reason(width).ends_with(&expected), "{}", reason(width));
    }
}

#[test]
fn a_refused_push_leaves_the_writer_as_it_was() {
    let mut writer = Writer::new(&standard_style(0, 40)).unwrap();
    assert!(matches!(writer.push_bar(Bar::Single), Err(stet::Error::Failed(EmptyMeasure { .. }))));
    writer.push_note(1, &MIDDLE_C, &QUARTER).unwrap();
    assert!(writer.push_note(2, &Pitch { octave: 9, ..MIDDLE_C }, &QUARTER).is_err());
    assert!(writer.push_rest(3, &Length { dots: 5, ..QUARTER }).is_err());
    assert_eq!(writer.finish().unwrap()[0].cells, b"\"?");
}

#[test]
fn a_link_gives_back_its_marks() {
    let lines = transcribe(&standard_style(0, 40), "(c4 d4)~").unwrap();
    assert_eq!(lines[0].cells, b"\"?C:@C");
    let marks: Vec<_> = lines[0].links.iter().map(|link| &link.item.marks).collect();
    assert_eq!(marks[0], &Marks { is_tied: false, begins_slur: true, ends_slur: false });
    assert_eq!(marks[1], &Marks { is_tied: true, begins_slur: false, ends_slur: true });
}

#[test]
fn a_refused_mark_comes_with_its_reason() {
    let tied = Marks { is_tied: true, begins_slur: false, ends_slur: false };
    let mut writer = Writer::new(&plain_style(0, 12)).unwrap();
    let refused = writer.push_marked_note(1, &MIDDLE_C, &QUARTER, &tied);
    assert!(matches!(refused, Err(stet::Error::Failed(BadPhrasing::NoSigns))));

    let mut writer = Writer::new(&standard_style(0, 16)).unwrap();
    writer.push_marked_note(1, &MIDDLE_C, &QUARTER, &tied).unwrap();
    let refused = writer.push_rest(2, &QUARTER);
    assert!(matches!(refused, Err(stet::Error::Failed(BadPhrasing::BrokenTie))));
    writer.push_note(3, &MIDDLE_C, &QUARTER).unwrap();
    assert_eq!(writer.finish().unwrap()[0].cells, b"\"?@C?");
}

#[test]
fn a_break_after_a_bar_line_gives_back_its_line() {
    let mut writer = Writer::new(&plain_style(0, 12)).unwrap();
    writer.push_note(1, &MIDDLE_C, &QUARTER).unwrap();
    writer.push_bar(Bar::Single).unwrap();
    assert_eq!(writer.push_break().unwrap()[0].cells, b"\"?");
    assert!(writer.push_break().unwrap().is_empty());
    assert!(writer.finish().unwrap().is_empty());
}
