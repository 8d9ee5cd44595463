use std::collections::BTreeSet;
use std::io::Write;
use std::process::{Command, Stdio};
use transcribe::score::{parse_event, Event};
use transcribe::tables::standard_style;
use transcribe::transcribe;

/// Returns what the command printed, or its complaint if it failed. A failure prints no lines.
fn run(args: &[&str], melody: &str) -> Result<String, String> {
    let mut child = Command::new(env!("CARGO_BIN_EXE_transcribe"))
        .args(args)
        .stdin(Stdio::piped())
        .stdout(Stdio::piped())
        .stderr(Stdio::piped())
        .spawn()
        .unwrap();
    child.stdin.take().unwrap().write_all(melody.as_bytes()).unwrap();
    let output = child.wait_with_output().unwrap();
    assert!(output.status.success() || output.stdout.is_empty());
    match output.status.success() {
        true => Ok(String::from_utf8(output.stdout).unwrap()),
        false => Err(String::from_utf8(output.stderr).unwrap()),
    }
}

#[test]
fn a_tune_is_printed_under_its_key_signature() {
    let ode = "f#4 f#4 g4 a4 | a4 g4 f#4 e4 | d4 d4 e4 f#4 | f#4:4. e4:8 e4:2 |]";
    let expected = "⠩⠩\n⠐⠻⠻⠳⠪⠀⠪⠳⠻⠫⠀⠱⠱⠫⠻  words 1-14\n⠐⠻⠄⠋⠏⠣⠅  words 16-18\n";
    assert_eq!(run(&["2", "16"], ode).unwrap(), expected);
    assert_eq!(run(&["-4", "16"], "ab4").unwrap(), "⠼⠙⠣\n⠐⠪  words 1-1\n");
}

#[test]
fn a_signature_spells_out_three_flats_and_counts_seven_sharps() {
    assert_eq!(run(&["7", "40"], "c#4 c4").unwrap(), "⠼⠛⠩\n⠐⠹⠡⠹  words 1-2\n");
    assert_eq!(run(&["-3", "40"], "eb4 e4").unwrap(), "⠣⠣⠣\n⠐⠫⠡⠫  words 1-2\n");
}

#[test]
fn the_other_values_double_accidentals_and_the_thin_double_bar_are_read() {
    let melody = "c4:1 d4:16 r:32 ebb4:64 f##4:128. || r g4";
    assert_eq!(run(&["0", "40"], melody).unwrap(), "⠐⠽⠵⠥⠣⠣⠫⠩⠩⠛⠄⠣⠅⠄⠀⠧⠐⠳  words 1-8\n");
}

#[test]
fn bad_arguments_get_the_usage() {
    let usage = "usage: transcribe KEY WIDTH < MELODY (KEY counts sharps, or flats if negative)";
    for args in [&["0"][..], &["x", "40"], &["0", "-1"]] {
        assert_eq!(run(args, "").unwrap_err(), format!("transcribe: {usage}\n"));
    }
}

#[test]
fn a_bad_word_is_named() {
    assert_eq!(
        run(&["0", "40"], "c4 d4 /| e4").unwrap_err(),
        "transcribe: word 3 (/|): not a note, a rest, a bar line or a break\n"
    );
    assert_eq!(
        run(&["0", "40"], "c4 h4").unwrap_err(),
        "transcribe: word 2 (h4): not a note, a rest, a bar line or a break\n"
    );
    assert_eq!(
        run(&["0", "40"], "c4 | |").unwrap_err(),
        "transcribe: word 3 (|): a bar line has to come after a note or a rest\n"
    );
}

#[test]
fn a_bar_line_or_a_break_takes_no_value_and_a_colon_needs_a_real_one() {
    for word in ["|:4", "/:4", "r:", "r:3", "d4:"] {
        assert_eq!(
            run(&["0", "40"], &format!("c4 {word}")).unwrap_err(),
            format!("transcribe: word 2 ({word}): not a note, a rest, a bar line or a break\n")
        );
    }
}

#[test]
fn a_word_with_its_marks_out_of_order_or_on_a_rest_is_unreadable() {
    for (melody, word) in [("(c4 d4~)", "2 (d4~))"), ("(r", "1 ((r)"), ("r:2~", "1 (r:2~)")] {
        assert_eq!(
            run(&["0", "40"], melody).unwrap_err(),
            format!("transcribe: word {word}: not a note, a rest, a bar line or a break\n")
        );
    }
}

/// What a user calls the word. There's no `_` arm, so a new kind of word has to be named here.
fn kind(event: Event) -> &'static str {
    match event {
        Event::Note(..) => "a note",
        Event::Rest(_) => "a rest",
        Event::Bar(_) => "a bar line",
        Event::Break => "a break",
    }
}

#[test]
fn the_complaint_about_any_bad_word_lists_just_the_kinds_that_are_taken() {
    // Every word of up to two printable characters, which is enough to make one of each kind.
    let chars = || '!'..='~';
    let pairs = chars().flat_map(|first| chars().map(move |second| format!("{first}{second}")));
    let words: Vec<String> = chars().map(String::from).chain(pairs).collect();
    let taken: BTreeSet<_> = words.iter().filter_map(|word| parse_event(word)).map(kind).collect();

    let style = standard_style(0, 40);
    for word in words.iter().filter(|word| parse_event(word).is_none()) {
        let complaint = transcribe(&style, word).unwrap_err().to_string().replace(" or ", ", ");
        let listed = complaint.strip_prefix(&format!("word 1 ({word}): not ")).unwrap();
        assert_eq!(listed.split(", ").collect::<BTreeSet<_>>(), taken, "{word}");
    }
}

#[test]
fn ties_and_slurs_are_printed() {
    let melody = "(c4 d4 e4 f4 g4 a4:2.)~ (a4 b4)";
    assert_eq!(run(&["0", "40"], melody).unwrap(), "⠰⠃⠐⠹⠱⠫⠻⠳⠎⠄⠘⠆⠈⠉⠪⠉⠺  words 1-8\n");
}

#[test]
fn a_bad_mark_is_named() {
    for (melody, complaint) in [
        ("c4~ r", "2 (r): a tie has to reach a note with the same letter, alteration and octave"),
        ("(c4 (d4", "2 ((d4): a slur can't begin while another is open"),
        ("c4)", "1 (c4)): there's no slur to end"),
        ("(c4)", "1 ((c4)): a note can't both begin and end a slur"),
    ] {
        let expected = format!("transcribe: word {complaint}\n");
        assert_eq!(run(&["0", "40"], melody).unwrap_err(), expected);
    }
}

#[test]
fn a_slash_ends_a_line() {
    let expected = "⠐⠹⠧⠐  words 2-3\n⠧⠐⠱  words 6-7\n";
    assert_eq!(run(&["0", "40"], "/ c4 r / / r d4 | /").unwrap(), expected);
}
