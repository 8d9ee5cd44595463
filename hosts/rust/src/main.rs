//! Prints a melody from standard input as braille, with the words that each line came from.
use std::error::Error;
use std::io::{self, BufWriter, Write};
use std::process::ExitCode;
use transcribe::tables::{key_signature, standard_style, to_unicode};

const USAGE: &str =
    "usage: transcribe KEY WIDTH < MELODY (KEY counts sharps, or flats if negative)";

fn run() -> Result<(), Box<dyn Error>> {
    let args: Vec<String> = std::env::args().skip(1).collect();
    let [key, width] = args.as_slice() else {
        return Err(USAGE.into());
    };
    let style = standard_style(key.parse().or(Err(USAGE))?, width.parse().or(Err(USAGE))?);
    let lines = transcribe::transcribe(&style, &io::read_to_string(io::stdin())?)?;

    let mut out = BufWriter::new(io::stdout().lock());
    if style.key != 0 {
        writeln!(out, "{}", to_unicode(&key_signature(style.key)))?;
    }
    for line in lines {
        let (first, last) = (&line.links[0].item, &line.links[line.links.len() - 1].item);
        writeln!(out, "{}  words {}-{}", to_unicode(&line.cells), first.id, last.id)?;
    }
    Ok(out.flush()?)
}

fn main() -> ExitCode {
    match run() {
        Ok(()) => ExitCode::SUCCESS,
        Err(problem) => {
            eprintln!("transcribe: {problem}");
            ExitCode::FAILURE
        }
    }
}
