[package]
name = "transcribe"
version = "0.1.0"
edition = "2021"

[dependencies]
stet_braille = { path = "../../dist/rust" }
