#!/bin/sh
# Builds the library as a crate, and runs the Rust editor's tests and demo against it.
set -eu

stet build --lib rust squaring.stet -o dist/rust
cargo test --offline --quiet --release --manifest-path hosts/rust/Cargo.toml
cargo run --offline --quiet --release --manifest-path hosts/rust/Cargo.toml > dist/demo.svg
grep -q "</svg>" dist/demo.svg
