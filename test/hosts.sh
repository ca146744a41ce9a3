#!/bin/sh
# Builds the library as a crate, and runs the Rust editor's tests and demo against it.
set -eu

stet build --lib rust squaring.stet -o dist/rust
cargo test --offline --quiet --release --manifest-path hosts/rust/Cargo.toml
cargo run --offline --quiet --release --manifest-path hosts/rust/Cargo.toml > dist/demo.svg 2> dist/demo.log
grep -q "</svg>" dist/demo.svg

# Each narrow gap that the demo lists is marked.
listed=$(grep -c "^Narrow gap" dist/demo.log)
test "$(grep -c "class='narrow'" dist/demo.svg)" = "$listed"

# README.md's first example prints what it shows.
first_block() { awk -v fence='```'"$1" '$0 == fence { on = 1; next } on && /^```/ { exit } on' README.md; }
rm -rf dist/readme
cargo new --quiet --vcs none dist/readme
cargo add --offline --quiet --manifest-path dist/readme/Cargo.toml --path dist/rust
first_block rust > dist/readme/src/main.rs
cargo run --offline --quiet --manifest-path dist/readme/Cargo.toml > dist/readme.log
first_block text | diff - dist/readme.log
