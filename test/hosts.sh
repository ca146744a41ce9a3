#!/bin/sh
# Builds the library as a crate, and runs the Rust editor's tests against it.
set -eu

stet build --lib rust squaring.stet -o dist/rust
cargo test --offline --quiet --release --manifest-path hosts/rust/Cargo.toml
