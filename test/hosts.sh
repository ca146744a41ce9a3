#!/bin/sh
# Builds the library as a crate, and runs the Rust editor's tests and demo against it.
set -eu

stet build --lib rust squaring.stet -o dist/rust
cargo test --offline --quiet --release --manifest-path hosts/rust/Cargo.toml
cargo run --offline --quiet --release --manifest-path hosts/rust/Cargo.toml > dist/demo.svg 2> dist/demo.log
grep -q "</svg>" dist/demo.svg

# Each narrow gap that the demo lists is marked.
listed=$(grep -c "^Narrow gap" dist/demo.log)
test "$(grep -c "class='narrow'" dist/demo.svg)" = "$listed"
