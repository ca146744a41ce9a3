//! Checks the rules in NOTES.md on many maps, slowly, and with none of the library's geometry.

// What the tests share. `checks::square_by_the_rules` names the check for each rule.
mod checks;
mod geometry;
mod maps;
mod model;

// The tests.
mod gaps;
mod repeated_calls;
mod scribbles;
mod selections;
mod snaps;
mod squareness;
