# squaring

Squares the corners of hand-traced buildings. It's a library in Stet, for a map editor in Rust.
