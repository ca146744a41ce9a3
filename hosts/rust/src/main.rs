//! Squares a made-up settlement, and prints it before and after as an SVG picture.

use editor::{sample::Tracer, Editor};
use stet_squaring::{Options, Point, Report};

/// The space around each half of the picture, in millimetres.
const MARGIN: i64 = 2000;

fn main() -> Result<(), Box<dyn std::error::Error>> {
    let mut tracer = Tracer::new(5, 0.2);
    tracer.settlement(4);
    let mut editor = Editor::new(tracer.points, tracer.features);
    let traced = editor.points().to_vec();

    let report = editor.square(&Options::default())?;
    eprintln!("Moved {} of {} points.", report.moves.len(), traced.len());
    eprintln!("Partly squared: {:?}", report.partly_squared);
    for group in &report.left_alone {
        eprintln!("Left alone: {:?}, {:?}", group.buildings, group.reason);
    }

    let (west, east) = extent(traced.iter().map(|point| point.x));
    let (south, north) = extent(traced.iter().map(|point| point.y));
    let (width, height) = (east - west, north - south);
    println!("<svg xmlns='http://www.w3.org/2000/svg' viewBox='0 0 {} {height}'>", 2 * width);
    draw(&editor, &report, |i| on_page(traced[i], west, north));
    draw(&editor, &report, |i| on_page(editor.points()[i], west - width, north));
    println!("</svg>");
    Ok(())
}

fn extent(values: impl Iterator<Item = i64>) -> (i64, i64) {
    values.fold((i64::MAX, i64::MIN), |(low, high), v| (low.min(v - MARGIN), high.max(v + MARGIN)))
}

fn on_page(point: Point, west: i64, north: i64) -> (i64, i64) {
    (point.x - west, north - point.y)
}

fn draw(editor: &Editor, report: &Report, place: impl Fn(usize) -> (i64, i64)) {
    let list = |points: &[usize]| -> String {
        points.iter().map(|&i| place(i)).map(|(x, y)| format!("{x},{y} ")).collect()
    };

    for (index, outline) in editor.features().buildings.iter().enumerate() {
        let fill = if report.left_alone.iter().any(|group| group.buildings.contains(&index)) {
            "lightcoral"
        } else if report.partly_squared.contains(&index) {
            "khaki"
        } else {
            "gainsboro"
        };
        let points = list(outline);
        println!("<polygon points='{points}' fill='{fill}' stroke='black' stroke-width='90'/>");
    }
    for path in &editor.features().paths {
        let points = list(path);
        println!("<polyline points='{points}' fill='none' stroke='sienna' stroke-width='140'/>");
    }
    for (x, y) in editor.features().pinned.iter().map(|&pin| place(pin)) {
        println!("<circle cx='{x}' cy='{y}' r='350' fill='royalblue'/>");
    }
}
