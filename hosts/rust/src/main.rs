//! Squares a made-up settlement, and prints it before and after as an SVG picture.

use editor::{sample::Tracer, Editor};
use stet_squaring::{Feature, NarrowGap, Options, Point, Report};

/// The space around each half of the picture, in millimetres.
const MARGIN: i64 = 2000;

fn main() -> Result<(), Box<dyn std::error::Error>> {
    let mut tracer = Tracer::new(5, 0.2);
    tracer.settlement(4);
    let mut editor = Editor::new(tracer.points, tracer.features);
    let traced = editor.points().to_vec();

    let report = editor.square(&Options { clearance: 600, ..Options::default() })?;
    eprintln!("Moved {} of {} points.", report.moves.len(), traced.len());
    eprintln!("Partly squared: {:?}", report.partly_squared);
    for group in &report.left_alone {
        eprintln!("Left alone: {:?}, {:?}", group.buildings, group.reason);
    }
    for NarrowGap { building, other, gap } in &report.narrow_gaps {
        eprintln!("Narrow gap: {gap} mm from building {building} to {other:?}");
    }

    let (west, east) = extent(traced.iter().map(|point| point.x));
    let (south, north) = extent(traced.iter().map(|point| point.y));
    let (width, height) = (east - west, north - south);
    println!("<svg xmlns='http://www.w3.org/2000/svg' viewBox='0 0 {} {height}'>", 2 * width);
    draw(&editor, &report, |i| on_page(traced[i], west, north));
    draw(&editor, &report, |i| on_page(editor.points()[i], west - width, north));
    for narrow in &report.narrow_gaps {
        let (x, y) = on_page(narrowest_place(&editor, narrow), west - width, north);
        let style = "fill='none' stroke='crimson' stroke-width='130'";
        println!("<circle class='narrow' cx='{x}' cy='{y}' r='650' {style}/>");
    }
    println!("</svg>");
    Ok(())
}

fn extent(values: impl Iterator<Item = i64>) -> (i64, i64) {
    values.fold((i64::MAX, i64::MIN), |(low, high), v| (low.min(v - MARGIN), high.max(v + MARGIN)))
}

fn on_page(point: Point, west: i64, north: i64) -> (i64, i64) {
    (point.x - west, north - point.y)
}

/// Returns the middle of a narrow gap. A path may meet the building elsewhere, so this looks for
/// the corner and the side whose distance is nearest to the one that was reported.
fn narrowest_place(editor: &Editor, narrow: &NarrowGap) -> Point {
    let (map, points) = (editor.features(), editor.points());
    let closed =
        |building: usize| [&map.buildings[building], &map.buildings[building][..1]].concat();
    let own = closed(narrow.building);
    let other = match narrow.other {
        Feature::Building(building) => closed(building),
        Feature::Path(path) => map.paths[path].clone(),
    };

    let mut places = Vec::new();
    for (corners, line) in [(&own, &other), (&other, &own)] {
        for side in line.windows(2) {
            let (from, to) = (points[side[0]], points[side[1]]);
            places.extend(corners.iter().map(|&corner| halfway_to(from, to, points[corner])));
        }
    }
    let miss = |place: &(Point, f64)| (place.1 - narrow.gap as f64).abs();
    places.into_iter().min_by(|a, b| miss(a).total_cmp(&miss(b))).expect("a building has walls").0
}

/// Returns the place halfway from a corner to a side, and how far it is all the way.
fn halfway_to(from: Point, to: Point, corner: Point) -> (Point, f64) {
    let from_start = |point: Point| ((point.x - from.x) as f64, (point.y - from.y) as f64);
    let (span, offset) = (from_start(to), from_start(corner));
    let length_squared = (span.0 * span.0 + span.1 * span.1).max(1.0);
    let share = ((offset.0 * span.0 + offset.1 * span.1) / length_squared).clamp(0.0, 1.0);
    let (x, y) = (share * span.0 - offset.0, share * span.1 - offset.1);
    (Point { x: corner.x + x as i64 / 2, y: corner.y + y as i64 / 2 }, x.hypot(y))
}

fn draw(editor: &Editor, report: &Report, place: impl Fn(usize) -> (i64, i64)) {
    let list = |points: &[usize]| -> String {
        points.iter().map(|&i| place(i)).map(|(x, y)| format!("{x},{y} ")).collect()
    };

    for (index, outline) in editor.features().buildings.iter().enumerate() {
        let fill = if report.left_alone.iter().any(|group| group.buildings.contains(&index)) {
            "lightcoral"
        } else if report.partly_squared.contains(&index) {
            "khaki"
        } else {
            "gainsboro"
        };
        let points = list(outline);
        println!("<polygon points='{points}' fill='{fill}' stroke='black' stroke-width='90'/>");
    }
    for path in &editor.features().paths {
        let points = list(path);
        println!("<polyline points='{points}' fill='none' stroke='sienna' stroke-width='140'/>");
    }
    for (x, y) in editor.features().pinned.iter().map(|&pin| place(pin)) {
        println!("<circle cx='{x}' cy='{y}' r='350' fill='royalblue'/>");
    }
}
