use editor::Editor;
use stet_squaring::{stet, Feature, Features, LeftAlone, Options, PathWidth, Point, Reason};
use stet_squaring::{SquareFailure, UnknownBuilding, UnknownPath, UnknownPoint};

fn points(places: &[(i64, i64)]) -> Vec<Point> {
    places.iter().map(|&(x, y)| Point { x, y }).collect()
}

/// A wobbly house in Kibera, in UTM millimetres.
fn house() -> Vec<Point> {
    let corners = [(40, -90), (5000, 70), (5130, 4000), (-60, 4110)];
    points(&corners.map(|(x, y)| (253_800_000 + x, 9_854_700_000 + y)))
}

fn one_building() -> Features {
    Features::with_defaults(vec![vec![0, 1, 2, 3]])
}

#[test]
fn squaring_is_one_step_that_undo_takes_back_exactly() {
    let mut editor = Editor::new(house(), one_building());
    assert_eq!(editor.square(&Options::default()).unwrap().moves.len(), 4);

    // A rectangle's diagonals are equal.
    let &[a, b, c, d] = editor.points() else { unreachable!() };
    let distance = |p: Point, q: Point| ((p.x - q.x) as f64).hypot((p.y - q.y) as f64);
    assert!((distance(a, c) - distance(b, d)).abs() < 3.0);

    assert!(editor.square(&Options::default()).unwrap().moves.is_empty());
    assert!(editor.undo());
    assert_eq!(editor.points(), house());
    assert!(!editor.undo());
}

#[test]
fn a_group_that_is_left_alone_is_listed() {
    let mut editor = Editor::new(house(), Features { pinned: vec![0, 1, 2, 3], ..one_building() });
    let report = editor.square(&Options::default()).unwrap();
    assert_eq!(report.left_alone, [LeftAlone { buildings: vec![0], reason: Reason::NoRoom }]);
    assert_eq!(editor.points(), house());
}

#[test]
fn a_bad_index_is_a_failure_that_names_its_owner() {
    let mut editor = Editor::new(house(), Features { paths: vec![vec![0, 9]], ..one_building() });
    let Err(stet::Error::Failed(problem)) = editor.square(&Options::default()) else { panic!() };
    let unknown = UnknownPoint { point: 9, feature: Some(Feature::Path(0)) };
    assert_eq!(problem, SquareFailure::UnknownPoint(unknown));
    assert_eq!(problem.to_string(), "path 0 has point 9, which isn't in the point array");
}

#[test]
fn a_number_out_of_range_is_rejected() {
    let usual = Options::default();
    let far_away = points(&[(0, 0), (1, 0), (1, 1), (0, i64::MAX)]);
    for (points, options) in [
        (house(), Options { limit: -1, ..usual }),
        (house(), Options { tolerance: 30.0, ..usual }),
        (house(), Options { tolerance: f64::NAN, ..usual }),
        (far_away, usual),
    ] {
        let result = Editor::new(points, one_building()).square(&options);
        let Err(stet::Error::Call(error)) = result else { panic!("{options:?} was accepted") };
        assert_eq!(error.kind, stet::ErrorKind::InvalidArgument);
    }
}

fn with_a_width(path: usize, width: i64) -> Features {
    Features { paths: vec![vec![0, 1]], widths: vec![PathWidth { path, width }], ..one_building() }
}

#[test]
fn a_width_for_an_unknown_path_is_a_failure_that_names_it() {
    let mut editor = Editor::new(house(), with_a_width(1, 800));
    let Err(stet::Error::Failed(problem)) = editor.square(&Options::default()) else { panic!() };
    assert_eq!(problem, SquareFailure::UnknownPath(UnknownPath { path: 1 }));
    assert_eq!(problem.to_string(), "path 1 has a width, but isn't in the list of paths");
}

#[test]
fn a_clearance_or_a_width_is_from_0_to_20_000() {
    for (size, is_valid) in [(-1, false), (0, true), (20_000, true), (20_001, false)] {
        for (clearance, width) in [(size, 800), (600, size)] {
            let options = Options { clearance, ..Options::default() };
            let rejection = match Editor::new(house(), with_a_width(0, width)).square(&options) {
                Ok(_) => None,
                Err(stet::Error::Call(error)) => Some(error.kind),
                Err(failure) => panic!("{failure}"),
            };
            assert_eq!(rejection, (!is_valid).then_some(stet::ErrorKind::InvalidArgument));
        }
    }
}

#[test]
fn an_empty_selection_is_not_the_same_as_none() {
    let mut editor = Editor::new(house(), one_building());
    for (selection, moves) in [(Some(vec![0]), 4), (Some(vec![]), 0), (None, 4)] {
        editor.select(selection);
        assert_eq!(editor.square(&Options::default()).unwrap().moves.len(), moves);
        assert_eq!(editor.undo(), moves > 0);
    }
}

#[test]
fn selecting_an_unknown_building_is_a_failure_that_names_it() {
    let mut editor = Editor::new(house(), one_building());
    editor.select(Some(vec![0, 7, 3]));
    let Err(stet::Error::Failed(problem)) = editor.square(&Options::default()) else { panic!() };
    assert_eq!(problem, SquareFailure::UnknownBuilding(UnknownBuilding { building: 7 }));
    assert_eq!(problem.to_string(), "building 7 is selected, but isn't in the list of buildings");
    assert_eq!(editor.points(), house());
}
