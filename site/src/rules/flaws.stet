// Finds the places where a drawing looks jagged.
import ./corners
import ./grid { Grid, Ink, Point, Side, clear }
import ./icon { Change, Dab }
import ./stairs

pub table Kind | title: Str        | advice: Str {
  stray        | "Stray pixels"    | "They touch no pixel of their own color."
  corner       | "Doubled corners" | "They thicken a line where it steps."
  step         | "Uneven steps"    | "They break the rhythm of a slope."
}

// `mend` is the ink that would put the points right. An uneven step has none, since only the
// designer knows where its line should go.
pub data Flaw { kind: Kind, points: List<Point>, mend: Ink? = none, detail: Text = "" }

fn Flaw.dabs(self) -> List<Dab> {
  ink = @mend else return []
  @points.map(point => Dab { point, ink })
}

// The change that fixes these flaws. It paints only their own pixels, each with its mend.
pub fn mending(chosen: [Flaw], side: Side) -> Change {
  claim result is :paint(painted, dabs) and painted == side and every dab: Dab {
    dabs.has(dab) == chosen.any(flaw => flaw.points.has(dab.point) and flaw.mend == dab.ink)
  }

  :paint(side, chosen.flat_map(flaw => flaw.dabs()))
}

pub fn find(grid: Grid) -> List<Flaw> {
  stray_pixels(grid) + doubled_corners(grid) + uneven_steps(grid)
}

fn stray_pixels(grid: Grid) -> List<Flaw> {
  grid.points().filter_map(point => {
    // One neighbor is enough to clear most pixels, and this runs at every move of a stroke.
    if grid.at(point) == clear or grid.at(point) == grid.at(point.moved(1, 0)) { return none }
    neighbors = point.around().filter(it => it.is_within(grid.side)).map(it => grid.at(it))
    if neighbors.has(grid.at(point)) { return none }

    // A tie doesn't depend on position, so a mirrored icon stays mirrored.
    commonest = try neighbors.max_by(ink => (neighbors.count(other => other == ink), ink))
    some(Flaw { kind: :stray, points: [point], mend: commonest })
  })
}

// Each corner is mended on a copy as it's found, so that mending them all can't break a line.
fn doubled_corners(grid: Grid) -> List<Flaw> {
  var mended = copy grid, found = List<Flaw>()
  var suspects = grid.points().filter(point => corners.ink_behind(grid, point) is not none)
  suspects.sort_by(point => corners.outermost_first(point, grid.side))

  // One mend can cure a corner and a later one bring it back, so the rest get another look.
  loop {
    found_before = found.size
    for point in suspects {
      ink = corners.ink_behind(mended, point) else continue
      mended.set(point, ink)
      found.push(Flaw { kind: :corner, points: [point], mend: ink })
    }

    if found.size == found_before { return found }
    suspects.retain(point => mended.at(point) == grid.at(point))
  }
}

fn uneven_steps(grid: Grid) -> List<Flaw> {
  stairs.uneven_steps(grid).map(step => {
    detail = "steps of {step.before}, {step.points.size}, {step.after}"
    Flaw { kind: :step, points: step.points, detail }
  })
}
