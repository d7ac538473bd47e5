// What the claims in icon.stet mean, and what follows from them for the designer. None of this
// runs. It's written apart from the code that it checks, so that one slip can't change both.
part of icon

// The largest size is the original. A smaller one shows each retouch, and follows the original
// wherever it has none.
spec fn is_version_of(icon: Icon, side: Side, shown: Grid) -> Bool {
  if side == icon.large.side { return shown == icon.large }
  shows_retouches = every spot, ink in icon.retouches {
    if spot.side == side and spot.point.is_within(side) { shown.at(spot.point) == ink }
  }

  shows_retouches and every point: Point {
    icon.retouches.has(Spot { side, point })
      or shown.at(point) == derive(icon.large, side, icon.palette).at(point)
  }
}

spec fn does_as_asked(change: Change, was: Icon, now: Icon) -> Bool {
  match change {
    :paint(side, dabs) => is_painted_at(side, dabs, was, now)
    // An import's colors come with its paint.
    :paint_with(side, dabs, wider) => if was.sides().has(side) and wider.includes(was.palette) {
      identical(now.palette, wider) and is_painted_at(side, dabs, was, now)
    }
    :release(side, points) => every point in points { not now.retouches.has(Spot { side, point }) }
    :set_color(ink, color) => if is_color(ink) { now.palette.colors.get(ink) == color }
    :remove_swatch(ink, replacement) => if may_remove(ink, replacement, was) {
      is_removed_for(ink, replacement, was, now)
    } else {
      identical(now, was)
    }
    // That these two take effect is only tested.
    :remove_unused_swatch(_) | :rename(_) => true
  }
}

spec fn spares_retouches(change: Change, was: Icon, now: Icon) -> Bool {
  // A retouch lasts until it's released, or is itself painted over.
  each_lasts = every spot, ink in was.retouches {
    aims_at(change, spot, was.large.side) or now.retouches.get(spot) == ink
  }

  // No retouch appears on a pixel that the change wasn't aimed at.
  none_appears = every spot, _ in now.retouches {
    aims_at(change, spot, was.large.side) or was.retouches.has(spot)
  }

  // A retouch only looks different if its own color is set.
  each_keeps_its_look = every _, ink in was.retouches {
    now.palette.colors.get(ink) == was.palette.colors.get(ink)
      or (change is :set_color(changed, _) and changed == ink)
  }

  each_lasts and none_appears and each_keeps_its_look
}

// Work on a small size never harms the large one.
spec fn spares_large(change: Change, was: Icon, now: Icon) -> Bool {
  may_differ = (change is :paint(side, _) | :paint_with(side, _, _) and side == was.large.side)
    or change is :remove_swatch(_, _)
  now.large.side == was.large.side and (may_differ or now.large == was.large)
}

spec fn spares_colors(change: Change, was: Icon, now: Icon) -> Bool {
  match change {
    // An import may add colors, but never changes or removes one.
    :paint_with(_, _, _) => every ink, color in was.palette.colors {
      now.palette.colors.get(ink) == color
    }
    // A change to one color leaves the others as they were.
    :set_color(ink, _) | :remove_unused_swatch(ink) | :remove_swatch(ink, _) =>
      differ_only_in(ink, was.palette, now.palette)
    // Nothing else changes a color.
    else => identical(now.palette, was.palette)
  }
}

// Whether the change is a stroke on this very pixel of this very size.
spec fn aims_at(change: Change, spot: Spot, large_side: Side) -> Bool {
  match change {
    :paint(side, dabs) | :paint_with(side, dabs, _) =>
      side != large_side and side == spot.side and dabs.any(it => it.point == spot.point)
    :release(side, points) => side == spot.side and points.has(spot.point)
    else => false
  }
}

// Paint only takes if it's on the board, and in one of the palette's colors.
spec fn takes(dab: Dab, spot: Spot, palette: Palette) -> Bool {
  dab.point == spot.point and spot.point.is_within(spot.side) and palette.offers(dab.ink)
}

// The ink that the dabs leave on a pixel, if they leave any. A later dab covers an earlier one.
spec fn top_coat(dabs: [Dab], spot: Spot, palette: Palette) -> Ink? {
  claim match result {
    some(ink) => dabs.any(dab => takes(dab, spot, palette) and dab.ink == ink)
    none => not dabs.any(dab => takes(dab, spot, palette))
  }

  last = try dabs.last()
  if takes(last, spot, palette) { last.ink } else { top_coat(dabs[..dabs.size - 1], spot, palette) }
}

// Each pixel that the paint took on has a retouch in that ink, and every other is as it was.
spec fn is_retouched_by(side: Side, dabs: [Dab], was: Icon, now: Icon) -> Bool {
  every spot: Spot {
    if spot.side == side and top_coat(dabs, spot, now.palette) is some(ink) {
      now.retouches.get(spot) == ink
    } else {
      now.retouches.get(spot) == was.retouches.get(spot)
    }
  }
}

// The same, for the pixels of the large version.
spec fn is_painted_by(dabs: [Dab], was: Icon, now: Icon) -> Bool {
  every point: Point {
    coat = top_coat(dabs, Spot { side: was.large.side, point }, now.palette)
    now.large.at(point) == (coat else was.large.at(point))
  }
}

// Paint goes on the large version, or retouches a smaller one. A size that the icon lacks takes
// none.
spec fn is_painted_at(side: Side, dabs: [Dab], was: Icon, now: Icon) -> Bool {
  if side == was.large.side {
    is_painted_by(dabs, was, now)
  } else if was.sides().has(side) {
    is_retouched_by(side, dabs, was, now)
  } else {
    identical(now, was)
  }
}

// Both swatches are there, one is left to draw with, and no retouch needs the one that goes.
spec fn may_remove(ink: Ink, replacement: Ink, icon: Icon) -> Bool {
  icon.palette.colors.has(ink)
    and icon.palette.offers(replacement)
    and replacement != ink
    and icon.palette.colors.size > 1
    and every _, other in icon.retouches { other != ink }
}

// Just that ink's pixels have the replacement, and just its swatch has left the row.
spec fn is_removed_for(ink: Ink, replacement: Ink, was: Icon, now: Icon) -> Bool {
  now.palette.colors.keys() == was.palette.colors.keys().filter(other => other != ink)
    and every point: Point {
      now.large.at(point)
        == if was.large.at(point) == ink { replacement } else { was.large.at(point) }
    }
}

// What the designer sees: a pixel that she has just released is the derived one again.
pub proof fn released_pixel_is_derived(icon: Icon, side: Side, points: List<Point>, point: Point) {
  require side != icon.large.side and points.has(point)

  claim if derive(icon.large, side, icon.palette) returns derived {
    if icon.after(some(:release(side, points))).version(side) returns shown {
      shown.at(point) == derived.at(point)
    }
  }
}

// And a pixel that she has just painted shows her color, at any size.
pub proof fn painted_pixel_shows(icon: Icon, side: Side, dabs: List<Dab>, dab: Dab) {
  require icon.sides().has(side) and dab.point.is_within(side) and icon.palette.offers(dab.ink)
  require dabs.has(dab) and dabs.all(other => other.point != dab.point or other.ink == dab.ink)

  claim if icon.after(some(:paint(side, dabs))).version(side) returns shown {
    shown.at(dab.point) == dab.ink
  }

  prove top_coat(dabs, Spot { side, point: dab.point }, icon.palette) == dab.ink
}

// And a retouch goes on showing after any change that isn't aimed at it.
pub proof fn retouch_still_shows(icon: Icon, change: Change?, spot: Spot, ink: Ink) {
  require icon.retouches.get(spot) == ink
  require spot.side != icon.large.side and spot.point.is_within(spot.side)

  claim if icon.after(change).version(spot.side) returns shown {
    shown.at(spot.point) == ink or (change is some(made) and aims_at(made, spot, icon.large.side))
  }
}

// Whatever she asks to remove, a pixel of the original only looks different if its own swatch has
// gone, and then it's her choice. No retouch looks different at all.
pub proof fn removal_spares_other_work(icon: Icon, ink: Ink, replacement: Ink, point: Point) {
  claim if icon.after(some(:remove_swatch(ink, replacement))) returns now {
    if icon.large.at(point) == ink and not now.palette.offers(ink) {
      now.palette.colors.get(now.large.at(point)) == icon.palette.colors.get(replacement)
    } else {
      now.palette.colors.get(now.large.at(point)) == icon.palette.colors.get(icon.large.at(point))
    }
  }

  claim if icon.after(some(:remove_swatch(ink, replacement))) returns now {
    every spot, kept in icon.retouches {
      now.retouches.get(spot) == kept
        and now.palette.colors.get(kept) == icon.palette.colors.get(kept)
    }
  }
}
