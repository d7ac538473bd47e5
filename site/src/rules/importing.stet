// Brings a fitted picture into an icon, in a palette's colors.
import ./bitmap { Bitmap, Zoom }
import ./fitting { Fitted, fit, looks_like }
import ./grid { Grid, Side, clear, max_side }
import ./icon { Change, Dab, Icon, Spot, large_sides }
import ./palette { Limit, Palette, Rgb }

// "flag.png" gives "flag".
pub fn icon_name(file_name: Str) -> Text {
  (stem, ending) = file_name.cut_last('.')
  if ending?.lower_ascii() == "png" { stem } else { file_name }
}

// The size that a new icon is offered at.
pub fn first_side(picture: Bitmap) -> Side {
  large_sides.first_where(side => picture.longer_side() <= side) else max_side
}

pub fn new_icon(name: Str, fitted: Fitted, limit: Limit) -> Icon {
  counts = count_colors(fitted)
  commonest =
    counts.keys().max_by(it => (counts[it], -it.number())) else return Icon.blank(name, fitted.side)
  blank = Icon.blank(name, fitted.side, palette: Palette.only(commonest))
  blank.after(change(blank, fitted, limit))
}

// The change that puts the picture in the icon's size that it was fitted to.
pub fn change(icon: Icon, fitted: Fitted, limit: Limit) -> Change {
  claim result is :paint_with(side, _, wider)
    and side == fitted.side
    and wider.includes(icon.palette)
  claim if looks_like(fitted, icon.version(fitted.side), icon.palette) {
    result is :paint_with(_, dabs, wider) and dabs.is_empty() and identical(wider, icon.palette)
  }

  colors = extended(icon.palette, count_colors(fitted), limit)
  :paint_with(fitted.side, differences(fitted, icon.version(fitted.side), colors), colors)
}

// Bringing a size's own picture back, at any scale, changes no pixel, swatch or retouch.
pub proof fn own_picture_changes_nothing(icon: Icon, side: Side, zoom: Zoom, limit: Limit) {
  claim if fit(Bitmap.of(icon.version(side), icon.palette, zoom), side) returns fitted {
    if icon.after(change(icon, fitted, limit)) returns now { now == icon }
  }

  fitting.fits_back(icon.version(side), icon.palette, zoom)
}

// Whatever the picture, she keeps her colors and her work on the other sizes, within her limit.
pub proof fn other_work_is_kept(icon: Icon, fitted: Fitted, limit: Limit) {
  claim if icon.after(change(icon, fitted, limit)) returns now {
    (every ink, color in icon.palette.colors { now.palette.colors.get(ink) == color })
      and now.palette.colors.size <= max(limit, icon.palette.colors.size)
      and (fitted.side == icon.large.side or now.large == icon.large)
      and every spot: Spot {
        spot.side == fitted.side or now.retouches.get(spot) == icon.retouches.get(spot)
      }
  }
}

// How many of the picture's colors aren't in the palette.
pub fn lost_colors(fitted: Fitted, palette: Palette) -> Int {
  count_colors(fitted).count((color, _) => palette.distance_to(color) > 0)
}

// How many pixels have each color.
fn count_colors(fitted: Fitted) -> Map<Rgb, Int> {
  claim every color, _ in result { fitted.pixels.any(pixel => pixel.color == color) }

  var counts = Map<Rgb, Int>()
  for pixel in fitted.pixels {
    if pixel.color is some(color) { counts.increment(color) }
  }

  counts
}

// Each color that's added is the one that would be missed most.
fn extended(palette: Palette, counts: Map<Rgb, Int>, limit: Limit) -> Palette {
  claim result.includes(palette) and result.colors.size <= max(limit, palette.colors.size)
  claim if every color, _ in counts { palette.colors.any((_, other) => other == color) } {
    identical(result, palette)
  }

  var grown = copy palette
  while grown.colors.size < limit {
    next = counts.keys().max_by(it => (counts[it] * grown.distance_to(it), -it.number())) else break
    if grown.distance_to(next) == 0 { break }
    grown.set(grown.free_ink() else panic("a palette that's under a limit isn't full"), next)
  }

  grown
}

// A pixel that already looks right is left alone, so it keeps its swatch, and stays derived if it
// is.
fn differences(fitted: Fitted, canvas: Grid, palette: Palette) -> List<Dab> {
  fitted.pixels
    .map(it => Dab {
      point: it.point,
      ink: it.color.map(color => palette.nearest(color)) else clear,
    })
    .filter(dab => palette.colors.get(dab.ink) != palette.colors.get(canvas.at(dab.point)))
}
