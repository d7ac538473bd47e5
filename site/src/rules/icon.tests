import ./grid { clear }
import ./samples { Sample }
import ./sketches { FewInks, dot, speckles }

fn flood(side: Side, ink: Ink) -> Change {
  :paint(side, Grid.blank(side).points().map(point => Dab { point, ink }))
}

expect Icon.blank("", 32).sides() == [32, 24, 16, 12]
expect Icon.blank("", 48).sides() == [48, 32, 24, 16]
expect Icon.blank("", 64).sides() == [64, 48, 32, 24, 16]

test "a retouch outlasts a repaint of the large version, until it's released" {
  ink: Ink = each(5, clear)
  var icon = Icon.blank("", 32)
  icon.apply(dot(16, 3, 4, ink))
  icon.apply(flood(32, 9))
  expect icon.version(16).at(Point(3, 4)) == ink
  expect icon.version(16).at(Point(4, 3)) == 9 and icon.version(24).at(Point(3, 4)) == 9

  icon.apply(:release(24, [Point(3, 4)]))
  expect icon.retouched(16) == [Point(3, 4)]
  icon.apply(:release(16, [Point(3, 4)]))
  expect icon.version(16).at(Point(3, 4)) == 9
}

test "a swatch isn't removed as unused while any size uses it" {
  var icon = Icon.blank("", 32)
  icon.apply(dot(each(32, 12), 0, 0, 5))
  icon.apply(:remove_unused_swatch(5))
  icon.apply(:remove_unused_swatch(6))
  expect icon.palette.offers(5) and not icon.palette.offers(6)
}

test "removing a swatch leaves every size as repainting its pixels by hand would" {
  potion = Sample.potion.icon()
  points = potion.large.points().filter(point => potion.large.at(point) == 6)
  by_hand = potion.after(some(:paint(32, points.map(point => Dab { point, ink: 5 }))))
  replaced = potion.after(some(:remove_swatch(6, 5)))
  expect potion.large.count(6) == 73 and replaced.large.count(5) == 206
  for side in potion.sides() { expect replaced.version(side) == by_hand.version(side) }
}

test "removing a used swatch is repainting it first" (seed: u32, ink: FewInks, by: FewInks) {
  var was = Icon.blank("", 32)
  was.apply(repaint(speckles(32, seed)))
  for x, other in [clear, 4] { was.apply(dot(16, x, 0, other)) }

  var model = copy was
  if ink != clear and ink != by {
    for point in was.large.points() {
      if was.large.at(point) == ink { model.apply(dot(32, point.x, point.y, by)) }
    }

    model.apply(:remove_unused_swatch(ink))
  }

  expect IconFile.of(was.after(some(:remove_swatch(ink, by)))) == IconFile.of(model)
}

test "a swatch isn't removed while a retouch uses it, or for a replacement that has gone" {
  rocket = Sample.rocket.icon()
  expect rocket.after(some(each(:remove_swatch(3, 2), :remove_swatch(4, 13)))) == rocket
}

test "the last swatch isn't removed, even for transparency" {
  var icon = Icon.blank("", 32, palette: Palette.only(Rgb { red: 0, green: 0, blue: 0 }))
  icon.apply(dot(32, 0, 0, 1))
  expect icon.after(some(:remove_swatch(1, clear))) == icon
}

test "paint is ignored if its color, its size or its pixel doesn't exist" {
  var icon = Icon.blank("", 32)
  icon.apply(each(dot(32, 0, 0, 13), dot(16, 0, 0, 13), dot(20, 0, 0, 1), dot(16, 16, 0, 1)))
  expect icon == Icon.blank("", 32)
}
