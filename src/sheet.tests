import random
import ./plain
import ./samples { drawer_text_with_widths }
import ./shapes { Shape }

fn sheet_of(trinkets: [(Text, Int, Int)], settings: Settings) -> Text? {
  parsed = drawer.parse(drawer_text_with_widths(trinkets).into_bytes(), :needed(none))
  sheet = design(parsed.trinkets, parsed.grams, parsed.widths, settings) catch _ { return none }
  sheet.write(parsed.names)
}

test "trinkets of one name and weight keep their own widths" {
  settings = Settings { gap: 0, grams_per_metre: 1, step: 1 }
  expect sheet_of([("perle dorée", 5, 11), ("perle dorée", 5, 90)], settings) == """
    Arm 1: cut 51 mm, mark 25.5 mm (1/2), weighs 10.051 g
      left: perle dorée: 5 g, 11 mm
      right: perle dorée: 5 g, 90 mm
    Rod: 51 mm. Turning circle: 142 mm.

    """
}

test "a left load stays on the left when its rod makes it the heavier" {
  settings = Settings { gap: 0, grams_per_metre: 1000, step: 1 }
  expect sheet_of([("a", 1, 10), ("b", 1, 10), ("c", 3, 10)], settings) == """
    Arm 1: cut 10 mm, mark 5.0 mm (1/2), weighs 12.000 g
      left: a: 1 g, 10 mm
      right: b: 1 g, 10 mm
    Arm 2: cut 15 mm, mark 5.2 mm (7/20), weighs 30.000 g
      left: arm 1
      right: c: 3 g, 10 mm
    Rod: 25 mm. Turning circle: 32 mm.

    """
}

test "an arm that's too long leaves no sheet, even if it's the last" {
  settings = Settings { gap: 0, grams_per_metre: 0, step: 1 }
  sail: (Text, Int, Int) = ("sail", 1, 10_000)
  expect sheet_of(List.filled(16, sail), settings) is not none
  expect sheet_of(List.filled(32, sail), settings) is none
}

test "an arm goes down to a step when its loads' thirds of a millimetre just fit" {
  trinkets: List<(Text, Int, Int)> = [("a", 1, 30), ("b", 5, 30), ("c", 2, 30), ("d", 4, 30)]

  // The last arm's loads reach 49 and 42 mm, but their radii are 48 1/3 and 41 2/3.
  expect sheet_of(trinkets, Settings { gap: 10, grams_per_metre: 0, step: 10 }) == """
    Arm 1: cut 40 mm, mark 33.3 mm (5/6), weighs 6.000 g
      left: a: 1 g, 30 mm
      right: b: 5 g, 30 mm
    Arm 2: cut 40 mm, mark 26.7 mm (2/3), weighs 6.000 g
      left: c: 2 g, 30 mm
      right: d: 4 g, 30 mm
    Arm 3: cut 100 mm, mark 50.0 mm (1/2), weighs 12.000 g
      left: arm 1
      right: arm 2
    Rod: 180 mm. Turning circle: 198 mm.

    """
}

type DrawerSize = Int where 2 <= it <= 40

test "the sheet is the plain version's" (
  shape: Shape,
  size: DrawerSize,
  seed: u16,
  settings: Settings,
) {
  var rng = random.new(seed)
  widest = 10.pow(rng.between(0, 4))
  weights = shapes.weights(shape, size, seed)
  trinkets = List.filled_by(size, i => ("n°{i}", weights[i], rng.between(1, widest)))

  // Small steps are the likeliest to round a length down.
  for step in [1, rng.between(2, 10), settings.step] {
    expected: Text? = plain.sheet(trinkets, settings.gap, settings.grams_per_metre, step) catch _ {
      none
    }

    expect sheet_of(trinkets, Settings { ..settings, step }) == expected
  }
}
