// Both sheets can be read. These go by what's drawn, and not by the shapes that `flaws` checked.
// What a key's tags cover is measured in tags.tests.
import vectors { Vec2 }
import ./apprentice
import ./browser { Element, Frame, View, elements }
import ./sample_questions
import ./fraction { Notation }
import ./key { key_sheet }
import ./levels { Level }
import ./question { Question }
import ./sheet { question_sheet }

fn sheets(level: Level, seed: u64) -> List<Text> {
  question = Question(level, seed)
  [question_sheet(question), key_sheet(question, :fractions), key_sheet(question, :decimals)]
}

test "the picture fits its panel, and everything fits the page" (level: Level, seed: u64) {
  for page in sheets(level, seed) {
    view = View(page)
    panel = view.frame(elements(page, "panel")[0])
    for element in view.picture {
      expect panel.holds(view.frame_on_page(element))
      if element.tag == "text" { expect view.font_size(element) * view.scale >= 8 }
    }

    expect_room_on_page(view)
  }
}

test "the longest heading and the longest answer fit the page" {
  (level, seed) = each((Level.medium, u64.max_value()), (Level.hard, u64(12103)))
  for page in sheets(level, seed) { expect_room_on_page(View(page)) }
}

// No axle is driven at over 600 rpm, and the other way round a jammed loop can at most double that.
test "the working has room for the longest speeds" {
  speed = each("4799/4", "1199.75")
  var view = View(key_sheet(Question(:hard, 2050), :fractions))
  motion = "{speed} rpm anticlockwise"
  for edit part in view.rest {
    if part.classes.has("sum") { part.words = "{speed} × 40/36 =" }
    if part.classes.has("step") and part.words.contains("rpm") { part.words = motion }
    if part.classes.has("conclusion") {
      part.words = "M can’t turn at {motion} and at {motion}, so nothing moves."
    }
  }

  expect_room_on_page(view)
}

// The panel, the words and the boxes for answers each have a place of their own.
fn expect_room_on_page(view: View) {
  paper = Frame { low: Vec2.zero(), high: view.extent }
  frames = view.rest.map(element => view.frame(element))
  for at, frame in frames {
    expect paper.holds(frame)
    expect not frames[..at].any(other => other.overlaps(frame))
  }
}

test "nothing hides a number or a letter" (level: Level, seed: u64) {
  for page in sheets(level, seed) { expect_clear_writing(View(page)) }
}

fn cord_dots(view: View) -> List<Vec2<F64>> {
  view.picture.filter(part => part.is_any(["belt", "wrap", "rope"])).flat_map(cord => cord.dots())
}

fn expect_clear_writing(view: View) {
  cords = cord_dots(view)
  for at, text in view.picture {
    if text.tag != "text" { continue }
    frame = view.frame(text)

    // A belt or a rope would spoil words even from behind, unless they're on a tag that covers it.
    if not text.classes.has("speed") { expect cords.all(dot => frame.nearest(dot) != dot) }
    expect view.picture[at + 1..]
        .filter(later => not later.classes.has("tag") and covers(view, later, frame))
        .map(later => later.classes)
      == []
  }
}

fn covers(view: View, part: Element, frame: Frame) -> Bool {
  match part.tag {
    "circle" => (frame.nearest(part.points[0]) - part.points[0]).length() < part.radius
    "polyline" => part.dots().any(dot => frame.nearest(dot) == dot)
    else => view.frame(part).overlaps(frame)
  }
}

test "every arrow is clear of belts and the rope" (level: Level, seed: u64) {
  for page in sheets(level, seed) { expect_clear_arrows(View(page)) }
}

test "an arrow isn't squeezed between the runs of a crossed belt" {
  expect_clear_arrows(View(key_sheet(Question(:easy, 1726), :fractions)))
}

// Belts are as dark as arrows, so a head that's on one can hardly be told from a tail.
fn expect_clear_arrows(view: View) {
  cords = cord_dots(view)
  for part in view.picture {
    if not part.is_any(["head", "shaft"]) { continue }
    expect part.dots().all(dot => cords.all(cord => (cord - dot).length() >= 5))
  }
}

test "nothing hides a wheel, a belt or the bucket" (level: Level, seed: u64) {
  for page in sheets(level, seed) {
    expect_back_to_front(View(page))
    expect_clear_bucket(page)
  }
}

// Each part is drawn after those that could otherwise cover it.
fn expect_back_to_front(view: View) {
  for at, part in view.picture {
    earlier = view.picture[..at]
    if part.is_any(["halo", "halo-edge"]) {
      expect earlier.all(under => under.is_any(["halo", "halo-edge"]))
    }

    if not part.is_any(["gear", "pulley"]) { continue }
    for under in earlier {
      expect not under.is_any(["belt", "wrap", "drum", "rope"])
      if under.is_any(["gear", "pulley"]) { expect not view.frame(part).holds(view.frame(under)) }
    }
  }
}

fn expect_clear_bucket(page: Str) {
  view = View(page)
  wheels = apprentice.study(page).wheels
  others = view.picture.filter(part => part.is_any(["belt", "motor"]))
  expect not elements(page, "bucket").is_empty()
  for bucket in elements(page, "bucket") {
    frame = view.frame(bucket)
    expect wheels.all(wheel => wheel.beyond_rim(frame.nearest(wheel.center)) > 0)
    expect not others.any(other => covers(view, other, frame))
  }
}

test "a crowded key's words, arrows and bucket are clear" {
  (level, seed) = each(sample_questions.crowded)
  page = key_sheet(Question(level, seed), each(Notation.all))
  expect_clear_writing(View(page))
  expect_clear_arrows(View(page))
  expect_clear_bucket(page)
}

test "a belt goes round the far side of its pulleys, and over no other axle's wheel" (
  level: Level,
  seed: u64,
) {
  page = question_sheet(Question(level, seed))
  reading = apprentice.study(page)
  wraps = elements(page, "wrap")
  for drive in reading.drives {
    [run, back] = drive.runs else continue
    strangers = reading.wheels.filter(wheel => wheel.axle != drive.from and wheel.axle != drive.to)
    expect (run.dots() + back.dots()).all(dot => strangers.all(wheel => wheel.beyond_rim(dot) > 10))

    for end in 0..2 {
      expect wraps.any(
        wrap => turns_back(wrap.points, run.points[1 - end], run.points[end], back.points[end])
      )
    }
  }
}

// Whether a curve carries straight on from the run that goes from `start` to `end`, and reaches
// `rejoin`.
fn turns_back(curve: [Vec2<F64>], start: Vec2<F64>, end: Vec2<F64>, rejoin: Vec2<F64>) -> Bool {
  [copy curve, curve.reversed()].any(points => {
    (points[0] - end).length() < 1
      and (points[1] - points[0]).dot(end - start) > 0
      and (points[points.size - 1] - rejoin).length() < 1
  })
}

test "words, belts and arrows stand out from what's behind them, even in gray" {
  question = each(sample_questions.kinds).question()
  page = if each(false, true) { key_sheet(question, :fractions) } else { question_sheet(question) }
  view = View(page)
  pale = ["panel", "gear", "pulley"].flat_map(class => elements(page, class))
  for part in view.picture + view.rest {
    if part.classes.has("letter") {
      expect_contrast(view, part, "fill", elements(page, "hub"))
    } else if part.classes.has("speed") {
      expect_contrast(view, part, "fill", elements(page, "tag"))
    } else if part.tag == "text" or part.classes.has("head") {
      expect_contrast(view, part, "fill", pale)
    } else if part.is_any(["gear", "pulley", "belt", "wrap", "rope", "bucket", "shaft"]) {
      expect_contrast(view, part, "stroke", pale)
    }
  }
}

fn expect_contrast(view: View, part: Element, property: Str, grounds: [Element]) {
  ink = view.lightness(part, property)
  for ground in grounds { expect (ink - view.lightness(ground, "fill")).abs() >= 64 }
}
