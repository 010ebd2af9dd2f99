// Both sheets can be read. These go by what's drawn, and not by the shapes that `flaws` checked.
import vectors { Vec2 }
import ./browser { Frame, View }
import ./key { key_sheet }
import ./levels { Level }
import ./question { Question }
import ./sheet { question_sheet }

fn sheets(level: Level, seed: u64) -> List<Text> {
  question = Question(level, seed)
  [question_sheet(question), key_sheet(question)]
}

test "the picture fits its panel, and everything fits the page" (level: Level, seed: u64) {
  for page in sheets(level, seed) {
    view = View(page)
    panel = view.frame(browser.elements(page, "panel")[0])
    for element in view.picture {
      expect panel.holds(view.frame_on_page(element))
      if element.tag == "text" { expect view.font_size(element) * view.scale >= 8 }
    }

    // The panel, the words and the boxes for answers each have a place of their own.
    paper = Frame { low: Vec2.zero(), high: view.extent }
    frames = view.rest.map(element => view.frame(element))
    for at, frame in frames {
      expect paper.holds(frame)
      expect not frames[..at].any(other => other.overlaps(frame))
    }
  }
}
