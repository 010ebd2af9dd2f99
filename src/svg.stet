// The few SVG elements that the sheets use. Their colors and fonts are in style.html, by class.
import markup
import ./shapes { Arrow, Capsule, Vec }

fn short(length: F64) -> F64 { (length * 100).round() / 100 }

fn points(corners: [Vec]) -> Text {
  corners.map(corner => "{short(corner.x)},{short(corner.y)}").join(" ")
}

pub fn circle(class: Str, center: Vec, radius: F64) -> Html {
  "<circle class='{class}' cx='{short(center.x)}' cy='{short(center.y)}' r='{short(radius)}'/>\n"
}

pub fn polygon(class: Str, corners: [Vec]) -> Html {
  "<polygon class='{class}' points='{points(corners)}'/>\n"
}

pub fn line(class: Str, corners: [Vec]) -> Html {
  "<polyline class='{class}' points='{points(corners)}'/>\n"
}

pub fn capsule(class: Str, shape: Capsule) -> Html {
  ends = points([shape.from, shape.to])
  "<path class='{class}' d='M{ends}' stroke-width='{short(2 * shape.radius)}' stroke-linecap='round'/>\n"
}

pub fn box(class: Str, corner: Vec, extent: Vec, rounding: F64) -> Html {
  (x, y) = (short(corner.x), short(corner.y))
  (width, height) = (short(extent.x), short(extent.y))
  "<rect class='{class}' x='{x}' y='{y}' width='{width}' height='{height}' rx='{rounding}'/>\n"
}

// `at` is level with the middle of the letters.
pub fn text(class: Str, at: Vec, words: Str) -> Html {
  "<text class='{class}' x='{short(at.x)}' y='{short(at.y)}' dy='.35em'>{words}</text>\n"
}

pub fn arrow(class: Str, shape: Arrow) -> Html {
  Html.join([line("{class} shaft", shape.shaft), polygon("{class} head", shape.head)])
}

pub fn moved(content: Html, offset: Vec, scale: F64) -> Html {
  transform = "translate({short(offset.x)} {short(offset.y)}) scale({scale.to_fixed(4)})"
  "<g transform='{transform}'>\n{content}</g>\n"
}

const style: Html = embed "style.html"

pub fn document(title: Str, extent: Vec, content: Html) -> Html {
  (width, height) = (extent.x.ceil(), extent.y.ceil())
  """
    <svg xmlns='http://www.w3.org/2000/svg' width='{width}' height='{height}' viewBox='0 0 {width} {height}'>
    <title>{title}</title>
    {style}<rect class='paper' width='100%' height='100%'/>
    {content}</svg>

    """
}
