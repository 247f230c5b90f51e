// The few SVG shapes that the chart is made of, and its colors.
import markup
import unicode

pub table Color | hex: Str {
  ink           | "#1f2933"
  muted         | "#5f6b7a"
  grid          | "#e2e6ec"
  shade         | "#f4f6f8"
  paper         | "#ffffff"
  plan          | "#2f6fbd"
  earned        | "#0b8a6a"
  cost          | "#c8372d"
  ahead         | "#a86a00"
  ahead_fill    | "#f6c667"
  forecast      | "#7b4fb3"
}

pub data Spot { x: F64, y: F64 }
pub data Area { left: F64, top: F64, right: F64, bottom: F64 }

pub type Anchor = start | middle | end

pub data Font {
  size: F64 = 13.0,
  color: Color = :ink,
  is_bold: Bool = false,
  anchor: Anchor = :start,
}

fn number(value: F64) -> Text { value.to_fixed(1) }

fn points(spots: [Spot]) -> Text {
  spots.map(spot => "{number(spot.x)},{number(spot.y)}").join(" ")
}

pub fn line(spots: [Spot], color: Color, width: F64 = 1.0, dashes: Str = "none") -> Html {
  """
    <polyline points="{points(spots)}" fill="none" stroke="{color.hex}" stroke-width="{width}" stroke-dasharray="{dashes}" stroke-linejoin="round"/>

    """
}

pub fn polygon(spots: [Spot], color: Color, opacity: F64 = 1.0) -> Html {
  "<polygon points=\"{points(spots)}\" fill=\"{color.hex}\" fill-opacity=\"{opacity}\"/>\n"
}

pub fn triangle(center: Spot, color: Color) -> Html {
  corners = [(-5.0, 4.0), (5.0, 4.0), (0.0, -5.0)]
  polygon(corners.map(((x, y)) => Spot { x: center.x + x, y: center.y + y }), color)
}

pub fn rectangle(area: Area, color: Color, radius: F64 = 0.0) -> Html {
  (width, height) = (number(area.right - area.left), number(area.bottom - area.top))
  """
    <rect x="{number(area.left)}" y="{number(area.top)}" width="{width}" height="{height}" rx="{radius}" fill="{color.hex}"/>

    """
}

pub fn outlined_box(area: Area, color: Color) -> Html {
  "<g stroke=\"{color.hex}\" stroke-width=\"0.8\">{rectangle(area, :paper, 4.0)}</g>\n"
}

pub fn dot(at: Spot, color: Color) -> Html {
  """
    <circle cx="{number(at.x)}" cy="{number(at.y)}" r="4.5" fill="{color.hex}" stroke="{Color.paper.hex}" stroke-width="1.5"/>

    """
}

// `y` is the baseline.
pub fn text(x: F64, y: F64, words: Str, font: Font = Font {}) -> Html {
  weight = if font.is_bold { "bold" } else { "normal" }
  """
    <text x="{number(x)}" y="{number(y)}" font-size="{number(font.size)}" font-weight="{weight}" fill="{font.color.hex}" text-anchor="{font.anchor}">{words}</text>

    """
}

// The viewer chooses the typeface, so this is an estimate, and errs on the wide side.
pub fn Font.width_of(self, words: Str) -> F64 {
  F64(unicode.display_width(words)) * @size * if @is_bold { 0.58 } else { 0.54 }
}

// Returns this font, made smaller if `words` would be wider than `room`.
pub fn Font.fitting(self, words: Str, room: F64) -> Font {
  width = @width_of(words)
  Font { ..self, size: if width > room { @size * room / width } else { @size } }
}

pub fn document(width: F64, height: F64, title: Str, description: Str, body: [Html]) -> Text {
  page = rectangle(Area { left: 0.0, top: 0.0, right: width, bottom: height }, :paper)
  picture: Html = """
    <svg xmlns="http://www.w3.org/2000/svg" width="{width}" height="{height}" viewBox="0 0 {width} {height}" role="img" font-family="Helvetica, Arial, sans-serif">
    <title>{title}</title>
    <desc>{description}</desc>
    {page}{body}</svg>

    """

  picture.xml()
}
