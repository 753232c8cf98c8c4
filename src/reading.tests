// Reads shapes and lettering back from the picture.
import ./bands { Band }
import ./shapes { Point, Ring }
import ./units { Minute, time_label }

fn whole(text: Str) -> Int { text.to_int() else panic("a ring has whole numbers") }

// Reads the rings back from a line of the picture that's a path.
pub fn rings_in(line: Str) -> List<Ring> {
  steps = line.replace("'", `"`).split('"').get(1) else panic("a path begins with its steps")
  steps.split('M').filter(ring => not ring.is_empty()).map(ring => {
    ring.trim_suffix("Z").words().map(pair => {
      (east, south) = pair.cut(',')
      Point { east: whole(east), south: whole(south else "") }
    })
  })
}

// Reads a band's outlines back from the panel that has this time in its title.
pub fn drawn_outlines(picture: Str, time: Minute, band: Band) -> List<Ring> {
  lines = panel_titled(picture, "{time_label(time)}: ash above").lines()
  rings_in(
    lines.first_where(line => line.contains("<title>{band}</title>")) else panic("it's drawn")
  )
}

pub fn panel_titled(picture: Str, title: Str) -> Str {
  (_, rest) = picture.cut_text(">{title}")
  (rest else panic("there's such a panel")).cut_text("</g>").0
}

// The value of an attribute, which has to be on this line.
pub fn attribute(line: Str, name: Str) -> Text {
  (_, rest) = line.replace("'", `"`).cut_text(" {name}=\"")
  (rest else panic("it has that attribute")).cut('"').0
}

pub fn is_note(line: Str) -> Bool { line.ends_with("is left out</text>") }

// Notes push the legends and the lower maps down, so this also leaves out how far down those are,
// and the size of the page.
pub fn without_notes(picture: Str) -> List<Text> {
  page_height = attribute(picture.lines()[0], "height")
  picture.lines().filter(line => not is_note(line)).map(line => {
    if line.starts_with("<svg xmlns") or line.ends_with(`fill="#fff"/>`) {
      line.replace("{page_height}\"", "")
    } else if line.starts_with("<g ") {
      line.cut_last(' ').0
    } else if line.contains(`height="12"`) or line.contains(`font-size="11"`) {
      line.replace(" y=\"{attribute(line, "y")}\"", "")
    } else {
      line
    }
  })
}
