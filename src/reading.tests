// Reads shapes and lettering back from the picture.
import ./bands { Band }
import ./shapes { Point, Ring }
import ./units { Minute, time_label }

fn whole(text: Str) -> Int { text.to_int() else panic("a ring has whole numbers") }

// Reads the rings back from a line of the picture that's a path.
pub fn rings_in(line: Str) -> List<Ring> {
  steps = line.replace("'", `"`).split('"').get(1) else panic("a path begins with its steps")
  steps.split('M').filter(ring => not ring.is_empty()).map(ring => {
    ring.trim_suffix("Z").words().map(pair => {
      (east, south) = pair.cut(',')
      Point { east: whole(east), south: whole(south else "") }
    })
  })
}

// Reads a band's outlines back from the panel that has this time in its title.
pub fn drawn_outlines(picture: Str, time: Minute, band: Band) -> List<Ring> {
  lines = panel_titled(picture, "{time_label(time)}: ash above").lines()
  rings_in(
    lines.first_where(line => line.contains("<title>{band}</title>")) else panic("it's drawn")
  )
}

pub fn panel_titled(picture: Str, title: Str) -> Str {
  (_, rest) = picture.cut_text(">{title}")
  (rest else panic("there's such a panel")).cut_text("</g>").0
}

// The value of an attribute, which has to be on this line.
pub fn attribute(line: Str, name: Str) -> Text {
  (_, rest) = line.replace("'", `"`).cut_text(" {name}=\"")
  (rest else panic("it has that attribute")).cut('"').0
}
