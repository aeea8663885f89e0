// The sizes of paper, in tenths of a millimetre.
import ./shapes { Area, area, is_inside }

pub table Paper | label: Str  | width: Int | height: Int {
  a4            | "A4"        | 2100       | 2970
  letter        | "US Letter" | 2159       | 2794
  a3            | "A3"        | 2970       | 4200
}

pub const margin = 100
const heading_height = 130

// A cut line is centred on the edge of its piece, so this keeps even its ink out of the margin.
const inset = margin + 2

// Where pieces may go, which is inside the margins and under the sheet's heading.
pub fn Paper.room(self) -> Area {
  claim is_inside(result, area(100, 100, @width - 200, @height - 200))

  area(inset, inset + heading_height, @width - 2 * inset, @height - 2 * inset - heading_height)
}
