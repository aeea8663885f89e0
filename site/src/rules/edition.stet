// The edition code, which is a checksum of the ship, her cargo and her route. It's printed on every
// sheet, so that an answer sheet can be matched to card that was printed on another day.
import crc
import json { Json }
import ./booking { in_loading_order, with_turns }
import ./lesson { Lesson }
import ./ship { Bay }
import ./stacking { Container }

// A stow as the edition code sees it, with its containers in numerical order. The names of these
// fields are part of the sum.
data SortedStow { bays: List<Bay>, boxes: List<Container> }

SortedStow is Json

pub fn edition_of(lesson: Lesson) -> Text {
  stow = SortedStow {
    bays: lesson.stow.bays,
    boxes: lesson.stow.home_cargo.sorted_by(box => box.number),
  }

  var design = json.encode(lesson.route) + json.encode(stow)
  for it in with_turns(in_loading_order(lesson.stow.later_cargo)) { design.add(json.encode(it)) }
  (crc.crc32(0, design) & 0xff_ffff).hex(6).upper_ascii()
}
