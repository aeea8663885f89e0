// Everything that the instructor designs.
import json { Json }
import unicode
import ./booking { Booking }
import ./ports { Mark, Name, Port }
import ./stacking { Container }
import ./stow { Stow }
import ./voyage { Call, times_ashore }

pub const max_title_length = 48
pub const max_brief_length = 400

pub type Title = Text where it.char_count() <= max_title_length
pub type Brief = Text where it.char_count() <= max_brief_length

// `home` is where the ship is first loaded, and `route` has her ports of call, in order.
pub type Lesson {
  pub title: Title,
  pub brief: Brief,
  pub home: Name,
  pub readonly route: List<Port>,
  pub readonly stow: Stow,
}
  claim is_route_for(@route, @stow.home_cargo)
  claim @stow.later_cargo.all(it => it.suits(@route))

pub Lesson is Json

// The ship calls at each port once, and at every port that she has cargo for.
fn is_route_for(route: [Port], boxes: [Container]) -> Bool {
  not route.is_empty()
    and route.all(port => route.count(other => other.mark == port.mark) == 1)
    and boxes.all(box => route.any(port => port.mark == box.port))
}

pub fn Lesson.sail(self) -> List<Call> { voyage.sail(@stow, @route) }

// So a lesson's voyage accounts for all of its cargo.
pub proof fn all_cargo_goes_ashore(lesson: Lesson) {
  claim if voyage.sail(lesson.stow, lesson.route) returns calls {
    (every box in lesson.stow.home_cargo { calls.sum(call => times_ashore(call, box)) == 1 })
      and every it in lesson.stow.later_cargo {
        calls.sum(call => times_ashore(call, it.on_quay())) == 1
      }
  }
}

pub fn Lesson.of(title: Title, brief: Brief, home: Name, route: [Port], stow: Stow) -> Lesson? {
  if not is_route_for(route, stow.home_cargo) { return none }
  if not stow.later_cargo.all(it => it.suits(route)) { return none }
  Lesson { title, brief, home, route, stow }
}

// A route and a cargo that don't go together are refused, and change nothing.
fn Lesson.replan(edit self, take route: List<Port>, take stow: Stow) {
  self = Lesson.of(@title, @brief, @home, route, stow) else return
}

pub fn Lesson.change_route(edit self, change: fn(edit List<Port>)) {
  var route = @route
  change(edit route)
  @replan(route, @stow)
}

pub fn Lesson.change_stow(edit self, change: fn(edit Stow)) {
  var stow = @stow
  change(edit stow)
  @replan(@route, stow)
}

pub fn Lesson.add_port(edit self) {
  mark = Mark.all.first_where(it => not @route.any(port => port.mark == it)) else return
  @change_route(route => route.push(Port { mark, name: "" }))
}

pub fn Lesson.rename_port(edit self, mark: Mark, name: Name) {
  @replan(@route.map(port => if port.mark == mark { Port { mark, name } } else { port }), @stow)
}

// The port that would get this one's cargo: the next, or else the one before.
pub fn Lesson.heir_to(self, mark: Mark) -> Port? {
  at = try @route.find_where(port => port.mark == mark)
  @route.get(if at + 1 < @route.size { at + 1 } else { at - 1 })
}

// What's loaded there is taken off, and so is whatever is left with no later port.
pub fn Lesson.remove_port(edit self, mark: Mark) {
  heir = (@heir_to(mark) else return).mark
  route = @route.filter(port => port.mark != mark)
  var stow = @stow, cargo = @stow.consignments()
  for edit it in cargo {
    if it.port == mark { it.port = heir }
  }

  stow.revise(@stow.bays, cargo.filter(it => not it.is_misrouted(route)))
  @replan(route, stow)
}

// The numbers of the later containers that this route would leave with no later port.
pub fn misrouted(bookings: [Booking], route: [Port]) -> List<Int> {
  bookings.filter(it => not it.suits(route)).map(it => it.number)
}

pub fn Lesson.port(self, mark: Mark) -> Port {
  @route.first_where(port => port.mark == mark) else Port { mark, name: "" }
}

pub fn Lesson.heading(self) -> Text {
  title = unicode.trim(@title)
  if title.is_empty() { "An Untitled Lesson" } else { title }
}
