import ./helpers { random_stow, with_high_cubes, with_later_cargo }
import ./lesson { Brief, Title }
import ./ports { Mark, Name, Port }

// This fails if a saved type gets a field that `fields_under` doesn't list.
test "every file that the page saves opens again" (
  seed: u32,
  title: Title,
  brief: Brief,
  name: Name,
) {
  cargo = with_high_cubes(with_later_cargo(random_stow(seed, 12), seed), seed)
  route = Mark.all.map(mark => Port { mark, name })
  saved = Lesson.of(title, brief, name, route, cargo) else panic("a port is missing")
  expect read(json.encode(saved)) == saved
}
