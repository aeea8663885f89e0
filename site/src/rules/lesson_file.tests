import ./helpers { buried_at_oslo, random_stow, with_high_cubes, with_later_cargo }
import ./lesson { Brief, Title }
import ./ports { Mark, Name }

// This fails if a saved type gets a field that `fields_under` doesn't list.
test "every file that the page saves opens again" (
  seed: u32,
  title: Title,
  brief: Brief,
  name: Name,
) {
  cargo = with_high_cubes(with_later_cargo(random_stow(seed, 12), seed), seed)
  route = Mark.all.map(mark => Port { mark, name })
  saved = Lesson.of(title, brief, name, route, cargo) else panic("a port is missing")
  expect read(json.encode(saved)) == saved
}

fn faults_of(file: Str) -> (Text?, List<Int>) {
  _ = read(file) catch it { return (it.unknown_field, it.misrouted) }

  panic("the file opened")
}

test "a refusal has all that was found wrong, and nothing else" {
  file = json.encode(buried_at_oslo())
  misrouted = file.replace(`"port":"square"`, `"port":"disc"`)
  expect faults_of(file[..40]) == (none, [])
  expect faults_of(file.replace(`"tier":0`, `"tier":1`)) == (none, [])
  expect faults_of(file.replace(`"home"`, `"hame"`)) == ("hame", [])
  expect faults_of(misrouted) == (none, [2])
  expect faults_of(misrouted.replace(`"home"`, `"hame"`)) == ("hame", [2])
}
