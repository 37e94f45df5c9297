test "a set of sections behaves like a list of them" (a: List<Section>, b: List<Section>) {
  first = Sections.of(a)
  second = Sections.of(b)
  expect first.list() == Section.all.filter(section => a.has(section))
  expect first.union(second) == Sections.of(a + b)
  expect first.without(second) == Sections.of(a.filter(section => not b.has(section)))
  expect first.overlaps(second) == a.any(section => b.has(section))
}

test "a set of sensors has just those that were added" (added: List<Sensor>, more: List<Sensor>) {
  var set = no_sensors, other = no_sensors
  for sensor in added { set.add(sensor) }
  for sensor in more { other.add(sensor) }
  expect set.list() == Sensor.all.filter(sensor => added.has(sensor))
  expect set.union(other).list() == Sensor.all.filter(sensor => (added + more).has(sensor))
}

test "every sensor is inside its section" {
  expect Sensor.all.all(sensor => 0 < sensor.offset <= sensor.section.length)
}

test "the flipper can take a whole sheet past its sensor" {
  expect Paper.all.all(paper => Sensor.flipper.offset + paper.length < Section.flipper.length)
}
