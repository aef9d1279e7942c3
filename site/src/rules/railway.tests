const line = Line.greyscar_threeways

fn with_trains(platforms: [(Town, Gauge)]) -> Railway {
  var railway = Railway()
  for (town, gauge) in platforms { railway.add_train(Platform { town, gauge }) }
  railway
}

fn pass(edit railway: Railway, ticks: Int) {
  for _ in 0..ticks {
    for id in 0..railway.trains.size { _ = railway.roll(id) }
    _ = railway.work_on(line)
  }
}

test "a train only takes a line of its own width, from its own town" {
  var railway = with_trains([(:threeways, :broad), (:skarn, :narrow), (:threeways, :narrow)])
  expect not railway.depart(0, line) and not railway.depart(1, line)
  expect railway.depart(2, line)

  pass(edit railway, 110)
  expect railway.trains[2].is_on(line)
  pass(edit railway, 1)
  expect railway.trains[2] == Train { wheels: :narrow, town: :greyscar }
}

test "a train follows another at a distance, and waits for one that's coming" {
  var railway = with_trains([(:greyscar, :narrow), (:greyscar, :narrow), (:threeways, :narrow)])
  expect railway.depart(0, line) and not railway.depart(1, line)
  pass(edit railway, 40)
  expect not railway.depart(2, line) and railway.depart(1, line)
  pass(edit railway, 111)
  expect railway.depart(2, line)
}

test "a conversion closes the line, and waits for the last wagon" {
  var railway = with_trains([(:greyscar, :narrow), (:greyscar, :narrow), (:threeways, :broad)])
  expect railway.depart(0, line) and railway.begin(:convert(line, :broad))
  pass(edit railway, 110)
  expect railway.section(line)
    == Section { track: Track { gauge: :narrow }, work: :clearing(:broad) }
  expect not railway.depart(1, line)

  pass(edit railway, 1)
  expect railway.section(line).is_torn_up() and not railway.depart(2, line)
  pass(edit railway, work_ticks + 1)
  expect not railway.depart(1, line) and railway.depart(2, line)
}

test "a third rail goes in under traffic, and then both widths run" {
  var railway = with_trains([(:threeways, :narrow), (:threeways, :broad), (:threeways, :standard)])
  expect railway.begin(:third_rail(line, :broad))
  expect not railway.depart(1, line) and railway.depart(0, line)
  pass(edit railway, work_ticks + 1)
  expect not railway.depart(2, line) and railway.depart(1, line)
  expect Gauge.all.map(gauge => railway.miles_of(gauge)) == [443, 459, 580 + 61]
  expect not railway.allows(:third_rail(line, :standard))
    and railway.allows(:convert(line, :narrow))
}

test "a rail waits for its last train and takes no more, while the other gauge runs on" {
  (gone, stays) = each((Gauge.narrow, Gauge.broad), (Gauge.broad, Gauge.narrow))
  var railway = with_trains([gone, gone, gone, stays].map(gauge => (Town.greyscar, gauge)))
  expect railway.begin(:third_rail(line, :broad))
  pass(edit railway, work_ticks + 1)
  expect railway.depart(0, line)
  pass(edit railway, 30)
  expect railway.depart(1, line) and railway.begin(:take_up(line, gone))
  pass(edit railway, 30)
  expect not railway.depart(2, line) and railway.depart(3, line)

  pass(edit railway, 80)
  expect railway.trains_on_rail(line, gone) == 1 and railway.section(line).track.fits(gone)
  pass(edit railway, 1)
  expect railway.section(line) == Section { track: Track { gauge: stays } }
  expect railway.trains[3].run == some(Run { line, ticks: 81 })
}

test "a project that changes nothing is refused, and so is a second on the same line" {
  var railway = Railway()
  expect not railway.begin(:convert(line, :narrow))
    and not railway.begin(:third_rail(line, :narrow))
  expect railway.begin(:convert(line, :broad)) and not railway.begin(:convert(line, :standard))
  expect railway.begin(:shed(:marlow)) and not railway.begin(:shed(:marlow))
}

test "wheels are only changed in a shed" {
  var railway = with_trains([(:threeways, :broad)])
  expect not railway.change_wheels(0, :narrow)
  expect railway.begin(:shed(:threeways)) and railway.change_wheels(0, :narrow)
  expect railway.depart(0, line)
}

test "a run takes a tick and a half for each mile, and 20 more for the last wagon to come in" {
  taken = each(Line.all)
  (from, to) = each((taken.start, taken.end), (taken.end, taken.start))
  var railway = with_trains([(from, taken.first_gauge)]), ticks = 1
  expect railway.depart(0, taken)
  while not railway.roll(0) { ticks += 1 }
  expect ticks == taken.miles * 3 / 2 + 20
  expect railway.trains == [Train { wheels: taken.first_gauge, town: to }]
}

test "a train that's on its way to a shed keeps its wheels, and has them changed where it stops" {
  var railway = with_trains([(:greyscar, :narrow)])
  expect railway.begin(:shed(:threeways)) and railway.depart(0, line)
  pass(edit railway, 110)
  expect not railway.change_wheels(0, :broad)
  pass(edit railway, 1)
  expect railway.change_wheels(0, :broad)
  expect railway.trains == [Train { wheels: :broad, town: :threeways }]
}

test "a line is relaid in seven seconds, in the gauge that was ordered, and loses any third rail" {
  (third, to) = (each(Gauge.standard, :broad), each(Gauge.all))
  var railway = Railway()
  expect railway.begin(:third_rail(line, third))
  for _ in 0..7 * 20 { expect railway.work_on(line) is none }
  expect railway.work_on(line) == some(:third_rail(line, third))
  expect railway.section(line) == Section { track: Track { gauge: :narrow, third_rail: third } }

  // The gang takes one tick to see that the line is clear.
  expect railway.begin(:convert(line, to))
  for _ in 0..1 + 7 * 20 { expect railway.work_on(line) is none }
  expect railway.work_on(line) == some(:convert(line, to))
  expect railway.section(line) == Section { track: Track { gauge: to } }
}

test "a railway reads back as it was written, unless it has been edited to break a rule" {
  var railway = with_trains([(:greyscar, :narrow), (:greyscar, :narrow)])
  expect railway.depart(0, line)
  pass(edit railway, 40)
  expect railway.depart(1, line) and railway.begin(:convert(line, :broad))
  expect railway.begin(:third_rail(:marlow_pippin, :standard))
  text = json.encode(railway)
  expect json.try_decode<Railway>(text) == some(railway)

  (was, now) = each(
    (`"wheels":"narrow"`, `"wheels":"broad"`),
    (`{"clearing":"broad"}`, `{"relaying":["broad",0]}`),
    (
      `"threeways","run":{"line":"greyscar_threeways","ticks":0`,
      `"greyscar","run":{"line":"greyscar_threeways","ticks":0`,
    ),
    (`"town":"threeways"`, `"town":"pippin"`),
    (`"ticks":40`, `"ticks":111`),
    (`["standard",0]`, `["standard",-1]`),
    (`["standard",0]`, `["broad",0]`),
    (`{"gauge":"standard"}`, `{"gauge":"standard","third_rail":"standard"}`),
    (`{"clearing":"broad"}`, `{"taking_up":"narrow"}`),
    (`"sheds":[false,`, `"sheds":[`),
  )
  expect text.contains(was) and json.try_decode<Railway>(text.replace(was, now)) is none
}
