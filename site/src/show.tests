import random
import shading { vec2 }
import ./camera { Subject }
import ./hand { Tool }
import ./places { center_of }
import ./rules/charge { Mishap, Source, count_units }
import ./rules/grid { Cell }
import ./rules/helpers { at }
import ./rules/trace
import ./story { Story }

fn touring(lesson: Lesson) -> Show {
  var show = Show()
  show.handle(:start_tour(lesson))
  show
}

fn run_for(edit show: Show, seconds: Int) {
  for _ in 0..seconds * world.steps_per_second { show.step() }
}

// The largest share of stray charge in the pixel that a lesson points at.
fn pointed_out(lesson: Lesson) -> (Mishap, Source) {
  var show = touring(lesson)
  loop {
    show.step()
    pixel = show.world.touched_pixel else continue
    shares = trace.shares(show.world.sensor.readout.picture[pixel], pixel)
    stray = shares.first_where(share => share.mishap != :undisturbed) else panic("nothing strayed")
    return (stray.mishap, stray.source)
  }
}

test "each lesson about a streak points at one of that kind" {
  set_time_limit(2m)
  expect pointed_out(:spills) is (:spilled, :star | :moon)
  expect pointed_out(:haste) is (:smeared, :star | :moon)
  expect pointed_out(:traps) is (:trapped, :star | :moon)
  expect pointed_out(:defects) == (:smeared, :heat)
}

test "the first lesson is right to call its picture exact, even on a sensor that was scratched" {
  var show = Show()
  show.handle(:order(:pick(:scratch)))
  show.handle(:order(:move_hand(vec2(20, 30), true)))
  show.handle(:start_tour(:buckets))
  run_for(edit show, 20)
  expect show.tour?.words.contains("exactly") == true
  expect show.world.sensor.is_exact and not show.world.sensor.is_reading
}

// Something that the user does before choosing a lesson.
type Prelude = ask(Order) | report(Deed) | hold(Tool, Cell) | choose(Lesson)

test "a lesson plays the same, whatever the user was doing when it began" (
  preludes: List<Prelude>,
  lesson: Lesson,
) {
  set_time_limit(2m)
  var clean = Show(), used = copy clean
  for prelude in preludes {
    match prelude {
      :ask(order) => used.handle(:order(order))
      :report(deed) => used.handle(:deed(deed))
      :hold(tool, cell) => {
        used.handle(:order(:pick(tool)))
        used.handle(:order(:move_hand(center_of(cell), true)))
      }
      :choose(earlier) => used.handle(:start_tour(earlier))
    }
  }

  // The ledger is never reset, so it keeps what the user's rays have freed.
  struck = used.world.sensor.collected - clean.world.sensor.collected
  clean.handle(:start_tour(lesson))
  used.handle(:start_tour(lesson))
  for _ in 0..5 {
    clean.step()
    used.step()
  }

  (expected, found) = (clean.world.sensor, used.world.sensor)
  expect used.world.camera.length == :four and used.world.camera.timer is none
  expect found.collected == expected.collected + struck
  expect found.buckets == expected.buckets and found.defects == expected.defects
}

test "the lesson on dark frames follows the one on defects, and shows a cure and then a lost pixel" {
  set_time_limit(2m)
  var show = touring(:defects), told = List<Story>()
  while show.tour?.lesson == :defects { show.step() }
  while show.tour?.lesson == :darks {
    was_touching = show.world.touched_pixel is not none
    show.step()
    pixel = show.world.touched_pixel else continue
    expect show.world.camera.caption(show.world.sensor) == :corrected(:matching)
    if not was_touching { told.push(show.world.story_of(pixel)) }
  }

  [cured, lost] = told else panic("It should point at two pixels.")
  expect cured.lines[0].text.contains("a hot pixel") and not cured.title.contains(" 0 units")
  expect cured.dark_line?.starts_with("The dark frame takes away 2") == true
  expect lost.title == "Column 13, row 32 has 0 units left"
  expect lost.dark_line?.ends_with("The pixel was full, so its true light is lost.") == true

  show.step()
  expect show.world.camera.dark is none and show.world.camera.view == :raw
}

test "a timed frame of the tour's doesn't replace a picture that the user is looking at" {
  set_time_limit(2m)
  subject = each(Subject.all)
  var show = touring(:darks)
  while show.world.camera.timer?.subject != subject { show.step() }
  steps_left = each(200, 2, 1)
  while show.world.camera.steps_left() > steps_left { show.step() }

  shown = copy show.world.shown()
  show.handle(:deed(:touch_pixel(100)))
  run_for(edit show, 10)
  expect show.world.shown() == shown

  show.handle(:deed(:leave_picture))
  while show.world.camera.view != :corrected { show.step() }
  expect show.world.camera.caption(show.world.sensor) == :corrected(:matching)
}

test "a locked key doesn't stop the tour, and taking over leaves its shot to finish" {
  var show = touring(:darks)
  run_for(edit show, 2)
  for order in [Order.shutter(false), :read_out] { show.handle(:order(order)) }
  expect show.tour is not none and show.world.sensor.is_shutter_open
  show.handle(:stop_tour)
  run_for(edit show, 4)
  expect show.world.sensor.is_reading and not show.world.sensor.is_shutter_open
}

test "the last lesson leads back to the first" {
  var show = touring(:painting)
  run_for(edit show, 20)
  expect show.tour?.lesson == :buckets
}

test "a press on the sensor takes over from the tour, but passing over it doesn't" {
  var show = touring(:painting)
  run_for(edit show, 1)
  show.handle(:order(:move_hand(vec2(20, 30), false)))
  expect show.tour is not none and show.world.hand.at != vec2(20, 30)
  show.handle(:order(:move_hand(vec2(20, 30), true)))
  expect show.tour is none and show.world.hand.at == vec2(20, 30)
}

test "the tour doesn't replace a picture that the user is looking at" {
  var show = touring(:haste)
  picture = show.world.sensor.readout.picture
  run_for(edit show, 1)
  show.handle(:deed(:touch_pixel(100)))
  run_for(edit show, 5)
  expect show.world.sensor.readout.picture == picture and show.world.touched_pixel == 100

  // It has given up that exposure, and takes it again.
  expect show.world.sensor.on_sensor() == 0 and not show.world.sensor.is_shutter_open
  show.handle(:deed(:leave_picture))
  run_for(edit show, 4)
  expect show.world.sensor.is_reading
}

test "a readout follows at once if the wait was brief, or nothing was gathering" {
  (lesson, steps) = each((Lesson.haste, 20), (Lesson.defects, 20), (Lesson.traps, 600))
  var show = touring(lesson)
  for _ in 0..pictures_of(lesson, [])[0].step { show.step() }
  show.handle(:deed(:touch_pixel(100)))
  for _ in 0..steps { show.step() }
  show.handle(:deed(:leave_picture))
  show.step()
  expect show.world.sensor.is_reading
}

test "stopping the tour lets go of its lamp" {
  var show = touring(:painting)
  run_for(edit show, 1)
  expect not show.world.hand.lamplight(0).is_empty()
  show.handle(:stop_tour)
  expect show.world.hand.lamplight(0).is_empty() and show.world.hand.at is none
}

test "stopping the tour lets go of its pixel, but not of one that the user has touched" (
  is_users: Bool,
) {
  var show = touring(:haste)
  while show.world.touched_pixel is none { show.step() }
  if is_users { show.handle(:deed(:touch_pixel(100))) }
  show.handle(:stop_tour)
  expect show.world.touched_pixel == if is_users { some(100) } else { none }
}

test "the tour neither points elsewhere nor moves on while the user is looking at a pixel" {
  set_time_limit(2m)
  lesson = each(Lesson.haste, Lesson.painting)
  var show = touring(lesson)
  while not show.world.sensor.is_reading { show.step() }
  show.handle(:deed(:touch_pixel(100)))
  run_for(edit show, 20)
  expect show.tour?.lesson == lesson and show.world.touched_pixel == 100
}

test "after the user's look, the tour points at its pixel again for the time that it had left" {
  set_time_limit(2m)
  var show = touring(:haste)
  while show.world.touched_pixel is none { show.step() }
  expect show.world.touched_pixel == at(46, 2)
  expect show.world.story_of(at(46, 2)).title == "Column 46, row 2 has 89 units"

  // It has pointed for one step already.
  for _ in 1..2 * world.steps_per_second { show.step() }
  show.handle(:deed(:touch_pixel(100)))
  run_for(edit show, 10)
  show.handle(:deed(:leave_picture))
  for _ in 0..4 * world.steps_per_second {
    show.step()
    expect show.world.touched_pixel == at(46, 2)
  }

  show.step()
  expect show.tour?.lesson == :traps and show.world.touched_pixel is none
}

// Plays a lesson until it points at a pixel, with the mouse on the picture for a minute of it.
// Which pixel that is depends on the sky, and so on how many steps went by before the lesson was
// chosen.
fn after_a_long_look(lesson: Lesson, delay: Int) -> World {
  var show = Show()
  for _ in 0..delay { show.step() }
  show.handle(:start_tour(lesson))
  run_for(edit show, 1)
  picture = copy show.world.shown()
  show.handle(:deed(:touch_pixel(100)))
  run_for(edit show, 60)
  expect show.world.shown() == picture

  show.handle(:deed(:leave_picture))
  while show.world.touched_pixel is none { show.step() }
  expect show.tour?.lesson == lesson
  show.world
}

fn lines_pointed_at(world: World) -> List<Text> {
  pixel = world.touched_pixel else panic("The tour isn't pointing.")
  world.story_of(pixel).lines.map(line => line.text)
}

test "Haste still shows the moon's smear after the mouse has rested on the picture" {
  set_time_limit(2m)
  seen = after_a_long_look(:haste, each(0, 6, 12))
  expect 70_000 < count_units(seen.shown().picture) < 120_000
  first = lines_pointed_at(seen)[0]
  expect first.starts_with("joined on the march") and first.contains(" is the moon")
}

test "Hot and cracked still shows a thin line after the mouse has rested on the picture" {
  set_time_limit(2m)
  lines = lines_pointed_at(after_a_long_look(:defects, each(0, 6, 12)))
  expect lines.any(line => line.starts_with("joined on the march. The main source is a hot pixel"))
  expect lines.filter(line => line.contains("spilled in")) == []
}

// The steps of a lesson for which the user is touching the picture.
data Look { from: Int, until: Int }

// A picture whose readout began at `step`, after charge had been gathering for `exposure` steps.
data Taken { step: Int, exposure: Int }

// Plays a whole lesson, which mustn't begin a readout during a look.
fn pictures_of(lesson: Lesson, looks: [Look]) -> List<Taken> {
  var show = touring(lesson), pictures = List<Taken>(), step = 0, exposure = 0
  while show.tour?.lesson == lesson {
    if looks.any(look => look.until == step) { show.handle(:deed(:leave_picture)) }
    is_looking = looks.any(look => look.from <= step < look.until)
    if is_looking { show.handle(:deed(:touch_pixel(100))) }

    (collected, was_reading) = (show.world.sensor.collected, show.world.sensor.is_reading)
    show.step()
    sensor = show.world.sensor
    gained = sensor.collected - collected
    if sensor.on_sensor() <= gained { exposure = 0 }
    if gained > 0 { exposure += 1 }
    if sensor.is_reading and not was_reading {
      expect not is_looking
      pictures.push(Taken { step, exposure })
    }

    step += 1
    expect step < 180 * world.steps_per_second
  }

  pictures
}

fn expect_exposed_like(found: [Taken], alone: [Taken]) {
  expect found.size == alone.size
  for k, picture in found {
    expect alone[k].exposure <= picture.exposure <= alone[k].exposure + world.steps_per_second
  }
}

test "however long any readout of a lesson has to wait, it has at most a second's extra exposure" {
  set_time_limit(3m)
  lesson = each(Lesson.all)
  alone = pictures_of(lesson, [])
  for due in alone {
    for wait in [20, 61, 600] {
      look = Look { from: due.step - 10, until: due.step + wait }
      expect_exposed_like(pictures_of(lesson, [look]), alone)
    }
  }
}

test "a lesson's pictures have at most a second's extra exposure, whenever the user comes and goes" {
  set_time_limit(3m)
  lesson = each(Lesson.all)
  alone = pictures_of(lesson, [])
  var rng = random.new(Int(lesson))
  for longest in [120, 400, 900] {
    var looks = List<Look>()
    for _ in 0..5 {
      from = (looks.last()?.until else 0) + rng.below(240)
      looks.push(Look { from, until: from + 1 + rng.below(longest) })
    }

    expect_exposed_like(pictures_of(lesson, looks), alone)
  }
}
