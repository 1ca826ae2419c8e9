// These tests work the camera through the world, as the page does.
import random { Rng }
import shading { vec2 }
import ./operating { finish, obey_all, press, run, shoot }
import ./places { center_of }
import ./rules/charge { count_units }
import ./rules/grid { Cell }
import ./rules/helpers { at }
import ./rules/subtraction { less_dark }
import ./story
import ./world { Order, World }

test "a shot drains the old charge, lets light in for just its length, and reads itself out" {
  (length, steps) =
    each((Length.one, 60), (Length.two, 120), (Length.four, 240), (Length.eight, 480))
  var world = World()
  world.obey(:shutter(true))
  run(edit world, 30)

  // The same exposure is made by hand, for comparison.
  var by_hand = copy world
  by_hand.obey(:flush)
  run(edit by_hand, steps)

  drained = world.sensor.drained + world.sensor.on_sensor()
  obey_all(edit world, [:length(length), :pace(:rush), :shoot(:shot)])
  expect world.sensor.on_sensor() == 0 and world.sensor.drained == drained
  run(edit world, steps - 1)
  expect world.sensor.is_shutter_open and not world.sensor.is_reading
  world.step()
  expect not world.sensor.is_shutter_open and world.sensor.is_reading

  finish(edit world)
  expect world.sensor.readout.picture == by_hand.sensor.buckets.packets
  expect world.sensor.is_exact and world.sensor.collected == by_hand.sensor.collected
}

test "the shutter, Read out, the length and another frame do nothing until the readout ends" {
  var world = World()
  obey_all(edit world, [:length(:one), :pace(:rush), :shoot(each(Subject.all))])
  run(edit world, each(0, 59, 60, 195))
  (sensor, camera) = (world.sensor, world.camera)
  for order in [
    Order.shutter(true), :shutter(false), :read_out, :length(:eight), :shoot(:shot), :shoot(:dark),
  ] {
    world.obey(order)
    expect world.camera == camera and world.sensor.is_shutter_open == sensor.is_shutter_open
    expect world.sensor.is_reading == sensor.is_reading and world.sensor.buckets == sensor.buckets
  }

  finish(edit world)
  obey_all(edit world, [:shutter(true), :length(:eight)])
  expect world.sensor.is_shutter_open and world.camera.length == :eight
}

test "no timed frame is taken during a readout by hand, though the shutter and the length still work" {
  var world = World()
  obey_all(edit world, [:read_out, :shoot(each(Subject.all))])
  expect world.sensor.is_reading and not world.camera.is_locked()
  obey_all(edit world, [:shutter(true), :length(:two)])
  expect world.sensor.is_shutter_open and world.camera.length == :two
}

test "tools and paces work during a shot, and Pause holds up only its readout" {
  var world = World()
  obey_all(edit world, [
    :length(:one), :shoot(:shot), :pace(:pause), :move_hand(vec2(33.5, 30.5), true),
  ])
  run(edit world, 100)
  expect world.sensor.is_reading and world.sensor.readout.cells_taken() == 0
  expect world.camera.is_locked() and not world.sensor.is_shutter_open

  world.obey(:pace(:rush))
  finish(edit world)
  expect world.sensor.readout.picture.any(packet => packet.any(unit => unit.source == :lamp))
}

test "a flush cancels a shot and closes the shutter, but leaves open one that was opened by hand" {
  var world = World()
  picture = world.sensor.readout.picture
  world.obey(:shoot(:shot))
  run(edit world, 60)
  world.obey(:flush)
  expect not world.sensor.is_shutter_open and not world.camera.is_locked()
  run(edit world, 300)
  expect not world.sensor.is_reading and world.sensor.readout.picture == picture

  obey_all(edit world, [:shutter(true), :flush])
  expect world.sensor.is_shutter_open
}

// ## Darks

// A hot pixel in column 31, row 31 has been in a shot, and then in a dark.
fn with_a_streak() -> World {
  var world = World()
  press(edit world, :hot_pixel, at(31, 31))
  shoot(edit world, :shot)
  shoot(edit world, :dark)
  world
}

fn caption(world: World) -> Caption { world.camera.caption(world.sensor) }

// What each view shows, and how it's headed. One that's unavailable is none.
fn views(world: World) -> List<(Readout, Caption)?> {
  var seen = List<(Readout, Caption)?>(), looking = copy world
  for view in View.all {
    looking.obey(:view(view))
    seen.push(if looking.camera.view == view { (looking.shown(), caption(looking)) } else { none })
  }

  seen
}

test "a dark closes the shutter on the lamp, and leaves Raw the exact copy that it was" {
  var world = World()
  world.obey(:length(:two))
  shoot(edit world, :shot)
  raw = views(world)[0]
  expect raw?.1 == :exact and views(world)[1] is none

  obey_all(edit world, [:shutter(true), :move_hand(vec2(33.5, 30.5), true)])
  run(edit world, 10)
  collected = world.sensor.collected
  world.obey(:shoot(:dark))
  expect not world.sensor.is_shutter_open
  while world.camera.is_locked() {
    run(edit world, 50)
    expect views(world)[0] == raw
  }

  expect world.sensor.collected == collected and count_units(world.shown().picture) == 0
  expect world.camera.view == :dark and caption(world) == :finished
}

test "a dark has a hot pixel's streak, tells where it began, and is counted in the ledger" {
  world = with_a_streak()
  (raw, dark) = (world.camera.raw(world.sensor), world.shown())

  // A row takes 10 or 11 steps to count, and heat frees 13 units in 6, give or take one.
  for row in 1..=28 { expect 21 <= dark.picture[at(31, row)].size <= 25 }
  expect story.of_pixel(dark, at(31, 11)).lines.map(line => line.text)
    == ["joined on the march. The main source is a hot pixel, 20 rows down."]
  expect world.sensor.read_out - World().sensor.read_out
    == count_units(raw.picture) + count_units(dark.picture)
}

test "a cancelled dark, or a shot that's cancelled before its readout, leaves every view as it was" {
  var world = with_a_streak()
  before = views(world)
  world.obey(:shoot(:dark))
  run(edit world, 240 + 207)
  expect caption(world) == :counting(world.sensor.readout.picture.size)
  expect 1100 < world.shown().picture.size < 1140
  world.obey(:flush)
  expect views(world) == before

  world.obey(:shoot(:shot))
  run(edit world, 60)
  world.obey(:flush)
  run(edit world, 300)
  expect views(world) == before and world.camera.view == :dark
}

test "Dark gives way to Raw if the first dark is cancelled" {
  var world = World()
  before = views(world)
  obey_all(edit world, [:length(:one), :shoot(:dark)])
  run(edit world, 59)
  expect world.camera.view == :raw and views(world) == before
  world.step()
  expect world.camera.view == :dark
  world.obey(:flush)
  expect world.camera.view == :raw and views(world) == before
}

test "any other readout leaves Dark for Raw, and a flush then abandons just that picture" {
  var world = with_a_streak()
  dark = views(world)[1]
  world.obey(each(Order.read_out, Order.shoot(:shot)))
  while not world.sensor.is_reading { world.step() }
  expect world.camera.view == :raw and caption(world) == :counting(0)
  run(edit world, 10)

  // An order to read while the rows are marching begins no readout.
  obey_all(edit world, [:view(:dark), :read_out])
  expect world.camera.view == :dark and views(world)[1] == dark
  world.obey(:flush)
  expect views(world)[..2] == [some((Readout(), :blank)), dark]
}

// ## Corrected

fn corrected(world: World, pixel: Cell) -> Packet {
  less_dark(world.shown().picture[pixel], world.camera.subtracted()[pixel])
}

fn heat_in(packet: Packet) -> Int { packet.count(unit => unit.source == :heat) }

test "a dark of a sound sensor takes nothing away" {
  var world = World()
  world.obey(:length(:two))
  for subject in Subject.all { shoot(edit world, subject) }
  world.obey(:view(:corrected))
  for pixel, raw in world.camera.raw(world.sensor).picture {
    story = world.story_of(pixel)
    expect story.title.contains(" has {raw.size} unit") and story.dark_line is none
  }
}

test "a dark cures a hot pixel's streak, but not the pixel that it filled" {
  var world = with_a_streak()
  world.obey(:view(:corrected))
  for row in 1..=28 {
    (raw, left) = (world.shown().picture[at(31, row)], corrected(world, at(31, row)))
    if raw.size == 255 { continue }
    expect heat_in(raw) > 20 and heat_in(left) <= 4
    expect (left.size - (raw.size - heat_in(raw))).abs() <= 6
  }

  full = world.story_of(at(31, 31))
  expect full.title == "Column 31, row 31 has 0 units left"
  expect full.dark_line
    == "The dark frame takes away 255 of 255 units. The pixel was full, so its true light is lost."
}

test "Corrected needs a finished dark, and subtracts the kept one while another is being read" {
  var world = World()
  obey_all(edit world, [:length(:one), :shoot(:dark)])
  run(edit world, 100)
  expect views(world)[2] is none
  finish(edit world)
  kept = world.shown().picture

  obey_all(edit world, [
    :pick(:hot_pixel), :move_hand(center_of(at(31, 31)), true), :view(:corrected), :shoot(:dark),
  ])
  run(edit world, 400)
  expect world.camera.view == :dark
  world.obey(:view(:corrected))
  expect world.camera.subtracted() == kept
  finish(edit world)
  expect world.camera.view == :corrected and count_units(world.camera.subtracted()) > 0
}

// ## Whether the dark matches

fn heading(world: World) -> Text {
  if views(world)[2]?.1 is some(:corrected(verdict)) { verdict.heading } else { "None yet" }
}

test "Corrected stays shown as each new picture builds, and ends by saying how its dark differs" {
  var world = with_a_streak()
  obey_all(edit world, [:view(:corrected), :pace(:stroll), :length(:one)])
  expect heading(world) == "Less a matching dark"
  world.obey(:shoot(:shot))
  run(edit world, 200)
  expect world.camera.view == :corrected and caption(world) is :counting(200..=250)
  finish(edit world)
  expect world.camera.view == :corrected and heading(world) == "The lengths differ"

  world.obey(:length(:four))
  shoot(edit world, :shot)
  expect heading(world) == "The paces differ"
  for row in 1..=28 {
    expect (heat_in(corrected(world, at(31, row))) - 52).abs() <= 5
  }

  obey_all(edit world, [:shutter(true), :shutter(false), :pace(:rush), :read_out])
  finish(edit world)
  expect heading(world) == "The picture wasn't timed"
}

test "a dark of a mended hot pixel leaves a dark line down an exact copy" {
  var world = with_a_streak()
  world.obey(:mend_all)
  expect heading(world) == "Less a matching dark"
  shoot(edit world, :shot)
  expect views(world)[0]?.1 == :exact and heading(world) == "The defects differ"

  world.obey(:view(:corrected))
  for row in 1..=28 {
    expect corrected(world, at(31, row)).size
      <= max(world.shown().picture[at(31, row)].size - 21, 0)
  }

  pixel = at(31, 11)
  expect world.story_of(pixel).dark_line?.starts_with("The dark frame takes away ") == true
  expect subtraction.culprit(world.shown().picture[pixel], world.camera.subtracted()[pixel])
    == at(31, 31)
}

test "drains that were on for a moment differ, but a pace that came and went before the readout doesn't" {
  var world = World()
  world.obey(:shoot(:dark))
  run(edit world, 300)
  obey_all(edit world, [:overflow_drains(true), :overflow_drains(false)])
  finish(edit world)
  shoot(edit world, :shot)
  expect heading(world) == "The drains differ"

  obey_all(edit world, [:shoot(:dark), :pace(:rush)])
  run(edit world, 239)
  world.obey(:pace(:march))
  finish(edit world)
  expect heading(world) == "Less a matching dark"
}

// Something that the user does, and then undoes.
type Meddling = paces | pauses | scratches | switches_drains | changes_nothing

test "a change that's undone counts only during a frame, and a pace only during its readout" {
  set_time_limit(2m)
  (meddling, spoiled, moment) = (each(Meddling.all), each(Subject.all), each(30, 100, 200))
  orders: List<Order> = match meddling {
    :paces => [:pace(:crawl), :pace(:rush)]
    :pauses => [:pace(:pause), :pace(:rush)]
    :scratches => [:pick(:scratch), :move_hand(vec2(5, 5), true), :lift_hand, :mend_all]
    :switches_drains => [:overflow_drains(true), :overflow_drains(false)]
    :changes_nothing => [
      :pace(:rush), :overflow_drains(false), :mend_all, :pick(:polish),
      :move_hand(vec2(5, 5), true),
    ]
  }

  // The exposure ends at step 60, and the readout at step 197.
  var world = World()
  obey_all(edit world, [:length(:one), :pace(:rush)])
  for subject in [Subject.dark, Subject.shot] {
    world.obey(:shoot(subject))
    run(edit world, moment)
    if subject == spoiled { obey_all(edit world, orders) }
    finish(edit world)
  }

  expect heading(world) == match (meddling, moment) {
    (:paces | :pauses, 100) => "The paces differ"
    (:scratches, 30 | 100) => "The defects differ"
    (:switches_drains, 30 | 100) => "The drains differ"
    else => "Less a matching dark"
  }
}

// ## Random sessions, against a plain model

// The model notes every setting that a frame has had, and only compares them when it's asked to.
// Its defects are a set of rows in one column, and `seconds` is none for a readout by hand.
data Diary {
  seconds: Int?,
  paces: List<Pace> = [],
  defects: List<List<Int>> = [],
  drains: List<Bool> = [],
}

type Model {
  seconds: Int = 4,
  pace: Pace = :rush,
  defects: List<Int> = [],
  has_drains: Bool = false,
  view: View = :raw,
  raw: Diary? = Diary { seconds: none },
  dark: Diary? = none,
  diary: Diary? = none,
  is_dark: Bool = false,
  steps_left: Int = 0,
}

fn Model.is_reading(self) -> Bool { @diary is not none and @steps_left == 0 }

fn Model.offers(self, view: View) -> Bool {
  view == :raw or @dark is not none or (view == :dark and @is_dark and @is_reading())
}

fn Model.begin_readout(edit self) {
  if @is_dark { @view = :dark } else { @raw = none }
  if not @is_dark and @view == :dark { @view = :raw }
}

fn Model.obey(edit self, order: Order) {
  is_timed = @diary?.seconds is not none
  match order {
    :length(length) if not is_timed => @seconds = length.seconds
    :shoot(subject) if @diary is none => (@diary, @is_dark, @steps_left) =
      (Diary { seconds: @seconds }, subject == :dark, @seconds * 60)
    :read_out if @diary is none => {
      (@diary, @is_dark) = (Diary { seconds: none }, false)
      @begin_readout()
    }
    :flush => (@diary, @steps_left) = (none, 0)
    :view(view) if @offers(view) => @view = view
    :discard_dark => @dark = none
    :pace(pace) => @pace = pace
    :overflow_drains(is_on) => @has_drains = is_on
    :move_hand(to, _) => @defects = Set.of(@defects + [to.y.to_int_clamped(0, 39)]).keys().sorted()
    :mend_all => @defects = []
    else => {}
  }

  if not @offers(@view) { @view = :raw }
  @take_notes()
}

fn Model.take_notes(edit self) {
  edit diary = @diary else return
  if @steps_left == 0 { diary.paces.push(@pace) }
  diary.defects.push(@defects)
  diary.drains.push(@has_drains)
}

// How long a readout takes is the sensor's business, so the model is told whether it's over.
fn Model.step(edit self, is_reading: Bool) {
  if @steps_left > 0 {
    @steps_left -= 1
    if @steps_left == 0 { @begin_readout() }
    @take_notes()
  } else if not is_reading and @diary.take() is some(diary) {
    if @is_dark { @dark = diary } else { @raw = diary }
  }
}

fn varies<T: Equal>(settings: [T]) -> Bool { settings.any(setting => setting != settings[0]) }

fn Model.heading(self) -> Text {
  (some(raw), some(dark)) = (@raw, @dark) else return "None yet"
  if raw.seconds is none { return "The picture wasn't timed" }
  if raw.seconds != dark.seconds { return "The lengths differ" }
  if varies(raw.paces + dark.paces) { return "The paces differ" }
  if varies(raw.defects + dark.defects) { return "The defects differ" }
  if varies(raw.drains + dark.drains) { "The drains differ" } else { "Less a matching dark" }
}

fn any_order(edit rng: Rng) -> Order {
  match rng.below(24) {
    0..=4 => :shoot(:shot)
    5..=8 => :shoot(:dark)
    9 => :read_out
    10 => :flush
    11 => :length(if rng.chance(0.8) { :one } else { :two })
    12 => :pace([Pace.rush, :rush, :rush, :march, :pause][rng.below(5)])
    13 => :pace(:rush)
    14 => :overflow_drains(rng.chance(0.5))
    15 => :move_hand(vec2(30.5, 29.5 + F32(rng.below(2))), true)
    16 => :mend_all
    17 => :shutter(rng.chance(0.5))
    18 if rng.chance(0.3) => :discard_dark
    else => :view(View.all[rng.below(3)])
  }
}

test "whatever is done and when, the view and Corrected's heading agree with a plain model" {
  set_time_limit(3m)
  var world = World(), model = Model {}, rng = random.new(1), seen = Set<Text>()
  obey_all(edit world, [:pace(:rush), :pick(:hot_pixel)])
  for _ in 0..600 {
    order = any_order(edit rng)
    obey_all(edit world, [order, :lift_hand])
    model.obey(order)
    for _ in 0..[0, 1, 30, 60, 200][rng.below(5)] {
      world.step()
      model.step(world.sensor.is_reading)
    }

    expect world.camera.view == model.view and world.sensor.is_reading == model.is_reading()
    expect View.all.all(view => world.allows(:view(view)) == model.offers(view))
    expect heading(world) == model.heading()
    _ = seen.add(model.heading())
  }

  expect Match.all.all(verdict => seen.has(verdict.heading))
}
