// Decides whether the tour or the user is in charge of the world.
import ./lessons { Lesson }
import ./rules/grid { Cell }
import ./tour { Tour }
import ./world { Order, World }

// `keep_pixel` comes as a finger is lifted from the picture, and `let_go` undoes that.
// `dismiss_words` lets go of the user's pixel however it was chosen.
pub type Request =
  | order(Order)
  | start_tour(Lesson)
  | stop_tour
  | keep_pixel
  | let_go
  | dismiss_words

// What the user has to do with the touched pixel. If it's `away`, any such pixel is the tour's.
type Gaze = away | touching | kept

pub type Show { pub readonly world: World, pub readonly tour: Tour? = none, gaze: Gaze = :away }

pub fn Show.new() -> Show { Show { world: World() } }

pub fn Show.handle(edit self, request: Request) {
  match request {
    :start_tour(lesson) => {
      @tour = Tour(lesson)
      @world.obey(:lift_hand)
      @look_at(none)
    }
    :stop_tour => @stop_tour()
    :keep_pixel => if @gaze == :touching { @gaze = :kept }
    :let_go => @let_go()
    :dismiss_words => if @gaze != :away { @look_at(none) }

    // A pixel that's kept doesn't depend on the picture's having a pointer or the focus.
    :order(:touch_pixel(none)) if @gaze == :kept => {}
    :order(:touch_pixel(pixel)) => @look_at(pixel)

    // Neither a pointer that's only passing over the sensor nor a locked key interrupts the tour.
    :order(:move_hand(_, false) | :lift_hand) if @tour is not none => {}
    :order(order) if not @world.allows(order) => {}
    :order(order) => {
      @stop_tour()
      if order is :move_hand(_, true) and not @world.hand.is_pressed { @let_go() }
      @world.obey(order)
    }
  }
}

fn Show.look_at(edit self, pixel: Cell?) {
  @gaze = if pixel is none { :away } else { :touching }
  @world.obey(:touch_pixel(pixel))
}

fn Show.let_go(edit self) {
  if @gaze == :kept { @look_at(none) }
}

// The tour leaves the sensor as it is, so that the user can carry on from there.
fn Show.stop_tour(edit self) {
  if @tour.take() is none { return }
  @world.obey(:lift_hand)
  if @gaze == :away { @world.obey(:touch_pixel(none)) }
}

pub fn Show.step(edit self) {
  if edit @tour is some(tour) { tour.step(edit @world, @gaze != :away) }
  @world.step()
}
