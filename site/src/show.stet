// Decides whether the tour or the user is in charge of the world, and who has the chosen pixel.
// The page only reports what the user does.
import ./lessons { Lesson }
import ./rules/grid { Cell }
import ./tour { Tour }
import ./world { Order, World }

pub type Request = order(Order) | start_tour(Lesson) | stop_tour | deed(Deed)

// Something that the user does which bears on the chosen pixel. The mouse, a finger or the arrow
// keys can `touch_pixel`, and that touch ends with `lift_finger` or `leave_picture`. The page
// needn't report `press_sensor`, since the order that moves the hand shows it.
pub type Deed =
  | touch_pixel(Cell)
  | lift_finger
  | leave_picture
  | press_picture
  | press_sensor
  | press_words
  | press_escape
  | use_control

// Who has the chosen pixel. When the user has none, the tour is free to choose one.
type Chooser = tour | touch | lifted_finger

pub type Show {
  pub readonly world: World,
  pub readonly tour: Tour? = none,
  chooser: Chooser = :tour,
}

pub fn Show.new() -> Show { Show { world: World() } }

pub fn Show.step(edit self) {
  if edit @tour is some(tour) { tour.step(edit @world, @chooser != :tour) }
  @world.step()
}

// ## Who's in charge

pub fn Show.handle(edit self, request: Request) {
  match request {
    :start_tour(lesson) => {
      @tour = Tour(lesson)
      @world.obey(:lift_hand)
      @let_go()
    }
    :stop_tour | :deed(:press_picture) => @stop_tour()
    :deed(deed) => @hear(deed)

    // Neither a pointer that's only passing over the sensor nor a locked key interrupts the tour.
    :order(:move_hand(_, false) | :lift_hand) if @tour is not none => {}
    :order(order) if not @world.allows(order) => {}
    :order(order) => {
      @stop_tour()
      if order is :move_hand(_, true) and not @world.hand.is_pressed { @hear(:press_sensor) }
      @world.obey(order)
    }
  }
}

// The tour leaves the sensor as it is, so that the user can carry on from there.
fn Show.stop_tour(edit self) {
  if @tour.take() is none { return }
  @world.obey(:lift_hand)
  if @chooser == :tour { @let_go() }
}

// ## Who has the chosen pixel

fn Show.hear(edit self, deed: Deed) {
  match (@chooser, deed) {
    // The user's touch outranks any other choice, for as long as it lasts.
    (_, :touch_pixel(pixel)) => {
      @chooser = :touch
      @world.obey(:touch_pixel(pixel))
    }
    (:touch, :leave_picture | :press_words) => @let_go()

    // A finger can't hover, so its pixel stays once it has lifted, until the user turns to
    // something else. It stays even if a mouse or the focus then leaves the picture.
    (:touch, :lift_finger) => @chooser = :lifted_finger
    (:lifted_finger, :use_control | :press_sensor | :press_escape | :press_words) => @let_go()

    // If the tour was pointing, it points again at its next step.
    (:tour, :leave_picture) => @let_go()
    else => {}
  }
}

fn Show.let_go(edit self) {
  @chooser = :tour
  @world.obey(:touch_pixel(none))
}
