// Decides whether the tour or the user is in charge of the world.
import ./lessons { Lesson }
import ./tour { Tour }
import ./world { Order, World }

pub type Request = order(Order) | start_tour(Lesson) | stop_tour

pub type Show {
  pub readonly world: World,
  pub readonly tour: Tour? = none,
  is_looking: Bool = false,
}

pub fn Show.new() -> Show { Show { world: World() } }

pub fn Show.handle(edit self, request: Request) {
  match request {
    :start_tour(lesson) => {
      (@tour, @is_looking) = (Tour(lesson), false)
      @world.obey(:lift_hand)
      @world.obey(:touch_pixel(none))
    }
    :stop_tour => @stop_tour()
    :order(:touch_pixel(pixel)) => {
      @is_looking = pixel is not none
      @world.obey(:touch_pixel(pixel))
    }

    // Neither a pointer that's only passing over the sensor nor a locked key interrupts the tour.
    :order(:move_hand(_, false) | :lift_hand) if @tour is not none => {}
    :order(order) if not @world.allows(order) => {}
    :order(order) => {
      @stop_tour()
      @world.obey(order)
    }
  }
}

// The tour leaves the sensor as it is, so that the user can carry on from there.
fn Show.stop_tour(edit self) {
  if @tour.take() is none { return }
  @world.obey(:lift_hand)
  if not @is_looking { @world.obey(:touch_pixel(none)) }
}

pub fn Show.step(edit self) {
  if edit @tour is some(tour) { tour.step(edit @world, @is_looking) }
  @world.step()
}
