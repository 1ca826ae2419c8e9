// The night and the sensor that watches it, moving through time.
import ./night/lights { Light }

pub const steps_per_second = 60

pub type World { stars: List<Light>, steps: Int = 0 }

pub fn World.new() -> World { World { stars: lights.catalog() } }

pub fn World.time(self) -> F32 { F32(@steps) / steps_per_second }

pub fn World.lights(self) -> List<Light> { lights.shining(@stars, @time()) }

pub fn World.step(edit self) { @steps += 1 }
