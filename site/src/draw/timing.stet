// How time passes in the pictures. With reduced motion it doesn't, and each is held at one moment.
import ../raids { grazing_at }
import ../rules/gardens { Fish }

// `seconds` is the frame's own time, and `age` is how long the rings or the finale have shown.
pub type Timing = moving(seconds: F64, age: F64) | still

pub fn Timing.of_frame(seconds: F64, began_at: F64 = 0.0) -> Timing {
  if Window.matches_media("(prefers-reduced-motion: reduce)") { return :still }
  :moving(seconds, seconds - began_at)
}

// By this time, the rings and the algae have spread over any reef.
const all_spread = 11.5

pub fn Timing.seconds(self) -> F64 {
  if self is :moving(seconds, _) { seconds } else { all_spread }
}

pub fn Timing.age(self) -> F64 {
  if self is :moving(_, age) { age } else { all_spread }
}

pub fn Timing.seconds_at_sea(self) -> F64 {
  if self is :moving(seconds, _) { seconds } else { 0.0 }
}

// The gardens are raided out of step with each other. But in a still picture, each grazer has just
// arrived, and no owner has left home.
pub fn Timing.seconds_of_raids(self, fish: Fish) -> F64 {
  if self is :moving(_, age) { max(0.0, age - 1.2 - F64(fish) * 1.4) } else { grazing_at }
}
