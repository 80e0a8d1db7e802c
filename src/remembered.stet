// Examples that are kept from one log to the next.
import ./units { Watts, day }

pub type Power = Watts where it >= 1

pub type Length = Int where 1 <= it <= day

// The seconds of a run's bursts and of the pauses between them, by turns.
pub type Lengths = List<Length> where it.size % 2 == 1

pub data Remembered { appliance: Text, watts: Power, seconds: Lengths }
