// What the tests share. There's no rule of the program's here, so the models can use it too.
import random { Rng }
import time

// Tests count their days from Monday, 4 January 2027. So the 6th is `monday + 2`, or `date(2)`.
pub const monday = 20_822

pub fn date(offset: Int) -> time.Date { time.Date.from_day_number(monday + offset) }

pub fn one_of<T: Copy>(edit rng: Rng, choices: [T]) -> T { choices[rng.below(choices.size)] }
