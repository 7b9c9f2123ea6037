// What people have lost in the river. Each has an outline and some details, as SVG paths that reach
// no more than 15 each way from the origin.

pub table Thing | label: Str        | color: Literal {
  boot          | "the boot"        | "#e2452f"
  duck          | "a rubber duck"   | "#fbd23e"
  hat           | "a straw hat"     | "#e9c98a"
  bottle        | "a corked bottle" | "#86cf9c"
  ball          | "a tennis ball"   | "#d6e860"
  mitten        | "a mitten"        | "#f08fb0"
  boat          | "a paper boat"    | "#fdfaf0"
  umbrella      | "an umbrella"     | "#b79be8"
  teacup        | "a teacup"        | "#bfe0f7"
  apple         | "an apple"        | "#a5d655"
  kite          | "a kite"          | "#f9a24a"
  letter        | "a love letter"   | "#fbe3dc"
}

// What's said of a thing that has no clue to give.
pub table excuse(thing: Thing) -> Str {
  :boot     => "It has nothing to add."
  :duck     => "It only squeaks."
  :hat      => "It was looking the other way."
  :bottle   => "The ink of its message has run."
  :ball     => "It’s still waiting for the dog."
  :mitten   => "It asks if you’ve seen the other one."
  :boat     => "Its crew is too dizzy to speak."
  :umbrella => "It won’t open up."
  :teacup   => "Its leaves are hard to read."
  :apple    => "It just bobs."
  :kite     => "It had a better view once."
  :letter   => "It can think of only one thing."
}

pub table outline(thing: Thing) -> Str {
  :boot     => "M-10-15H3V1Q4 4 10 5Q15 6 15 11V14H0L-3 12V14H-11V6Q-9 0-10-15Z"
  :duck     => "M-14-1Q-8 3-1 0A7 7 0 1 1 10-8L15-6L10-3Q8-1 9 1Q14 12 0 12Q-13 12-14-1Z"
  :hat      => "M-15 6Q-15 2-8 1Q-9-10 0-10Q9-10 8 1Q15 2 15 6Q0 14-15 6Z"
  :bottle   => "M-2.5-15H2.5V-7Q7-5 7-1V13Q7 15 5 15H-5Q-7 15-7 13V-1Q-7-5-2.5-7Z"
  :ball     => "M-11 0A11 11 0 0 1 11 0A11 11 0 0 1-11 0Z"
  :mitten   => "M-7 14V7Q-12-2-9-9Q-6-15 0-14Q6-12 5-3Q11-9 13-4Q13 0 6 7V14Z"
  :boat     => "M-15 1H-8L0-13L8 1H15L8 11H-8Z"
  :umbrella => "M-14 0A14 13 0 0 1 14 0Q10-3 5 0Q0-3-5 0Q-10-3-14 0Z"
  :teacup   => "M-13-7H8V-5Q16-6 14 1Q12 5 6 4Q4 9 1 9V11H-6V9Q-13 7-13-7Z"
  :apple    => "M0-7Q12-12 12 1Q10 15 0 12Q-10 15-12 1Q-12-12 0-7Z"
  :kite     => "M3-15L13-7L0 9L-8-9Z"
  :letter   => "M-13-9H13V9H-13Z"
}

pub table details(thing: Thing) -> Str {
  :boot     => "M-10-11H3M-11 10H15"
  :duck     => "M5-8v.8M-6 4Q-2 9 4 5M10-8V-3"
  :hat      => "M-8 1Q0 5 8 1M-8-3Q0 1 8-3"
  :bottle   => "M-2.5-11H2.5M-3 1H3V11H-3Z"
  :ball     => "M-8-7.5Q-1 0-8 7.5M8-7.5Q1 0 8 7.5"
  :mitten   => "M-7 8H6M-3 8V14M2 8V14"
  :boat     => "M-15 1L0 5L15 1M0-13V5"
  :umbrella => "M0-1V11a3 3 0 0 1-6 0M-5 0Q-5-9 0-13Q5-9 5 0"
  :teacup   => "M8-2Q12-2 11 0Q10 2 7.5 1.5M-12-3H4"
  :apple    => "M0-5Q0-11 4-14M-8 0Q-8-4-5-4"
  :kite     => "M3-15L0 9M-8-9L13-7M0 9Q-2 15-6 12T-13 13"
  :letter   => "M-13-9L0 3L13-9M-13 9L-4-1M13 9L4-1"
}
