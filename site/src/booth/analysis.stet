// What's said about the figures, the neighbors and the feet.
import ../rules/climb { Climb }
import ../rules/climb_log { clock, ticks_per_second }
import ../rules/neighbors { Neighbor, Nest }
import ./captions { Exchange, Line, centimeters, in_turn, sione, win }

// Compares our chick's split with the quickest neighbor's, in the whole seconds that the board
// shows. Sione gives `answer`, if he has one ready.
pub fn split(cm: Int, tick: Int, nests: [Nest], answer: Line? = none) -> Exchange {
  opening = "Through {cm} centimeters in {clock(tick)}"
  earlier = nests
    .filter_map(nest => nest.climb.log.tick_of(:passed(cm)).map(theirs => (theirs, nest.who)))
    .filter(it => it.0 <= tick)
  (best, leader) = earlier.min_by(it => it.0) else return [
    win("{opening}, ahead of every nest on the hill."),
    answer else sione(
      if cm == 50 {
        "It isn’t a race, of course. But well done."
      } else {
        "I’m staying calm. This is me calm."
      }
    ),
  ]

  gap = tick / ticks_per_second - best / ticks_per_second
  standing = if gap == 0 { "level with" } else { "{gap.with_noun("second", "seconds")} behind" }
  [
    win("{opening}. That’s {standing} {leader.title}."),
    answer else sione(
      if cm == 50 {
        "The sky will wait. It’s very good like that."
      } else {
        "Ours has seen more of the scenery."
      }
    ),
  ]
}

pub fn neighbor_out(who: Neighbor, tick: Int) -> Exchange {
  [
    win("News from next door. {who.title} has surfaced, in {clock(tick)}."),
    sione(match who {
      :cinder => "Always in a hurry, that family."
      :tephra => "Little naps, and often. There’s a lesson there."
      :bernard => "Good old Bernard. I never doubted him."
    }),
  ]
}

// Something to fill a quiet spell.
pub fn remark(ours: Climb, nests: [Nest], turn: Int) -> Exchange {
  if turn % 2 == 0 {
    check_on(nests[turn / 2 % nests.size])
  } else {
    in_turn(turn / 2, figures(ours))
  }
}

pub fn on_the_feet(turn: Int) -> Exchange { in_turn(turn, feet) }

fn check_on(nest: Nest) -> Exchange {
  (name, height) = (nest.who.title, centimeters(nest.climb.risen_cm()))
  if nest.climb.is_out() {
    [
      sione("{name}’s nest looks very empty now."),
      win("That is what it’s for, Sione. Use my hankie."),
    ]
  } else if nest.climb.activity == :dozing {
    [
      win("Next door, {name} is asleep at {height}."),
      sione("The strength in depth this year is remarkable."),
    ]
  } else {
    [
      win("Around the grounds, {name} has reached {height}."),
      sione("I want them all to win. Is that allowed?"),
    ]
  }
}

fn figures(ours: Climb) -> List<Exchange> {
  (left, right) = (ours.log.grains_by(:left), ours.log.grains_by(:right))
  [
    [
      win("Grains so far: left foot {left.with_commas()}, right foot {right.with_commas()}."),
      sione("I do hope it doesn’t come between them."),
    ],
    [
      win(
        "There are {ours.burrow.ground.amount_of(:ash).with_commas()} grains of ash here, just as there were at the egg."
      ),
      sione("She counts them, viewers. I’ve seen her lips move."),
    ],
    [
      win(
        "That’s {ours.log.kicks().size.with_noun("kick", "kicks")} and {ours.log.yawns().size.with_noun("yawn", "yawns")}."
      ),
      sione("You can’t argue with a ratio like that."),
    ],
  ]
}

const feet: List<Exchange> = [
  [win("“Megapode” just means “big foot.”"), sione("Somebody took one look and went home early.")],
  [
    sione("Talk us through the toes, Win."),
    win("Three in front to rake, one behind to tread. No passengers."),
  ],
  [
    win("Notice the scales, lapped like roof tiles."),
    sione("And a little cushion under every knuckle. Such thoughtful feet."),
  ],
  [sione("Will it grow into them, do you think?"), win("No. They keep ahead of it all its life.")],
  [
    win("Off the ceiling, onto the floor. The air simply comes along."),
    sione("Imagine taking your own room upstairs with you."),
  ],
  [sione("Those claws were folded up in an egg this morning."), win("And not a crease in them.")],
]
