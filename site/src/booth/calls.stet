// What's said about things as they happen. Every figure in here is read from a climb's log.
import ../notebook/page { Page }
import ../rules/climb { Climb, course_cm }
import ../rules/climb_log { Happening, clock, ticks_per_second }
import ../rules/venue { Venue }
import ./captions { Exchange, centimeters, in_turn, sione, win }
import ./memories

// The hatch may cut this short, so an earlier chick is recalled in the very first line.
pub fn welcome(venue: Venue, pages_left: [Page], turn: Int) -> Exchange {
  greeting = "Good morning, very quietly, from {venue.title}"
  opening: Exchange = if pages_left.last() is some(latest) {
    memories.recall(greeting, latest, turn) + [win("Quite. I’m Winifred Aldous.")]
  } else {
    [win("{greeting}. I’m Winifred Aldous.")]
  }

  opening + [
    sione("And I’m Sione Taufa. You join us at the egg, where the feet are already out."),
    win(match venue {
      :warm_slope => "The going is soft to warm. The rest of the bird is expected shortly."
      :black_beach => "Fine sand today. Quick underfoot, and already in the sandwiches."
      :fern_gully => "Heavy going, and rain on the way. Sione’s knee has confirmed it."
    }),
    sione("Whenever you’re ready. We’ve brought a flask."),
  ]
}

// `turn` counts the times that this kind of thing has been called.
pub fn call(what: Happening, ours: Climb, turn: Int) -> Exchange? {
  in_turn(turn, match what {
    :dozed_off if ours.activity == :dozing => naps(ours)
    :woke(slept) if ours.activity != :dozing and slept >= ticks_per_second => wakings(slept)
    :got_stuck if ours.is_stuck => dead_ends
    :tired if ours.is_tired() and ours.activity != :dozing => tired_legs
    :bumped(:root) => roots
    :bumped(:pumice) => pumice
    :opened_seam => seams
    :met_damp => damp_layers
    :rain_began => showers
    :rain_ended => clearings
    else => return none
  })
}

pub fn start(ours: Climb) -> Exchange { in_turn(ours.seed, hatchings()) }

fn hatchings() -> List<Exchange> {
  [
    [
      win("And we have a chick. {course_cm} centimeters of ash to go."),
      sione("Oh, look at those feet, Win. Every year I forget."),
    ],
    [
      sione("It’s out of the shell! Hello, little one."),
      win("Voice down, Sione. The clock is running."),
    ],
    [
      win("A clean hatch. Onto its back, feet to the ceiling."),
      sione("You can’t teach that. Nobody has."),
    ],
  ]
}

fn naps(ours: Climb) -> List<Exchange> {
  [
    [
      win("Nap number {ours.log.count(:dozed_off)} is under way."),
      sione("Superb. Total commitment."),
    ],
    [
      sione("It’s gone for the nap, Win. At {centimeters(ours.risen_cm())}."),
      win("Bold. I’d have done the same."),
    ],
    [win("Eyes shut, toes curled. That’s textbook."), sione("Nobody move. Not even at home.")],
    [
      sione("Asleep. And one foot is still digging a little."),
      win("The great ones never really switch off."),
    ],
  ]
}

fn wakings(slept: Int) -> List<Exchange> {
  length = (slept / ticks_per_second).with_noun("second", "seconds")
  [
    [
      win("Awake, after {length}."),
      sione("And straight back to work. I need an hour and some toast."),
    ],
    [
      sione("It stirs! What did you make that one?"),
      win("{length}, and not a moment of it wasted."),
    ],
    [
      win("That nap goes in the book at {length}."),
      sione("I may have joined it for some of that."),
    ],
  ]
}

const dead_ends: List<Exchange> = [
  [
    sione("No way through there, I’m afraid."),
    win("There’s always a way. I’ve chalked it on the screen."),
  ],
  [
    win("It’ll have to go around. Follow the chalk."),
    sione("Some of my best years were a detour."),
  ],
  [
    sione("It’s having a think."),
    win("Sideways is a perfectly respectable direction. See my chalk."),
  ],
]

const tired_legs: List<Exchange> = [
  [
    win("The legs are getting heavy. Hold still, and it will nap."),
    sione("It’s always worked for me."),
  ],
  [
    sione("Somebody’s sleepy."),
    win("It can go on like this, but a doze would put the spring back."),
  ],
]

const roots: List<Exchange> = [
  [
    sione("Contact with a root."),
    win("The root was there first, and I think the officials will agree."),
  ],
  [
    win("That’s a root. It has never been known to give way."),
    sione("I work with someone like that."),
  ],
  [
    sione("Feeling its way along the root, there."),
    win("Toe by toe. That’s how I find the light switch."),
  ],
]

const pumice: List<Exchange> = [
  [win("Pumice. No harm done."), sione("People pay good money to have that done to their heels.")],
  [
    sione("Ooh. A little tap on the pumice."),
    win("The only stone that floats, and it won’t move an inch."),
  ],
  [win("It has met some pumice."), sione("And been very gracious about it, I thought.")],
]

// A root or a stone may dam a seam, so these have to be true however little of it has run.
const seams: List<Exchange> = [
  [
    sione("It’s opened a seam! Oh, I do love a trickle."),
    win("Grain by grain, and no pushing. I find that restful."),
  ],
  [
    win("Fine sand, and it has sprung a leak."),
    sione("Like an egg timer. Sorry. Poor choice of words."),
  ],
  [
    sione("There goes some sand. What does it sound like, Win?"),
    win("Like someone saying “shh,” very kindly."),
  ],
  [win("A seam, and a beauty."), sione("I could watch that all day. Well, I do.")],
]

const damp_layers: List<Exchange> = [
  [
    win("Into the damp. It clings, so this will be slow."),
    sione("Like digging up through your fruitcake. Which I love."),
  ],
  [sione("Heavy ground here."), win("Damp ash. This is where the outer toe earns its keep.")],
  [
    win("A wet layer. Short strokes, and patience."),
    sione("That’s some old rain, that is. We probably sat in it."),
  ],
]

const showers: List<Exchange> = [
  [
    sione("Rain on the roof. It’ll be seeping down soon."),
    win("Move your chair in. No, further. You’re under the drip."),
  ],
  [
    win("A shower up here. Play continues underground."),
    sione("It’s the great advantage of the sport."),
  ],
  [
    sione("Here’s the rain. Have my half of the blanket."),
    win("I’ve had your half since six o’clock."),
  ],
]

const clearings: List<Exchange> = [
  [win("The rain has passed."), sione("And the whole hill smells like warm bread.")],
  [
    sione("Sun’s out. The ground is steaming."),
    win("So are my glasses. You’ll have to take this bit."),
  ],
]

pub const breakthrough: Exchange = [win("Sione. Put down the tea. There’s a toe above ground.")]

pub fn finish(ours: Climb) -> Exchange {
  [
    sione("Daylight! Win, it’s out!"),
    win("In {clock(ours.time())}. A good shake, and…"),
    sione("It flies. On its very first morning."),
    win("Go on, then. Go well."),
  ]
}
