// What's said over a replay, and at the end of the broadcast.
import ../rules/climb { Climb }
import ../rules/climb_log { Kick, clock }
import ../rules/reel { Highlight }
import ./captions { Exchange, in_turn, sione, win }

const underlining = "I’ve underlined it."

// Win's chalk has to bear out what she says.
pub fn calls_for_underline(words: Exchange) -> Bool {
  words.any(line => line.text.ends_with(underlining))
}

pub fn review(highlight: Highlight, turn: Int) -> Exchange {
  (measure, time) = (highlight.feat.measure() else "", clock(highlight.tick))
  in_turn(turn, match highlight.feat {
    :kick(kick) => kicks(kick, measure)
    :yawn(_) => yawns(measure)
    :hatch => [
      [win("To the highlights. This is where it all began."), sione("Look how young it was.")],
      [sione("Let’s look back, starting with the egg."), win("I’ve labeled the main parts.")],
    ]
    :nap(_) => [
      [
        win("The longest nap, at {measure}. Here it is in slow motion."),
        sione("You see so much more."),
      ],
      [
        sione("For me, this nap was the turning point."),
        win("{measure}, and it never lost its shape."),
      ],
    ]
    :seam => [
      [
        win("At {time}, one claw struck a seam of sand."),
        sione("I gasped. I’d like to apologize for the noise."),
      ],
      [
        sione("The seam, at {time}. Just a touch, and out comes a trickle."),
        win("And not a grain lost. I checked."),
      ],
    ]
    :shake => [
      [
        sione("And the shake. You’ve given it a ten, Win."),
        win("I give them all a ten. They all deserve it."),
      ],
      [win("Finally, the shake. Beak to tail, nothing left out."), sione("It gets me every time.")],
    ]
  })
}

fn kicks(kick: Kick, measure: Str) -> List<Exchange> {
  foot = kick.foot.name
  [
    [
      sione("Oh, we have to see that kick again."),
      win("The {foot} foot. Watch the toes spread: one, two, three. {measure}."),
      sione("I’d hang that on my wall."),
    ],
    [
      win("Here’s the pick of the kicks. {measure}, off the {foot} foot."),
      sione("It all comes from the hip. I remember hips."),
    ],
    [
      sione("Slow it right down. Look at the reach on that {foot} foot."),
      win("{measure}. {underlining}"),
      sione("She doesn’t underline lightly."),
    ],
  ]
}

fn yawns(measure: Str) -> List<Exchange> {
  [
    [
      sione("Win has the chalk out for that yawn."),
      win("Upper beak here, lower beak here. {measure}. And note the toes."),
      sione("Marvel… excuse me… marvelous."),
    ],
    [
      win("If we stop the yawn just there, it’s a full {measure}."),
      sione("And no coaching. That’s raw talent."),
    ],
    [
      win("I want to go back to that yawn. I make it {measure}."),
      sione("You did one like it at my birthday speech."),
      win("It was a yawn of affection."),
    ],
  ]
}

pub fn sign_off(ours: Climb) -> Exchange {
  kick_count = ours.log.kicks().size.with_noun("kick", "kicks")
  nap_count = ours.log.count(:dozed_off).with_noun("nap", "naps")
  [win("{kick_count}, {nap_count}, one bird. That’s all from {ours.venue.title}.")]
    + in_turn(ours.seed, [
      [
        sione("Same time tomorrow, Win?"),
        win("You’ve asked me that every day for forty-one years."),
        sione("I like hearing the answer."),
        win("Same time tomorrow, Sione."),
      ],
      [
        sione("Take my arm. The path’s slippery."),
        win("It’s perfectly safe."),
        sione("I know."),
        win("Well. Just as far as the gate."),
      ],
      [
        sione("We can stop whispering now."),
        win("I’m not sure I remember how."),
        sione("No. Leave it. It suits us."),
      ],
    ])
}
