// What Win and Sione talk about when the chick gives them a moment. She keeps the notebook and the
// chalk, and he brings the flask. The chapters come in order, and carry on from one climb to the
// next.
import ./captions { Exchange, sione, win }

pub fn chapter(number: Int) -> Exchange { chapters[number.floor_mod(chapters.size)] }

const chapters: List<Exchange> = [
  [
    sione("Forty-one seasons we’ve shared this hide, Win."),
    win("Forty. You missed one for your hip."),
    sione("You rang the ward and described the whole climb. Nine hours."),
    win("I happened to be near a telephone."),
    sione("I’m counting it."),
    win("Forty-one, then."),
  ],
  [
    sione("Tea? It’s the ginger one."),
    win("I said I liked that once, in 1989, to be polite."),
    sione("I know. I could tell."),
    win("And now I can’t drink any other kind. Go on, then."),
  ],
  [
    win("Viewers have written in about Sione’s scarf."),
    sione("Win knitted it. She does a row for every nap."),
    win("We are sitting on a volcano. You’re allowed to take it off."),
    sione("I’ve never once felt too warm."),
  ],
  [
    sione("I only came up here to deliver a parcel, you know. I was the postman."),
    win("You asked what I was looking at, and I said, “Shh.”"),
    sione("So I sat down."),
    win("Did I ever sign for that parcel?"),
    sione("No. Strictly speaking, I’m still waiting."),
  ],
  [
    win("That’s my pencil behind your ear."),
    sione("You lent it to me in 1994."),
    win("It was a good deal longer then."),
    sione("I’ve stopped sharpening it. I’d like there to be some left to give back."),
  ],
  [
    sione("They never meet their parents, these birds. Nobody shows them the way."),
    win("They don’t need anybody. It’s one of the things I admire."),
    sione("You used to say that about yourself."),
    win("Yes, well. New data came in."),
  ],
  [
    win("Do you remember the year that we covered the wrong patch of ground?"),
    sione("Two days of live commentary on a yam."),
    win("You said that it was biding its time."),
    sione("Some of our best work, I’ve always thought."),
  ],
  [
    sione("Mele always packed two sandwiches. “One for you, and one for poor Win.”"),
    win("She was the only person who could call me that."),
    sione("The season after she died, I opened my bag and there were still two."),
    win("I’m afraid I never got the pickle right."),
    sione("No. Don’t ever change it."),
  ],
  [
    win("You still owe me two dollars, from the great left-foot, right-foot wager."),
    sione("I’ve tried to pay it eleven times."),
    win("I never have change."),
    sione("It’s the exact amount, Win."),
    win("Try me again next season."),
  ],
  [
    sione("The year of the cyclone, the roof came clean off this hide."),
    win("And you held an umbrella over the notebook for five hours."),
    sione("You were holding the notebook."),
    win("I was."),
    win("Oh."),
  ],
  [
    win("I should tell viewers that my eyes aren’t what they were."),
    sione("And my ears are going."),
    win("So he tells me what it’s doing, and I tell him what it sounds like."),
    sione("Between us, we make one very fine commentator."),
  ],
  [
    sione("My granddaughter had to draw her family for school. You’re in it."),
    win("I hope you corrected her."),
    sione("I did. She’d left off your glasses."),
    win("There’s some ash in my eye. Talk about the feet for a bit."),
  ],
  [
    win("They offered me the snooker once. Indoors, with a proper chair."),
    sione("You never told me that. Why didn’t you go?"),
    win("It was only the one chair."),
    sione("Have the last biscuit, Win."),
  ],
  [
    sione("Is that your letter of resignation, under the table leg?"),
    win("I write one every year. Then an egg moves."),
    sione("It does keep the table steady."),
    win("It’s the only reason I write them."),
  ],
  [
    sione("Do you ever worry that we’ll run out of things to say?"),
    win("We ran out in 2003."),
    sione("So we did. It’s been nice, hasn’t it?"),
    win("It has. Tell me the one about your hip again."),
  ],
]
