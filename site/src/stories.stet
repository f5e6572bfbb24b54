// A line of story for each party.
import ./party { Party }

const tea_stories = [
  "The invitation said “come as you are”. Nobody else took it literally.",
  "There are cucumber sandwiches, and a silence that began when you walked in.",
  "You only came down for a glass of milk, and now someone is pouring you tea.",
  "Every little finger in the room is raised, and most are pointing at you.",
  "Your nightcap has twice been mistaken for the tea cozy.",
  "They have finished with the weather, and you are the only topic left.",
  "It's four in the afternoon, which is either very late or very early for pajamas.",
]

const reception_stories = [
  "The footman announces your name, and then, after some thought, your slippers.",
  "The ambassador assumes that this is your national dress. Don't let on.",
  "You joined what you took to be the line for the bathroom.",
  "Everyone is shaking hands, and trying very hard not to look down.",
  "Someone has asked for the name of your tailor, and it wasn't kindly meant.",
  "The speeches are into their third hour. You alone came dressed for them.",
  "The card said that decorations would be worn. You have a pompom.",
]

const ball_stories = [
  "It isn't a costume ball. You have asked twice.",
  "The floor has been waxed for a week, and your slippers know it.",
  "The clock is about to strike twelve, and you are the only one ready for it.",
  "A thousand candles are burning, and each of them shows off your stripes.",
  "Your dance card is empty, but for a note from the management.",
  "The orchestra has stopped in the middle of a waltz to get a better look.",
  "Someone has lost a slipper on the stairs, and all eyes turn to you.",
]

pub fn story_of(party: Party) -> Text {
  stories = match party.kind {
    :tea => tea_stories
    :reception => reception_stories
    :ball => ball_stories
  }

  stories[party.number % stories.size]
}
