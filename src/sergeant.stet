// What the Sergeant says. Nothing here is given the true journey, or can change the game.
import ./railway { Railway }
import ./railway_text { itinerary }
import ./route
import ./wording

const no_way = "No trains could get there that day."

// Answers the words that follow "route".
pub fn route_reply(railway: Railway, words: [Text]) -> Text uses nothing {
  (origin, destination) = wording.route_ends(railway, words)
    else return "Give a station or a running train, an hour or half hour, and another station, "
      + "as in: route B 12:30 E"

  journey = route.quickest(railway.timetable, origin, destination) else return no_way
  "The quickest way to {railway.name(destination)}:\n{itinerary(railway, journey)}"
}
