// Where you are: how the page opens, how you get to another room or party, and what the address
// and the tab keep of that for a link, a reload or Back.
import browser
import router
import storage
import widgets/toasts
import ./background
import ./host { host }
import ./palace { rooms }
import ./party { Kind, Party, last_number, party_coded }
import ./saved
import ./session
import ./venue { Venue, venue_named }

// Entering a place makes it where a new tab opens, and puts a party first in "Recent". Resuming one
// does neither.
type Visit = entered | resumed

// What the address says of a party.
type Link = absent | broken | to(Party)

live link: Link = if router.query("party") is some(code) {
  party_coded(code).map(party => Link.to(party)) else :broken
} else {
  :absent
}

// Progress is shared by every tab, so each also keeps the name of its own place.
live tab_place = storage.slot("room", "", area: :session, shows_notice: false)

// The room or party that the page shows, even if its guests are still arriving.
pub var place = Venue.room(0)

// Where the session's game is. While guests arrive, that's still the one from before, out of sight.
live in_hand: Venue? = venue_named(session.room.name)
pub live awaited: Party? = if @in_hand == some(@place) { none } else { @place.as_party() }

// Unless guests are on their way, the room in hand is the one that the page takes you to be in.
tested claim reach.running == (@in_hand != some(@place))

// A link, a reload, a new tab, and a Back that loads the page afresh all begin here. It runs before
// anything is drawn, and before the tasks below have saved a place.
task open_page {
  shown_last = venue_named(@tab_place.value)
  if @link is :to(party) {
    // A reload finds the tab's own party in the address, and that isn't following a link.
    is_reload = shown_last == some(:party(party))
    reach(:party(party), if is_reload { :resumed } else { :entered })
  } else {
    entered_last = venue_named(saved.progress.value.last_entered)
    reach(shown_last else entered_last else :room(0), :resumed)
  }
}

pub fn go_to(chosen: Venue) {
  if chosen == @place { return }
  session.look_away()
  reach(chosen, :entered)
}

pub fn surprise(kind: Kind) {
  start = 1 + Random.below(last_number)
  if saved.progress.value.unwon_party(kind, start) is some(party) { go_to(:party(party)) }
}

// A later choice wins over guests who are still arriving, and turning back keeps the game in hand.
action reach(venue: Venue, visit: Visit) {
  restart if running

  @place = venue
  if @in_hand != some(venue) {
    match venue {
      :room(index) => session.begin(rooms[index])
      :party(party) => session.begin(await background.compute(() => host(party)))
    }
  }

  if visit == :entered { saved.progress.change(it => it.enter(venue)) }
}

task keep_tab_place {
  restart on @place

  name = @place.name()
  @tab_place.set(name)

  // Back or Forward may show this page again, after another in the same tab has saved its own.
  window.on_pageshow(_ => @tab_place.set(name))
  await sleep(forever)
}

// The address is a link to the party that you're in. Replacing it adds no step to Back.
task keep_address {
  restart on @place, router.url

  if @link == :broken {
    toasts.show("There is no such party.", kind: :warning, duration: 10s)
  }

  if @place is :party(party) {
    router.replace("/?party={party.code()}")
  } else if @link != :absent {
    router.replace("/")
  }
}
