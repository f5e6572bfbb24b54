// The page's address, which is a link to the party that you're in.
import browser
import icons { Icon }
import router
import widgets/toasts
import ./party { party_coded }
import ./session

task keep_address {
  restart on session.destination, router.url

  code = router.query("party")
  if code is some(asked) and party_coded(asked) is none {
    toasts.show("There is no such party.", kind: :warning, duration: 10s)
  }

  if session.destination is :party(party) {
    router.replace("/?party={party.code()}")
  } else if code is not none {
    router.replace("/")
  }
}

type Copying = untried | copied | refused(address: Text)

// This takes the place of a room's tip.
pub view BestAndLink() {
  var copying = Copying.untried

  action copy_link() {
    restart if running

    address = "{window.origin}{router.url}"
    @copying = if await Clipboard.write(address) { :copied } else { :refused(address) }
  }

  <div class="best-and-link">
    <button class="small" on.click={copy_link()}><Icon name={icons.link}/>"Copy link"</button>
    <span class="answer" class.refused={@copying is :refused(_)} role="status">
      match @copying {
        :untried => ""
        :copied => "Link copied."
        :refused(address) => {
          "Copy this by hand: "
          <span class="address">{address}</span>
        }
      }
    </span>
    if session.saved.value.best(session.room.card()) is some(best) {
      <span class="best">"Your best: {best}"</span>
    }
  </div>
}
