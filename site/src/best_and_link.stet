// What a party shows where a room has its tip: a button to copy its link, and your best there.
import browser
import icons { Icon }
import router
import ./saved
import ./session

type Copying = untried | copied | refused(address: Text)

pub view BestAndLink() {
  var copying = Copying.untried

  action copy_link() {
    restart if running

    address = "{window.origin}{router.url}"
    @copying = if await Clipboard.write(address) { :copied } else { :refused(address) }
  }

  <div class="best-and-link">
    <button class="small" on.click={copy_link()}><Icon name={icons.link}/>"Copy link"</button>
    <span class="answer" class.refused={@copying is :refused(_)} role="status">
      match @copying {
        :untried => ""
        :copied => "Link copied."
        :refused(address) => {
          "Copy this by hand: "
          <span class="address">{address}</span>
        }
      }
    </span>
    if saved.progress.value.best(session.room.card()) is some(best) {
      <span class="best">"Your best: {best}"</span>
    }
  </div>
}
