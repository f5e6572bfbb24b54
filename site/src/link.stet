// The page's address, which is a link to the party that you're in.
import router
import widgets/toasts
import ./party { party_coded }
import ./session

task keep_address {
  restart on session.destination, router.url

  code = router.query("party")
  if code is some(asked) and party_coded(asked) is none {
    toasts.show("There is no such party.", kind: :warning, duration: 15s)
  }

  if session.destination is :party(party) {
    router.replace("/?party={party.code()}")
  } else if code is not none {
    router.replace("/")
  }
}
