// The ways into a party: today's, one by its number, a surprise, or one that you were at lately.
import icons { Icon }
import time
import ./party { Kind, Party, last_number, parse_number, parties_on }
import ./saved
import ./score { Score }
import ./travel

pub view Parties(today: time.Date, on.choose) {
  recent = saved.progress.value.recent

  <div class="parties">
    <section class="today">
      <h3>"Today"</h3>
      <PartyList parties={parties_on(today)} on.choose={on.choose()}/>
    </section>
    <section>
      <h3>"By number"</h3>
      <Request on.choose={on.choose()}/>
    </section>
    <section class="recent">
      <h3>"Recent"</h3>
      if recent.is_empty() {
        <p class="muted">"You haven't been to a party yet."</p>
      } else {
        <PartyList parties={recent} on.choose={on.choose()}/>
      }
    </section>
  </div>
}

view PartyList(parties: [Party], on.choose) {
  <div class="party-list">
    for i, party in parties key i {
      <button
        class="plain party"
        aria-current={travel.place == :party(party)}
        on.click={
          travel.go_to(:party(party))
          on.choose()
        }
      >
        <strong>{party.name()}</strong>
        <Score card={party.card()}/>
      </button>
    }
  </div>
}

view Request(on.choose) {
  var kind: Kind = travel.place.as_party()?.kind else :tea
  var typed = ""
  var is_refused = false

  fn ask() {
    number = parse_number(@typed) else {
      @is_refused = true
      return
    }

    travel.go_to(:party(Party { kind: @kind, number }))
    on.choose()
  }

  <form on.submit={ask()}>
    <label>
      "Kind"
      <select value={edit @kind}>
        for choice in Kind.all { <option value={choice.name}>{choice.title}</option> }
      </select>
    </label>
    <label>
      "Number"
      <input
        inputmode="numeric"
        autocomplete="off"
        aria-invalid={@is_refused}
        value={edit @typed}
        on.input={@is_refused = false}
      />
    </label>
    <button class="primary">"Enter"</button>
    <button
      type="button"
      on.click={
        travel.surprise(@kind)
        on.choose()
      }
    >
      <Icon name={icons.dices}/>
      "Surprise me"
    </button>
    <p class="danger" role="alert">
      if @is_refused { "Parties are numbered from 1 to {last_number}." }
    </p>
  </form>
}
