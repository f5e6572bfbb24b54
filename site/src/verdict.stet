// What the monarch makes of you.
import ./monarch { Crowns, Monarch }
import ./session
import ./travel

pub view Verdict(children: view()) {
  has_won = session.game.outcome() == :won
  (moves, hints) = (session.game.moves.size, session.hint_count)
  card = session.room.card()
  crowns = card.crowns_for(moves)
  help = if hints == 0 { "no hints" } else { hints.with_noun("hint", "hints") }

  <div class="verdict" class.won={has_won}>
    <div class="portrait">
      <Monarch is_converted={has_won} mood={if has_won { :content } else { :mortified }}/>
    </div>
    <div class="words" role="alert">
      if has_won {
        <h3>
          "Perfectly ordinary "
          <span class="reward">
            <Crowns count={crowns} is_unaided={card.is_unaided_win(moves, hints)}/>
          </span>
        </h3>
        <p class="quote">{praise(crowns, travel.place.is_throne_room())}</p>
        <p class="result">"You took {moves} moves and {help}, and par is {session.room.par}."</p>
      } else {
        <h3>"You have been noticed"</h3>
        <p class="quote">"“Is that person in their night things? At our coronation?”"</p>
        <p class="result">
          "{session.game.hall.holdouts().with_noun("guest is", "guests are")} still not dressed like you."
        </p>
      }
    </div>
    <div class="choices">children()</div>
  </div>
}

table praise(crowns: Int, is_throne_room: Bool) -> Str {
  _ | true  => "“We shall be crowned exactly as we are. Long may we snooze.”"
  3 | false => "“Good heavens, we are overdressed. Fetch our slippers.”"
  2 | false => "“Nobody told us it was to be pajamas. One moment.”"
  _ | false => "“We could have sworn we saw a tailcoat. No matter.”"
}
