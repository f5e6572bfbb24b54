// The rules, told to a new player.
import widgets/dialog
import widgets/shortcuts
import ./commands
import ./garments { Garment, Style }
import ./wardrobe { GarmentIcon }

pub view Help(on.close) {
  <dialog.Dialog class="help" aria-label="How to play" on.close={on.close()}>
    <h2 tabindex="-1" autofocus>"How to play"</h2>
    <p>
      "You have come to a coronation in a nightcap, striped pajamas and slippers. It's too late to change, so "
      <b>"get every guest dressed like you"</b>
      " before the monarch arrives."
    </p>
    <h3>"You make a move"</h3>
    <p>
      "Either " <b>"trade"</b>
      " something in your bag for what a neighbor is wearing, or " <b>"change seat"</b>
      " to any empty chair. Your neighbors are in the six seats around yours. What they take off goes in your bag, and you can trade that too."
    </p>
    <p>
      "Point at a move to see its effect first. On a touch screen it takes " <b>"two taps"</b>
      ": the first previews the move, and a second on the same seat makes it."
    </p>
    <h3>"Then everyone copies at once"</h3>
    <p>
      "Each guest looks along their arrows, and puts on any hat, outfit or shoes that "
      <b>"more than half"</b>
      " of those people are wearing. You count while you're in a chair that they watch. A "
      <b>"dotted arrow"</b>
      " points to an empty chair, which doesn't count until you sit in it."
    </p>
    <div class="examples">
      <Example hats={[:bedtime, :noble, :bedtime]}>"Two of three: copied"</Example>
      <Example hats={[:bedtime, :dandy]}>"One of two: no change"</Example>
    </div>
    <p>
      "Par is the fewest moves that can win a room, and earns three crowns. One move more earns two. Hints cost no moves or crowns, but a win in par with no hints is marked "
      <b>"Unaided"</b>
      " for good. Undoing a move takes no hint back. After a move, Restart begins a game with none."
    </p>
    <h3>"Parties"</h3>
    <p>
      "For more to play, choose " <b>"Parties"</b>
      " in the list of rooms. A Tea Party is small, a Reception is larger, and a Ball is the hardest. Each kind is numbered from 1 to 999999, and a number is the same party for everyone, so "
      <b>"Copy link"</b>
      " lets a friend try yours. There are three for each day. A party keeps its own crowns, which don't count toward the palace's."
    </p>
    <details>
      <summary>"Keys"</summary>
      <p>
        "The number keys pick from your bag. Tab goes from seat to seat, and Enter chooses one."
      </p>
      <shortcuts.Sheet commands={commands.listed}/>
    </details>
    <button class="primary" on.click={on.close()}>"Act natural"</button>
  </dialog.Dialog>
}

view Example(hats: [Style], children: view()) {
  <figure>
    <div class="hats">
      for i, style in hats key i { <GarmentIcon garment={Garment { slot: :hat, style }}/> }
    </div>
    <figcaption>children()</figcaption>
  </figure>
}
