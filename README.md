# Pajamas at the Coronation

A puzzle about imitation, in twelve rooms and nearly three million numbered parties. You have come to a coronation in a nightcap, striped pajamas and slippers. It's too late to change, so get every guest dressed like you before the monarch arrives.

Pick a garment from your bag and then a neighbor to trade with, or choose an empty chair to move to. Arrows show whom each guest watches, and are dotted if that's an empty chair. Bubbles show what they're about to copy. Point at a move, or tap it once, to see its effect before you make it. Undo and hints are free, and a win in par with no hints is marked "Unaided". Your best score in each room and party is kept in the browser, with its mark.

It's a page of HTML and SVG, written in Stet. Stet's pages are experimental, and this one has been tried only in Chromium. It needs Node 22.15 or later to run.

    stet run --watch    # serves it at http://127.0.0.1:8080
    stet test           # runs the tests, a few of them in Chromium
    stet test --scripts # also plays the built site in Chromium, by the scripts in site/test
    stet prove          # proves the claims
    stet release        # writes the site to site/dist

## The rules

From SPEC.md:

- A move is one trade with a neighbor or one change of seat, and a round of imitation follows it.
- A guest copies a garment only when a strict majority of those they watch are wearing it.
- Everyone decides at once, from the same view of the hall.
- Each person always wears exactly one hat, one outfit and one pair of shoes.

From the owner, and these must always hold:

- A finger never makes a move that it hasn't first chosen by a tap on the same seat, and the move made is the one that was previewed.
- Restart and then Undo leaves the game and every score exactly as they were.
- Every kind and number gives a party that can be won in its par, and no faster. It's enough that "no faster" is tested.
- A kind and number always give the same hall, bag and par, for every player, on any day, whatever was played before.
- Playing a party never changes the score of another party or of any room.
- A room or party is marked "Unaided" only by a win there, in par, in a game that had no hints.
- Asking for a hint never changes the hall, the moves left, a best or any crowns.
- Every enabled control answers a click or a tap anywhere on its face.
- Once the page has loaded, hints and parties come whatever the connection does.
- A reload keeps the room or party that's showing, however you came to it, and never reorders "Recent".

Also from the owner:

- A first tap on a seat that offers a move shows all that pointing with a mouse does, and marks the seat "Tap again". A second tap there makes the move, however quick it is, and doesn't zoom the page. A tap on another seat is a first tap there.
- Picking or putting back a garment, Undo, Restart, Hint, a move and a change of room each end a finger's preview. Scrolling doesn't. Looking at a guest isn't a first tap for a garment that's picked afterward.
- A mouse or the keyboard makes a move at once, even on a device with a touch screen.
- Restart is one step that Undo takes back, even to a won or lost game. Moves made since are undone first, and that game's moves afterward. With no move made, Restart does nothing.
- The count of moves, the deadline, the score and a hint count only the game in play. A change of room or a reload starts afresh, with nothing to undo.
- Hints are free, and a win that's undone keeps its score.
- If saved progress is damaged, say by a score of 4.5, every room starts with no score and nothing is said. The old text is kept under "progress.unread".
- In a high-contrast theme (forced colors), dark or light, names are as readable as the page's other text, and both the hinted garment and the picked one stand out.
- Where a tip names steps, they're in an order that can win in par.
- On a stalled connection, a hint or a party comes at most two seconds later than it would offline, and the page may pause. If the server answers afterward, that changes nothing.
- It's enough that a hint's "shortest" and "too late" are tested, and not proved.
- In a window of 1280 by 600 or more, a seat's explanation is wholly in view while you point at it. Once the monarch has arrived, it says what a guest "would have copied".
- On a phone on its side, the whole hall, the bag and the controls are in view together. The story and the tip may need scrolling.
- At 390 by 800, Undo, Restart and Hint are wholly in view in every room and party, and the page's title takes two lines at most.

Where both are silent, this page decides:

- You look perfectly ordinary when every guest wears all three of your garments. You never take yours off, and you copy nobody.
- Guests watch seats. You count while you're in a watched chair, and an empty chair doesn't count at all.
- Your neighbors are in the six seats around yours. You can move to any empty chair.
- A trade is a hat for a hat, and so on. What you get goes in your bag, and can be traded again.
- You can't pass, so you can't trade a garment for its twin either.
- Par is the fewest moves that can win a room. The monarch arrives three moves after that, and the last move can still win. Par earns three crowns, one move more earns two, and any other win earns one.
- Every room is open from the start. A reload keeps your scores and your room, and starts that room again. Tabs share their scores, and a new one opens in the room that was entered last.
- A saved best that no game could give, because it's below par or past the deadline, counts as no score. The other rooms keep theirs.
- A move counts as soon as it's made, even if you act again while its garments are flying. A win is recorded then too. The last round does happen, so "would have copied" waits until it has landed.
- A tap away from the seats also ends a finger's preview, and so does pointing at a seat with the mouse or tabbing to another. A pen acts as a mouse does.
- While garments are flying, a first tap marks its seat at once. The preview follows when they land, as a mouse's does.
- Undoing a restart brings back the game, but not the footman's last words or a garment that you'd picked.
- If the column beside the hall can't hold everything, the story and the tip give way while you point at a seat.
- A toast may hide part of a control, until it's dismissed or ten seconds have passed.
- A move's tune stops when you mute it, undo, restart, change room or move again.
- Once the page has loaded, it needs no connection. If it can't start a worker within a second, it works out a hint or a party by itself, and pauses meanwhile.

### Hints, and winning unaided

From the owner, for rooms and parties alike:

- A game's hints are counted beside its moves, as in "2 made, par 4, 1 hint". With none, that line doesn't mention them. They cost no moves and no crowns.
- A hint counts when the footman answers, even if he only says to undo. Asking again with no move, Undo or Restart in between adds nothing, and nor does a hint that's cut short before he answers.
- Undoing a move doesn't take a hint back. Restart begins a game with no hints, as a reload or a change of room does.
- With no move made, Restart still does nothing, even after a hint. To be rid of that count, make a move and restart, or reload.
- Undoing a restart brings back the earlier game with its own count. Hints heard since the restart belong to the game that's dropped.
- A win says "You took 4 moves and 1 hint, and par is 4.", or "2 hints", or "no hints". A loss doesn't mention them.
- A win in par with no hints marks that room or party "Unaided". The word is in that win's verdict, and with its crowns in the list of rooms, "Today" and "Recent".
- The mark is saved and shared between tabs as a best is, and nothing played later takes it away. Scores that were saved before there were marks are kept, without one.

Where the owner is silent, this page decides:

- A saved mark is believed only beside a saved best of par, since no game could give it otherwise.

### Parties

A party is a room that the page makes up from a kind and a number from 1 to 999999, such as Reception 17. From the owner:

| Kind | Guests | Par | Your garments that no guest starts in |
|-|-|-|-|
| Tea Party | 5 or 6 | 3 or 4 | At least one |
| Reception | 7 or 8 | 5 or 6 | At least two |
| Ball | 8 to 10 | 7 or 8 | All three |

- Nobody would change clothes until you interfere. Each guest watches two to four neighboring seats, at least two of them guests'. There's a chair to move to, and the bag has at most five garments. Parties differ in seating and in who watches whom.
- All the rules above apply. A party has a line of story, and in place of a tip it shows your best there, if any, and "Copy link".
- The list of rooms has "Parties", in reach without scrolling, and never scrolls sideways. There, "Today" has one of each kind, numbered by your local date as YYMMDD as of opening the list. "Recent" has the last five different parties entered, newest first. Both show the crowns earned.
- You can choose a kind and type a number, whose surrounding spaces and leading zeros are ignored. Anything else gets "Parties are numbered from 1 to 999999." That moves no button. Neither it, nor midnight, nor choosing the party that you're in disturbs the game.
- "Surprise me" enters a random party of the chosen kind that you haven't won, and so does "Another party" after a party's win. Only the Throne Room gets the monarch's closing words, and its win also offers the parties.
- A party should be ready within three seconds on a laptop. Meanwhile the page says that the guests are arriving, and if you choose somewhere else, that later choice wins. Parties work offline, where the page may pause.
- In a party the address ends like `?party=tea-17`, `?party=reception-17` or `?party=ball-17`, and in a room it names no party. "Copy link" copies the whole address and says so, or shows it if the browser refuses.
- A link opens its party, whatever was entered last. A link to no valid party opens the usual room, and says "There is no such party." Reloads and new tabs treat a party as any room.
- Each party keeps its own best, as a room does. The palace's total stays out of 36.

Where the owner is silent, this page decides:

- The game in hand is put out of sight and reach while guests arrive. If you choose it again before they have, it's as you left it.
- A party counts as entered once its guests have arrived, whether you chose it or followed a link. A reload or a new tab doesn't enter it again, so neither reorders "Recent". If you reload before the guests have arrived, the party opens but doesn't count as entered.
- The "usual room" is the one that the plain address would open, which may be a party. A link's number is read as a typed one is.
- Changing room or party adds no step to the browser's Back button.
- If the browser has kept a page in memory, Back or Forward shows it as you left it, and enters nothing. If it loads the page afresh, an address that names a party is a link like any other. An address that names no party opens the room or party that this tab showed last.
- In a party, the list opens at "Parties", with that party's kind chosen.
- An even number has the lower of its kind's two pars, and an odd number the higher.
- If a party has only one or two of your garments left to spread, its guests start in the others.

### How long the guests take

The slowest time measured is **2.6 seconds**, for Ball 732245. A typical Ball takes under 0.1 s. The slowest Reception took 0.4 s, and the slowest Tea Party 0.1 s.

To find those, all 2,999,997 parties were made once in native code, and none needed a standby. The slowest of each kind, including 100 Balls, were then timed in Chromium, from pressing "Enter" until the hall was on the page. Offline, the times were much the same. That was on a server with four AMD EPYC cores, so a slow laptop could take over three seconds for the very slowest Balls. The owner has said that this will do.

## What's proved

These hold for any seating plan, and not just the twelve rooms.

The proofs cover the game's rules, and not the page around them. It's only tested that the page gives the rules the right values, shows their answers and saves them. No proof says how long an answer takes to appear, or that it appears at all.

Moves and rounds:

- A hall allows a change to any empty chair, and a trade of anything in your bag with a guest in one of the six seats around yours, unless they're wearing its twin. It allows nothing else, and no move leaves it as it was.
- A trade swaps one garment in your bag for one that a neighbor wears, and changes nothing else. A change of seat changes only your seat, and never to a guest's. No move makes a garment or loses one.
- In a round, a guest puts on whatever more than half of the people in their watched seats were wearing before the round began, and changes nothing else. Nobody moves, and your bag is untouched.
- Nobody copies a garment that they haven't seen, and once every guest is dressed like you, no round can spoil it.
- A game accepts every allowed move until it's won or the deadline comes, and none after that. Each is followed by exactly one round, and a refused move changes nothing.
- A game is won exactly when every guest is dressed like you, and is lost only when the moves have run out. A room's game has three more moves than its par.

Undo and taps:

- Straight after a restart or a move, Undo gives back the very game that was there before, with its count of hints, even a won or lost one. A restart begins the room's game anew, and with no move made it changes nothing. That further Undos go on in order, and that no score changes, is only tested.
- A tap makes a move exactly when the finger has already chosen that move on that seat, and doing so uses the choice up. Any other tap only chooses the move that it's offered, if any. Telling a finger from a mouse, and ending a preview at the right times, are only tested.

Bubbles and reports:

- A guest's bubble is given each garment that the round changes for them, once, and nothing else. The report of a round is given the right number of guests who copy each garment.

The solver and hints:

- Any solution that the solver finds is legal at every step, and wins a game within the moves that it was allowed. The solver chooses from all the legal moves. That it finds a solution whenever there is one, and the shortest, is only tested.
- It's only tested that no room or party can be won faster than par, and that the twelve rooms can be won in theirs.
- A hinted move is allowed, and begins a win that takes as many moves as the hint says and ends in time.
- A hint to undo leads back to the start of the room, or to a point from which there's time to win. That it was really too late, and that undoing less wouldn't do, is only tested.
- Hearing a hint leaves the hall, the moves made, the moves left and the steps to undo as they were. The compiler also checks that fetching one can't reach the saved bests and marks.
- A hint adds one to the game's count, unless one has been heard since the last move, Undo or Restart. Making or undoing a move leaves the count alone, and a new or restarted game has none. That a hint doesn't count if it's cut short is only tested.

Scores:

- A win in par earns three crowns, one move more earns two, and a slower one earns one. A room with no best earns none.
- A room's best is its saved score if that's from par to the deadline, and otherwise it has none.
- Recording a win leaves that room's best at the lesser of the win and its earlier best, whatever was saved. No other room's score is added, removed or changed.
- Recording a win leaves that room marked "Unaided" exactly when it already was, or that win was in par with no hints. No other room gains or loses a mark, and a marked room has three crowns. That the page records only wins, each with its own counts of moves and hints, is only tested.

Parties:

- Every party that's made can be won in its par, which is one of its kind's two, and nobody in it would change clothes until you interfere. Its numbers of guests, watched seats and garments are only tested.
- The search for a party's hall always ends, once it has begun. It tries up to 5,000 halls, and then falls back on a standby, of which there's one for each kind and par. It can fail only if that standby can't be made, or by running out of stack. That all six can be made is only tested.
- Scores are kept by name, and no party has the name of another party or of a room. So the rules for scores above hold for parties too, and recording a win at one changes no other score or mark. Entering a party changes no score or mark at all. That no two rooms share a name is only tested.
- Entering a party puts it first in "Recent", followed by the four latest others in the order that they had.
- "Surprise me" chooses a party of the right kind that you haven't won, unless you've won all 999999. That it chooses at random is only tested.

A party depends on nothing but its kind and number. The compiler checks that, since the function that makes one can't reach the clock, the storage or the browser's random numbers.

One hat, one outfit and one pair of shoes needs no proof, since the type `Attire` can hold nothing else.

## What's checked as it runs

A win that's about to be recorded is checked to be from par to the deadline. That could fail only if a room's par were wrong.

## What's only tested

- **Pars.** Each room can be won in its par and no faster. The solver says so, and so does the model in model.tests, which tries every move and calls none of the game's code. Both take it that hats, outfits and shoes spread independently, so both are compared with a plain search of whole halls, on four guests and five moves.
- **Parties.** Numbers 1 to 50 and 999999 of each kind, 370 others from all over the range and the six standbys are held against the owner's table and the rules of a proper room, and the model confirms their pars. The first fifty are checked for variety. A fingerprint of them fails if a change to the code would change parties that people have already played.
- **Getting into a party.** Page tests play the owner's cases: numbers, links, "Today" around midnight, "Recent", older saved progress, and choosing somewhere else while guests arrive. Two tabs also wait for guests and win at the same time.
- **Back and reloads.** site/test/history.mjs plays the owner's cases with the pages that Chromium keeps in memory. It also reloads during random runs of rooms, parties, links, Back and Forward, and expects the same place, address and "Recent" as before.
- **The solver finds the shortest win.** It's compared with the model on 200 random halls of six to ten guests, with mixed bags and up to seven moves.
- **Hints are the best advice.** They're compared with the model in all twelve rooms, after every first move, and after slips that leave at most six moves. In between, the tests only check that following them wins.
- **Counting hints, and the mark.** Page tests play the owner's cases, and three tabs that play at once. Layout tests show that the count, a marked verdict and fully marked lists fit a phone and a laptop, and that the title takes two lines at most on phones from 360 to 390 pixels wide.
- **Tips.** tips.tests holds each tip against every way of winning its room in par, or for the Cloakroom plays it out. A tip may not describe a slower win, and its steps, in the order written, have to fit a win in par.
- **All that the page shows and does:** the drawings, arrows, tallies, total of crowns, undo, keys and saving. Page tests read these back, and play all twelve rooms through. In every room, they compare the bubbles and the report with what the guests are then drawn in.
- **Explanations.** Every seat's is in view in every room, at 1280 by 600 and two taller sizes, and at 1280 by 600 in the one of the first fifty Balls that has the longest. Around each room's last move, what guests are said to copy is compared with the round.
- **Phones.** A room is won by tapping each part of a seat, scrolling changes nothing, and long random runs of taps are compared with the rules above. Every control fits a screen that's 320 pixels wide, and every room fits four sizes of phone on its side. At 390 by 800 the controls are in view in every room. Of the parties, the tallest and the widest among the first fifty are tried, both upright and on their side. That's in Chromium's imitation of a touch screen, and not on a real phone.
- **Controls.** site/test/controls.mjs visits twelve screens at seven sizes, and finds nothing over any enabled control but a toast, and nothing that scrolls sideways. At 1280 by 800 it also presses each control at its four edges with a mouse.
- **High contrast.** With Chromium's dark and light forced colors, site/test/contrast.mjs finds a contrast of 4.5 to 1 or more for the words and icons in view on those screens, except on disabled buttons. It also checks that a hint, and then a pick, plainly change just that garment.
- **Playing offline.** site/test/offline.mjs loads the built site, stops its server and uses each control. It also wins a party, and has the browser refuse to copy its link.
- **A bad connection.** late_answer.mjs plays the owner's cases. bad_connection_timing.mjs times hints and parties against the same ones offline, while the server is silent, stops halfway, trickles or refuses late. The compiler checks that nothing waits for a worker except through `background.compute`, which has the time limit.
- **Acting in midair.** Moves, undos, restarts, hints, reloads and changes of room are tried during an ordinary, a winning and a losing round, and in long random runs. The page is compared with a plain stack of games and their counts of hints after each step, and its bests and marks at the end.
- **Nothing goes stale.** Seven `tested claim`s in session.stet and travel.stet are checked after every event of a page test: the round on show, the hint, the seat that's pointed at and the move that a finger has chosen all belong to the game in play, which can be undone if it has a move and has the room's own hall and deadline if it hasn't. The room in hand is the one that the page takes you to be in.

The look and the animation were checked from screenshots. No test covers the style that stops two taps from zooming. The notes are counted by tests, but nobody has listened to them.

## The code

The page is all in site/src, where a view's styles are in the .css file beside it.

| Files | What they have |
|-|-|
| garments, hall, game, attempts, pointing | The rules and their claims |
| plan, room, palace, cast | The twelve rooms, and who is in them |
| party, draft, host, stories, venue | What a party is known by, and how it's made into a room |
| solver, advice | The search behind par and hints |
| turn, wording, geometry, progress | What the page says, where it draws it, and what it saves |
| session, travel, saved, background, commands, sound, speaker | The game in play, where you are, what's saved, workers, keys and music |
| app, floor, seat, bubble, flights, procession, tray, verdict, tallies, inspector, directory, parties, score, best_and_link, help | The views |
| wardrobe, figure, monarch | The drawings |

To add a room, draw its plan in palace.stet and list it in `rooms`. The tests fail if its par is wrong, if its guests would change clothes without you, or until its tip has a test in tips.tests.

A party is made by drafting halls from random numbers that its par and number seed, until the solver finds one with just that par. Saved scores and shared links depend on every draw, so a change to draft.stet, or to which drafts host.stet accepts, gives people different parties under the same names.

The page uses Stet's look, icons, dialog, tabs, toasts and shortcuts. It leaves out these parts:

- Tooltips would cover the guests and arrows that they're about, so explanations go beside the hall and under it. For the same reason, the only toast is for a link to no party.
- A combobox isn't used for a party's kind, which is a plain choice of three.
- A zoomable frame isn't used, since a puzzle has to be seen whole and the largest room fits a phone.
- The data table isn't used for the tallies or a guest's decisions, which are three fixed lines with nothing to sort or filter.
- The undo package brings back one whole value for every step, but undoing a move has to leave the count of hints alone, and undoing a restart has to restore it.
- List keys move along one axis, and the seats are staggered in two, so Tab goes through them.
