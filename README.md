# Pajamas at the Coronation

This is a puzzle about imitation, which you play in a browser. You have come to a coronation in a nightcap, striped pajamas and slippers. It's too late to change, so you have to get every guest dressed like you before the monarch arrives, in as few moves as you can. There are twelve rooms, and nearly three million numbered parties.

## Run it, and win the first room

The page is HTML and SVG, written in Stet. You need `stet`, and Node 22.15 or later. Run this in the project's folder, and open http://127.0.0.1:8080.

    stet run --watch

You begin in the Cloakroom. Arrows show whom each guest watches, and are dotted if that's an empty chair. Point at a move before you make it, and bubbles show what the guests would copy. On a touch screen, tap a seat once to see that, and again to move.

1. Click "Nightcap" in your bag, and then the Duke. The Archbishop and the Countess see two nightcaps, his and yours, and copy them.
2. Click "Pajamas", and then the Duke.
3. Click "Slippers", and then the Duke.
4. Click "Chair 2". The last two guests copy the slippers, and you win in par with three crowns.

The other commands are these. The tests need Chromium.

    stet test           # runs the tests
    stet test --scripts # also plays the built site, by the scripts in site/test
    stet prove          # proves the claims
    stet release        # writes the site to site/dist

## The rules

### What must always hold

- Each person always wears exactly one hat, one outfit and one pair of shoes.
- A guest copies a garment only when a strict majority of those they watch are wearing it. Everyone decides at once, from the same view of the hall.
- A finger never makes a move that it hasn't first chosen by a tap on the same seat, and the move made is the one that was previewed.
- Restart and then Undo leaves the game and every score exactly as they were.
- Asking for a hint never changes the hall, the moves left, a best or any crowns.
- A room or party is marked "Unaided" only by a win there, in par, in a game that had no hints.
- Every kind and number gives a party that can be won in its par, and no faster.
- A kind and number always give the same hall, bag and par, for every player, on any day, whatever was played before.
- Playing a party never changes the score of another party or of any room.
- A reload keeps the room or party that's showing, however you came to it, and never reorders "Recent".
- Every enabled control answers a click or a tap anywhere on its face.
- Once the page has loaded, hints and parties come whatever the connection does.

The rules below apply to rooms and parties alike, unless they name just one.

### Moves

- A move is one trade with a neighbor or one change of seat, and a round of imitation follows it.
- Your neighbors are in the six seats around yours. You can move to any empty chair.
- A trade is a hat for a hat, and so on. What you get goes in your bag, and can be traded again. You can't pass, so you can't trade a garment for its twin either.
- Guests watch seats. You count while you're in a watched chair, and an empty chair doesn't count at all.
- You win when every guest wears all three of your garments. You never take yours off, and you copy nobody.
- Par is the fewest moves that can win. The monarch arrives three moves after that, and the last move can still win.
- A move counts as soon as it's made, even if you act again while its garments are flying. A win is recorded then too.

### Undo and Restart

- Undo is free. It takes back the last move or restart, even to a game that was won or lost.
- Restart begins a new game with no hints, and is one step to undo. With no move made, it does nothing, even after a hint.
- Undoing a move doesn't take a hint back.
- Undo reaches a restart once the moves made since are undone. It then brings back the earlier game with that game's own count of hints, and goes on into its moves. The footman's last words and a garment that you'd picked don't come back.
- The count of moves, the deadline, the score and a hint's advice are about the game in play alone.
- A change of room or a reload starts afresh, with no hints and nothing to undo.

### Hints and tips

- A hint gives the first move of a shortest win, or says how much to undo if it's too late. It costs no moves and no crowns.
- A hint counts when the footman answers, even if he only says to undo. Asking again with no move, Undo or Restart in between adds nothing, and nor does a hint that's cut short before he answers.
- Hints are counted beside the moves, as in "2 made, par 4, 1 hint". With none, that line doesn't mention them.
- A win says "You took 4 moves and 1 hint, and par is 4.", or "2 hints", or "no hints". A loss doesn't mention them.
- Where a room's tip names steps, they're in an order that can win in par.

### Scores and saving

- Par earns three crowns, one move more earns two, and any other win earns one. A win that's undone keeps its score.
- Each room and party keeps its own best in the browser, and tabs share them. The palace's total is out of 36, and counts only the rooms.
- A win in par with no hints marks that room or party "Unaided". The word is in that win's verdict, and with its crowns in the list of rooms, "Today" and "Recent". The mark is saved and shared as a best is, and nothing played later takes it away.
- Progress from earlier versions still opens. A best that was saved before there were marks has no mark.
- A saved best that's below par or past the deadline counts as no score, and the other rooms keep theirs. A saved mark is believed only beside a best of par.
- If saved progress is damaged, say by a score of 4.5, every room starts with no score and nothing is said. The old text is kept under "progress.unread".

### Parties

A party is a room that the page makes up from a kind and a number from 1 to 999999, such as Reception 17. An even number has the lower of its kind's two pars, and an odd number the higher.

| Kind | Guests | Par | Your garments that no guest starts in |
|-|-|-|-|
| Tea Party | 5 or 6 | 3 or 4 | At least one |
| Reception | 7 or 8 | 5 or 6 | At least two |
| Ball | 8 to 10 | 7 or 8 | All three |

- Nobody would change clothes until you interfere. Each guest watches two to four neighboring seats, at least two of them guests'. There's a chair to move to, and the bag has at most five garments. Parties differ in seating and in who watches whom.
- If only one or two of your garments are left to spread, the guests start in the others.
- A party has a line of story. In place of a tip it shows your best there, if any, and "Copy link", which copies the whole address and says so, or shows it if the browser refuses.
- The list of rooms has "Parties". In a party, the list opens there, with that party's kind chosen.
- "Today" has one party of each kind, numbered by your local date as YYMMDD as of opening the list. Midnight doesn't disturb a game. "Recent" has the last five different parties entered, newest first. Both show the crowns earned.
- You can choose a kind and type a number, whose surrounding spaces and leading zeros are ignored. Anything else gets "Parties are numbered from 1 to 999999.", which moves no button and leaves the game alone.
- "Surprise me" enters a random party of the chosen kind that you haven't won, and so does "Another party" after a party's win.
- Only the Throne Room gets the monarch's closing words, and its win also offers the parties.

### Changing rooms, links, reloads and Back

- Every room is open from the start. Choosing the room or party that you're in keeps the game.
- A party should be ready within three seconds on a laptop. Meanwhile the page says that the guests are arriving, and the game in hand is out of sight and reach. If you choose somewhere else, that later choice wins, and if you choose the game in hand again, it's as you left it.
- A party counts as entered once its guests have arrived, whether you chose it or followed a link. A reload or a new tab doesn't enter it again. If you reload before the guests have arrived, the party opens but doesn't count as entered.
- In a party the address ends like `?party=tea-17`, `?party=reception-17` or `?party=ball-17`, and in a room it names no party. Changing room or party adds no step to the browser's Back button.
- A link opens its party, whatever was entered last, and its number is read as a typed one is.
- An address that names no party opens the room or party that this tab showed last, or in a new tab the one that was entered last. A link to no valid party does the same, and says "There is no such party."
- If the browser has kept a page in memory, Back or Forward shows it as you left it, and enters nothing. If it loads the page afresh, the two rules above apply, so Back may open the party that you've just left.

### The connection

- Once the page has loaded, it needs no connection. If it can't start a worker within a second, it works out a hint or a party by itself, and pauses meanwhile.
- On a stalled connection, a hint or a party comes at most two seconds later than it would offline. If the server answers afterward, that changes nothing.

### Pointing and tapping

- A mouse, a pen or the keyboard makes a move at once, even on a device with a touch screen.
- A first tap on a seat that offers a move shows all that pointing with a mouse does, and marks the seat "Tap again". A second tap there makes the move, however quick it is, and doesn't zoom the page. A tap on another seat is a first tap there.
- Looking at a guest isn't a first tap for a garment that's picked afterward.
- A finger's preview ends when you pick or put back a garment, use Undo, Restart or Hint, move or change room. It also ends when you tap away from the seats, point at a seat with the mouse, or tab to another. Scrolling doesn't end it.
- While garments are flying, a first tap marks its seat at once. The preview follows when they land, as a mouse's does.
- Once the monarch has arrived and the last round has landed, a seat's explanation says what its guest "would have copied".

### Screens and sound

- In a window of 1280 by 600 or more, a seat's explanation is wholly in view while you point at it. If the column beside the hall can't hold everything, the story and the tip give way meanwhile.
- On a phone on its side, the whole hall, the bag and the controls are in view together. The story and the tip may need scrolling.
- At 390 by 800, Undo, Restart and Hint are wholly in view, and the page's title takes two lines at most.
- The list of rooms never scrolls sideways, and its "Parties" is in reach without scrolling.
- A toast may hide part of a control, until it's dismissed or ten seconds have passed.
- In a high-contrast theme (forced colors), dark or light, names are as readable as the page's other text, and both the hinted garment and the picked one stand out.
- A move's tune stops when you mute it, undo, restart, change room or move again.

## Known limits

- Stet's pages are experimental. This one has been tried only in Chromium, and not on a real phone or with a screen reader.
- The slowest of all the parties to make is Ball 732245. It takes about 2.6 seconds on a four-core server, and has taken over five on a busy one. A typical Ball takes under 0.1 seconds, the slowest Reception 0.4, and the slowest Tea Party 0.1.
- To be rid of a hint that you heard before your first move, you have to move and then restart, or reload.
- Undoing a restart drops the hints heard since, so you can then play the same moves for the mark.
- Pressing Enter on a verdict's Undo loses the keyboard's focus. The U key still undoes.
- A tap on Undo while it's disabled doesn't end a finger's preview.
- At 390 by 800, you may have to scroll to read a hint's second line. Zoomed far in, the hall shrinks to fit, and its seats become tiny.
- With forced colors, the tallies show their counts but not their bars, and unearned crowns are very faint on a dark background.

## What's proved

The proofs hold for any seating plan. They cover the game's rules, and not the page around them, so it's only tested that the page gives the rules the right values, shows their answers and saves them. No proof says how long an answer takes to appear, or that it appears at all.

- **Moves.** A hall allows just the trades and changes of seat that the rules do. A move changes only what's traded or where you sit, and never makes a garment or loses one.
- **Rounds.** A guest puts on whatever more than half of the people they watch wore before the round, and nothing else changes. Once every guest is dressed like you, no round can spoil it. The bubbles and the report are given exactly what a round changes.
- **Games.** A game accepts every allowed move until it's won or three moves past par, and follows each with one round. A refused move changes nothing. You win exactly when every guest is dressed like you, and lose only when the moves have run out.
- **Undo.** Straight after a move or a restart, Undo gives back the very game that was there, with its count of hints. A restart begins the game anew, or with no move made changes nothing. That further Undos go on in order, and change no score, is only tested.
- **Taps.** A tap makes a move exactly when the finger has already chosen that move on that seat. Telling a finger from a mouse, and ending a preview at the right times, are only tested.
- **Advice.** A hinted move is allowed, and begins a win that takes as many moves as the hint says and ends in time. A hint to undo leads back to the start, or to where there's time to win. That the win is the shortest, that it was really too late, and that undoing less wouldn't do are only tested.
- **Counting hints.** Hearing a hint leaves the game and the steps to undo alone. It adds one to the count, unless one has been heard since the last move, Undo or Restart. Making or undoing a move keeps the count, and a new or restarted game has none. That a hint that's cut short doesn't count is only tested.
- **Scores.** A win earns the crowns that the rules give it. A saved score counts just if it's from par to the deadline, and a saved mark just beside a best of par. Recording a win keeps the better score, adds the mark just for par with no hints, and changes no score or mark under another name. No party has another's name or a room's. That the rooms' names differ, and that the page records only wins, with their own counts, is only tested.
- **Parties.** Every party that's made can be won in its par, and nobody in it would change clothes until you interfere. The search for its hall always ends, after 5,000 tries by taking a standby. It can fail only if that standby can't be made, or by running out of stack.
- **Entering.** Entering a room or a party changes no score or mark, and a party goes first in "Recent", ahead of the four latest others. "Surprise me" chooses a party of the right kind that you haven't won, if there is one. Which visits count as entering, and that a surprise is random, are only tested.

The compiler checks that fetching a hint can't reach what's saved, that making a party can't reach the clock, the storage or the browser's random numbers, and that every wait for a worker goes through the one function that has the time limit. The type `Attire` can hold only one hat, one outfit and one pair of shoes. That a win is from par to the deadline is checked each time that one is recorded.

## What's only tested

- **The pars are right.** The solver and a slow model, which tries every move and calls none of the game's code, agree that each room can be won in its par and no faster. They also find the same shortest wins in 200 random halls. Both assume that hats, outfits and shoes spread independently, so both are compared with a plain search of small halls.
- **Hints are the best advice.** They're compared with the model in all twelve rooms, after every first move, and after slips that leave at most six moves. In between, the tests only check that following them wins. Each tip is held against the ways of winning its room in par.
- **Parties are proper.** Numbers 1 to 50 and 999999 of each kind, 370 others and the six standbys are held against the table and the rules above, and the model confirms that none can be won faster than par. All 2,999,997 were made once, outside the tests, and none needed a standby.
- **The page shows and saves the right things.** Page tests play all twelve rooms, and read back the drawings, words and scores. They also try links, damaged saves, midnight, and several tabs at once. Long random runs of taps, hurried moves, hints, undos, reloads and Back are compared with what the rules say.
- **Nothing goes stale.** Seven `tested claim`s in session.stet and travel.stet are checked after every event of a page test. They say that the round, hint and preview on show belong to the game in play, and that the game belongs to the room that you're in.
- **Everything fits and can be pressed.** Every room and a few extreme parties are measured at the sizes above, in Chromium's imitation of a touch screen. Scripts check each control on twelve screens at seven sizes, and find a contrast of 4.5 to 1 in forced colors, except on disabled buttons.
- **A bad connection holds nothing up.** Scripts play offline, and while the server is silent, stops halfway, trickles, refuses late or answers late.

The look and the animation were checked from screenshots. No test covers the style that stops two taps from zooming. The notes are counted by tests, but nobody has listened to them.

## The code

The page is all in site/src. A view's styles are in the .css file beside it, and a module's tests are in the .tests file beside it.

| Files | What they have |
|-|-|
| garments, hall, game, attempts, pointing | The rules and their claims |
| plan, room, palace, cast | The twelve rooms, and who is in them |
| party, draft, host, stories | What a party is known by, and how it's made into a room |
| solver, advice | The search behind par and hints |
| session | The game in play, and what you're holding or pointing at |
| venue, travel | Where you are, with links, reloads and Back |
| progress, saved | The bests, marks and recent parties, and where the browser keeps them |
| turn, wording, geometry | What the page says, and where it draws it |
| background, commands, sound, speaker | Workers, keys and music |
| app, floor, seat, bubble, flights, procession, tray, verdict, tallies, inspector, directory, parties, score, best_and_link, help | The views |
| wardrobe, figure, monarch | The drawings |

If you change a rule, look for its tests here. The .tests files are in site/src, and the scripts in site/test.

| Rules | Tests |
|-|-|
| Moves | hall.tests, game.tests, session.tests, and midair.tests for acting during a round |
| Undo and Restart | attempts.tests |
| Hints and tips | advice.tests, hints.tests, tips.tests |
| Scores and saving | score.tests, progress.tests, and saved.tests for damaged or older saves |
| Parties | party.tests, host.tests, parties.tests |
| Changing rooms, links, reloads and Back | travel.tests, history.mjs |
| The connection | offline.mjs, bad_connection_timing.mjs, late_answer.mjs |
| Pointing and tapping | pointing.tests, seat.tests, inspector.tests |
| Screens and sound | layout.tests, sound.tests, controls.mjs, contrast.mjs |

The steps that tests share are in playing.tests, helpers.tests and site/test/support. The spec functions and the slow models, such as model.tests, repeat the rules on purpose, so keep them apart from the code that they check.

To add a room, draw its plan in palace.stet and list it in `rooms`. The tests fail if its par is wrong, if its guests would change clothes without you, or until tips.tests counts it and lists its tip's steps. Give the tip a test of its own there too.

**Take care with how parties are drawn.** A party is made by drafting halls from random numbers that its par and number seed, until the solver finds one with just that par. Saved scores and shared links depend on every draw, so a change to draft.stet, or to which drafts host.stet accepts, gives people different parties under the same names. A fingerprint in host.tests fails if that changes any of the first fifty of a kind.

The page uses Stet's look, icons, dialog, tabs, toasts and shortcuts. It leaves out these parts:

- Tooltips would cover the guests and arrows that they're about, so explanations go beside the hall and under it. For the same reason, the only toast is for a link to no party.
- A combobox isn't used for a party's kind, which is a plain choice of three.
- A zoomable frame isn't used, since a puzzle has to be seen whole and the largest room fits a phone.
- The data table isn't used for the tallies or a guest's decisions, which are three fixed lines with nothing to sort or filter.
- The undo package brings back one whole value for every step, but undoing a move has to leave the count of hints alone, and undoing a restart has to restore it.
- List keys move along one axis, and the seats are staggered in two, so Tab goes through them.
