# Pajamas at the Coronation

A puzzle about imitation, in twelve rooms. You have come to a coronation in a nightcap, striped pajamas and slippers. It's too late to change, so get every guest dressed like you before the monarch arrives.

Pick a garment from your bag and then a neighbor to trade with, or choose an empty chair to move to. Arrows show whom each guest watches, and bubbles show what they're about to copy. Point at a move to see its effect before you make it. Undo and hints are free, and your best score in each room is kept in the browser.

It's a page of HTML and SVG, written in Stet. Stet's pages are experimental, and this one has been tried only in Chromium. It needs Node 22.15 or later to run.

    stet run --watch    # serves it at http://127.0.0.1:8080
    stet test           # runs the tests, a few of them in Chromium
    stet prove          # proves the claims
    stet release        # writes the site to site/dist

## The rules

From SPEC.md:

- A move is one trade with a neighbor or one change of seat, and a round of imitation follows it.
- A guest copies a garment only when a strict majority of those they watch are wearing it.
- Everyone decides at once, from the same view of the hall.
- Each person always wears exactly one hat, one outfit and one pair of shoes.

Where it's silent, this page decides:

- You look perfectly ordinary when every guest wears all three of your garments. You never take yours off, and you copy nobody.
- Guests watch seats. You count while you're in a watched chair, and an empty chair doesn't count at all.
- Your neighbors are in the six seats around yours. You can move to any empty chair.
- A trade is a hat for a hat, and so on. What you get goes in your bag, and can be traded again.
- You can't pass, so you can't trade a garment for its twin either.
- Par is the fewest moves that can win a room. The monarch arrives three moves after that, and the last move can still win. Par earns three crowns, one move more earns two, and any other win earns one.
- Every room is open from the start. A reload keeps your scores and your room, and starts that room again.

## What's proved

These hold for every hall, and not just the twelve:

- In a round, a guest puts on whatever more than half of the people in their watched seats were wearing before the round began, and changes nothing else. Nobody moves, and your bag is untouched.
- Nobody copies a garment that they haven't seen, and once you look ordinary no round can spoil it.
- A trade swaps one garment in your bag for one that a neighbor wears, and changes nothing else. A change of seat changes only your seat, and never to a guest's. No move makes a garment or loses one.
- Each move that's played is followed by exactly one round. A refused move changes nothing, and no move is played after a win or past the deadline.
- A game is won exactly when every guest is dressed like you, and is lost only when the moves have run out.
- Recording a win never makes a best score worse.

One hat, one outfit and one pair of shoes needs no proof, since the type `Attire` can hold nothing else.

## What's only tested

- Which seats are neighbors, and that the moves that should be allowed are.
- That each room can be won in its par and no faster. The solver says so, and is compared with a plain search of every move on small random halls.
- That hints lead to a win, and say how much to undo when it's too late.
- All that the page shows and does: the drawings, arrows, bubbles, tallies, crowns, undo, keys and saving. Page tests read these back, and play all twelve rooms through.

The look and the animation were checked from screenshots. The notes are counted by a test, but nobody has listened to them.

## The code

It's all in site/src, where a view's styles are in the .css file beside it.

| Files | What they have |
|-|-|
| garments, hall, game | The rules and their claims |
| plan, room, palace, cast | The twelve rooms, and who is in them |
| solver, advice | The search behind par and hints |
| turn, wording, geometry, progress | What the page says, where it draws it, and what it saves |
| session, commands, sound, speaker | The page's state, keys and music |
| app, floor, seat, bubble, flights, procession, tray, verdict, tallies, inspector, directory, help | The views |
| wardrobe, figure, monarch | The drawings |

To add a room, draw its plan in palace.stet and list it in `rooms`. The tests fail if its par is wrong, or if its guests would change clothes without you.

The page uses Stet's look, icons, dialog, shortcuts and undo. It leaves out these parts:

- Tooltips and toasts would cover the guests and arrows that they're about, so explanations go beside the hall and under it.
- A zoomable frame isn't used, since a puzzle has to be seen whole and the largest room fits a phone.
- The data table isn't used for the tallies or a guest's decisions, which are three fixed lines with nothing to sort or filter.
- List keys move along one axis, and the seats are staggered in two, so Tab goes through them.
