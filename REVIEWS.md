# Reviews

The three bugs below have since been fixed, and so have the names in a high-contrast theme. The owner has let the other remarks stand.

## 2027-01-09, of 2eeeb3a

I played the built site in Chromium, by mouse, keyboard and imitated touch, and found two bugs. Neither is in the rules, and neither loses a score.

### Bugs

**1. If the connection stalls after the page has loaded, no hint comes and no party opens.**

- Input: load the page, and use no hint or party yet. Have its server go on accepting requests but answer none, as on a weak signal. Press Hint. In a second tab, loaded likewise, choose today's Tea Party.
- Right answer: a hint and a party within a few seconds. README.md says "Once the page has loaded, it needs no connection", "Parties work offline" and "A party should be ready within three seconds".
- What it did: it said "The footman is thinking…" and "The guests are arriving…" for all the 270 seconds that I waited, with no warning. Both finished once the server answered again. With the browser plainly offline, the hint took 0.1 s, and a tab that had already had a hint got its next one despite the stall.

**2. After following a party's link and going Back, a reload takes you out of your room.**

- Input: enter the Orangery. In the same tab, open `?party=tea-17`, and press Back. The page shows the Orangery, at an address that names no party. Reload, at once or after winning there.
- Right answer: the Orangery. README.md says "A reload keeps your scores and your room".
- What it did: it opened Tea Party 17, and changed the address to `?party=tea-17`. If the browser hasn't kept the earlier page in memory, Back itself lands in Tea Party 17 again.
- Likewise, open `?party=tea-17` and then `?party=tea-18`, go Back, and reload. That reload moves Tea Party 17 ahead of 18 in "Recent", which README.md says that a reload never reorders.

### For the owner to decide

README.md names each of these, so I haven't counted them as bugs.

- **Restart can't clear a hint that was asked for before the first move.** At "0 made, par 4, 1 hint" it's disabled, and R does nothing, though "How to play" says that "Restart begins a game with none". A player who presses R and then wins in par gets no mark. Should Restart work there?
- **Undo alone can shed hints.** In the Cloakroom, move to chair 2, restart, and follow four hints to a win. Undo six times, and it says "0 made, par 4". The same four moves are then marked "Unaided", though the help says "Undo doesn't take a hint back". A second Restart would allow as much.
- **The slowest Ball takes over three seconds here.** Ball 732245 took 3.2 to 3.5 s, and 5.4 s with other tabs open, where README.md measured 2.6 s. The slowest of 300 random parties took 0.6 s.

Two smaller things, which it doesn't name. At 390 by 800, the second line of a hint in the Cloakroom is below the fold. And a tap on the disabled Undo doesn't end a finger's preview, as other taps away from the seats do.

### Tried, and found right

- **Rules and hints.** 191 random games in the twelve rooms and 300 in random parties each ended with the hall and verdict that a model of my own gave. I asked for a hint before every move, about 4,800 in all, and the slowest took 0.4 s. "Shortest" and "too late" agreed with a plain search as deep as it went, which was four to seven moves. Each party was at rest and fitted its kind's guests, watched seats and garments.
- **Saving.** Ten damaged or odd saves, full and blocked storage, two tabs, and a tab still running the version before marks. That tab can't save, and says so, so it erases no mark.
- **Doing things twice, or early.** Double clicks and taps on Undo, Restart and Next room at eleven sizes, and on the list's rooms. Keys, and opening the list, during the winning round.
- **Links.** Twenty odd ones, with long runs of zeros, bad escapes and repeated or extra parameters.
- **Layout.** 210 random parties with a saved best, at 390 by 800, on two sizes of phone on its side, and with every seat's explanation at 1280 by 600.
- **The compiler's two checks.** In a scratch copy, it refused a hint that saves, and a party that uses the browser's random numbers.

I didn't try a real phone, another browser, a screen reader or the sound.

## 2027-01-09, of d21cf9d

A second look at the same code, in places that the review above didn't try. I played the released site in Chromium, with clicks and taps sent to points on the screen, and found one bug. The two above are still open.

### Bug

**3. Under "By number", most of each control ignores the mouse, and half of it ignores a finger.**

- Input: at 1280 by 800, with nothing saved, click "Room 1 of 12" and then "Parties". Click the middle of "Surprise me". Or click the middle of the "Number" field, type 17, and click the middle of "Enter".
- Right answer: a random Tea Party, or Tea Party 17. README.md says "You can choose a kind and type a number", and that "Surprise me" enters a random party.
- What it did: nothing, however often I clicked, and it gave no message. The field didn't take the focus, so it stayed empty. The list stayed open over the Cloakroom. "Surprise me" is as dead under `stet run`.
- With a mouse, only the top 12 of the 32 pixels of "Kind", "Number", "Enter" and "Surprise me" can be clicked, so a click on a button's own words misses. It's the same at 800 by 600, 1280 by 600 and 1920 by 950.
- By touch at 390 by 800, the lowest 20 of the 44 pixels of "Enter" and "Surprise me" are dead, and nine taps there out of nine did nothing. At 820 by 1100, that strip crosses all four controls.
- The keyboard works. So does the whole of each control while "Parties are numbered from 1 to 999999." is showing, until you type again.
- The list also scrolls sideways by 24 pixels on "Parties", at all eight sizes that I tried, and on a laptop it has a scroll bar for that. It doesn't on "Rooms".

### For the owner to decide

README.md promises none of these, so I haven't counted them as bugs.

- **In a dark high-contrast theme** (forced colors), the guests' and chairs' names are dark purple on black, and can hardly be read. Hints and tips go by those names. The hinted garment also loses its highlight.
- **Zoomed far in, the hall is tiny.** At 427 by 200, which is 1280 by 600 at 300%, a seat in the Throne Room is 16 pixels wide, since the hall shrinks to fit and doesn't scroll.
- **Undo in a verdict drops the keyboard's focus.** After a loss, Enter on Undo takes back one move, and a second Enter does nothing. U still works.

### Tried, and found right

- **The slowest hints.** In native code, I asked for hints after over 150,000 random openings, in the twelve rooms and 20,000 Balls, including every "Today" Ball of 2027. None panicked, and the slowest took 0.4 s.
- **Dates.** Thirteen time zone settings, some unknown or malformed, and seven locales with other calendars, digits or directions. The list opened in each, with the browser's own date.
- **Saving.** Storage that's full and then freed, storage cleared in mid-game, a save with 20,000 parties, and a tab that was frozen or held for Back while another won. No win was lost but by the clearing.
- **A bad server.** With the worker's script missing, cut short, failing once or replaced by a login page, hints and parties came at once.
- **Long play.** 1,500 restarts in one room, and 40 hints each followed at once by a move.
- **Keys.** A win by keyboard, Enter held through a win, Caps Lock, the number pad, and keys after a button has become disabled.
- **Layout.** Won and lost verdicts at 390 by 800 in all twelve rooms and three parties, and the controls there after "Copy link" succeeds or is refused. The Throne Room at 27 window sizes and three sizes of text, where nothing was out of reach but in the two smallest windows with the largest text. Dark mode. A double click on "Act natural" doesn't reach the Hint button under it.
- **Sound.** A win's notes start in a running audio context, muting stops them, and tabs share the setting. I couldn't listen.

I didn't try a real phone, another browser or a screen reader.
