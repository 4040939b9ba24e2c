# Reviews

## 2027-01-09, at 41d4dc9

I drove the built page in Chromium, and found one bug. It takes an unusual order of steps.

### Bug: a question left open in a sleeping tab erases or lifts a later game

A tab is asleep while the browser has frozen it, or while it has gone to another address and can come Back. I saw both cases below each way, with DevTools' `Page.setWebLifecycleState` for the freezing. Each starts with nothing saved, on cup 1.

| | Three stars are erased | A new game is given up |
|-|-|-|
| In tab A | Lift the cup, with a yes. Press "Play it again", and leave the question open. | Press "Lift the cup", and leave the question open. |
| Then | Send tab A to `/icon.svg`. | The same. |
| In tab B | "Play it again", with a yes. Win with 1 3 / 1 2 4, for three stars. | Win with 1 3 / 1 2 4. "Play it again", with a yes. Ask about 3. |
| In tab A | Go Back. | Go Back. |
| The right answer | The question has gone, since its game has. replay.tests has the rule: "a question that was left open can't erase the game that another tab has begun since". | The question has gone. README.md: "The question is withdrawn if the game ends in another tab." |
| What it did | The old question is still open, over the new win. It says "this game will be erased", where a win's says "your stars for it". "Cover the dice" erases the three stars. | The old question is still open. "Show me the dice" ends the new game, with no stars. |

If tab A stays awake, both questions are withdrawn.

### For the owner to decide

An owner could have wanted any of these, but each can cost a player something.

1. **The advice approves dice that a clue rules out.** On cup 1, with no bar uncovered, 2 3 / 2 3 4 gets "Nothing that you've uncovered rules these dice out." Every hidden die has a 1, so dice that can't make 2 can't win. The guess costs 2 coins.
2. **"I've rubbed out 2 faces. Carry on from there." stays up after Undo has put them back.** On cup 5, carve 1 2 4 8 / 1 4 4 4, take a hint and undo it. She seems to say to carry on from the wrong dice, and guessing them costs 2 coins. Only "Those dice will do" is ever taken back.
3. **A save that's cut short loses every game without a word.** With its last five characters gone, a save with three stars on cup 1 opens as a first visit. The next move copies it to `dice-under-the-cup.unread`, but the page never mentions that copy or offers it back.
4. **A reload ends Undo.** Press "Clear" and reload, and the carving is gone for good. README.md names only leaving the cup and another tab's change.

### What I tried, and found right

- **Against a model of my own,** on the shelf and 80 random and daily cups: every bar, every twin, par (except on cups 11 and 12), 1,151 hints from random benches with their coins, and 90 failed guesses with their cards' descriptions.
- **Doing things twice:** double clicks and double taps on Guess, a hint, "Lift the cup", "Play it again" and "Next cup", at six screen sizes, and holding Enter on a hint. A double click can buy two hints, as the ticket says.
- **Saves and addresses:** two tabs that carve, hint, undo, lift and replay; coming Back to a bench that another tab changed; full storage, which gets a notice; negative and 64-bit seeds, odd dates, bad codes, and the daily cup in Honolulu.
- **The largest inputs:** three dice of 12 faces, and cup 12's 74 twins, from 320 to 910 wide. Nothing makes the page scroll sideways, though three-digit counts run together under the chart. "All cups" opens in 0.8 s with 1,000 unfinished cups.

I didn't try another browser or a screen reader.

## 2027-01-09, second review, at 319fbee

I drove the built page in Chromium, looking where the review above didn't. I found two small bugs, and neither changes a count, a coin or a star. The program hasn't changed since that review, so its bug is still open.

### Bug: on a phone, tapping Undo twice can clear the bench

- **Input:** with nothing saved, open cup 7 on a touch screen 390 wide. Carve 1 4 / 1 2 2 / 1 3 5, and tap "Remove a die". Tap "Undo", and tap the same spot again. My taps were 0.6 s apart.
- **The right answer:** two steps are undone, leaving 1 4 / 1 2 2 / 1 3 _. Tapping Undo again is how anyone goes back further, and at 360 wide it works.
- **What it did:** the first tap brings the die back, but "Undo" jumps to the start of the next line and "Clear" takes its place. The second tap wipes the bench to 1 _ / 1 _ _ / 1 _ _. Undo, in its new place, still brings the carving back, until a reload.

It happens on cup 1 too, after "Add a die" and "Remove a die". With this machine's fonts, "Clear" takes Undo's place at widths from 320 to 332 and from 368 to 390.

### Bug: in high contrast, the current cup's card has no title

- **Input:** turn on forced colors, as Windows' contrast themes do. I used DevTools' `Emulation.setEmulatedMedia`. On cup 1, open "All cups".
- **The right answer:** its card reads "First Shavings", as plainly as the others read.
- **What it did:** the title is white on white in the light theme, and black on near black in the dark one. In the light theme, the line below it is pale green on white.

### For the owner to decide

1. **A link that's slightly wrong opens other dice without a word.** `?cup=master-12.`, with a sentence's full stop, opens the last cup played and rewrites the address. So do `master-12)`, `Master-12` and `2027-1-9`. README.md gives this rule, but a friend isn't told that the link failed.
2. **A finished random cup, or an earlier day's, has no card.** Begin `?cup=2027-01-08`, and it's under "Left unfinished" with its picture. Win it, and the card goes, so only its address leads back to its stars. The ticket wants the shelf to "fill up like a collection".
3. **A crash can lose a win.** I won cup 1 and killed the browser 2 s later. It reopened without the win or the carving. `stet doc storage` says that up to a minute can go, and README.md doesn't. After an ordinary quit, the win was there.
4. **Typing 12 carves a 1 and a 2, on two faces,** though cup 11 has a face of 12. "How to play" does say that the keys are 1 to 9.

### What I tried, and found right

- **Against a model of my own:** 2,200 random clicks and keys on five cups, checking the bench, Undo, both rows of counts, the advice and the table of sums after each. Par on cups 11 and 12 matches brute force, at 15 and 10.
- **Dialogs:** holding Enter on "Play it again" and "Lift the cup" never says yes. Double clicks and taps on "Cancel", "Cover the dice", "Close", a card and the backdrop cost no coin, at six screen sizes.
- **Tabs and storage:** a tab that's hidden but awake withdraws both questions, and can't undo another's carving. Blocked storage gets a notice, moves made while it was full are saved once there's room, and clearing it reaches the other tab. Two tabs whose moves were 5 ms apart kept them all. Scripted for the same millisecond they lost half, which no player could do.
- **Phones and access:** swiping the chart asks nothing, and every button has a name in the accessibility tree. Cup 12 fits 390 wide with text at 150%, though at 200% it's 433 wide. With the processor slowed six times, its hints, its ending and "All cups" each took under a second.

I didn't try another browser, a real phone or a real screen reader.
