# Reviews

## 2027-01-09, at 41d4dc9

I drove the built page in Chromium, and found one bug. It takes an unusual order of steps.

### Bug: a question left open in a sleeping tab erases or lifts a later game

A tab is asleep while the browser has frozen it, or while it has gone to another address and can come Back. I saw both cases below each way, with DevTools' `Page.setWebLifecycleState` for the freezing. Each starts with nothing saved, on cup 1.

| | Three stars are erased | A new game is given up |
|-|-|-|
| In tab A | Lift the cup, with a yes. Press "Play it again", and leave the question open. | Press "Lift the cup", and leave the question open. |
| Then | Send tab A to `/icon.svg`. | The same. |
| In tab B | "Play it again", with a yes. Win with 1 3 / 1 2 4, for three stars. | Win with 1 3 / 1 2 4. "Play it again", with a yes. Ask about 3. |
| In tab A | Go Back. | Go Back. |
| The right answer | The question has gone, since its game has. replay.tests has the rule: "a question that was left open can't erase the game that another tab has begun since". | The question has gone. README.md: "The question is withdrawn if the game ends in another tab." |
| What it did | The old question is still open, over the new win. It says "this game will be erased", where a win's says "your stars for it". "Cover the dice" erases the three stars. | The old question is still open. "Show me the dice" ends the new game, with no stars. |

If tab A stays awake, both questions are withdrawn.

### For the owner to decide

An owner could have wanted any of these, but each can cost a player something.

1. **The advice approves dice that a clue rules out.** On cup 1, with no bar uncovered, 2 3 / 2 3 4 gets "Nothing that you've uncovered rules these dice out." Every hidden die has a 1, so dice that can't make 2 can't win. The guess costs 2 coins.
2. **"I've rubbed out 2 faces. Carry on from there." stays up after Undo has put them back.** On cup 5, carve 1 2 4 8 / 1 4 4 4, take a hint and undo it. She seems to say to carry on from the wrong dice, and guessing them costs 2 coins. Only "Those dice will do" is ever taken back.
3. **A save that's cut short loses every game without a word.** With its last five characters gone, a save with three stars on cup 1 opens as a first visit. The next move copies it to `dice-under-the-cup.unread`, but the page never mentions that copy or offers it back.
4. **A reload ends Undo.** Press "Clear" and reload, and the carving is gone for good. README.md names only leaving the cup and another tab's change.

### What I tried, and found right

- **Against a model of my own,** on the shelf and 80 random and daily cups: every bar, every twin, par (except on cups 11 and 12), 1,151 hints from random benches with their coins, and 90 failed guesses with their cards' descriptions.
- **Doing things twice:** double clicks and double taps on Guess, a hint, "Lift the cup", "Play it again" and "Next cup", at six screen sizes, and holding Enter on a hint. A double click can buy two hints, as the ticket says.
- **Saves and addresses:** two tabs that carve, hint, undo, lift and replay; coming Back to a bench that another tab changed; full storage, which gets a notice; negative and 64-bit seeds, odd dates, bad codes, and the daily cup in Honolulu.
- **The largest inputs:** three dice of 12 faces, and cup 12's 74 twins, from 320 to 910 wide. Nothing makes the page scroll sideways, though three-digit counts run together under the chart. "All cups" opens in 0.8 s with 1,000 unfinished cups.

I didn't try another browser or a screen reader.
