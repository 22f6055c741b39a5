# Reviews

## 2027-01-08, of 3261c17

Four small bugs, and none in the arithmetic.

### What was tried

All of it was on the built site, in Chromium.

- 514 random contests, many full of ties, with up to 12 contestants and 8 friends, against a separate exact model. It checked the plates, who owns glass, ticking "In fives", the compromise, and 6,638 clicks, half of them in fives. For each click it checked that an offer wins with no needless tie, or else that the named rivals shut the contestant out and the marks asked for are right. Nothing differed, and the slowest click took 0.14 s.
- Drags off each side of the glass, sliders by mouse and by keys, touch, "Show" on eight sizes of screen, and long names at the limits.
- Emoji, markup, blank and right-to-left names. Links from a site in a folder, a link cut short, and a menu of 43 contests.
- Double clicks, Undo, two tabs, Back, full storage, a save cut short, and killing the browser.

### Bugs, worst first

**1. A double click on a friend's "Remove" removes two friends.**
- Input: in Friends, add Ann, Bo and Cy at different balances. Double-click Ann's "Remove", with 60 to 300 ms between the clicks.
- Right: Bo and Cy are left. Nobody asked to remove Bo, and the same double click on a contestant in Edit removes just the one.
- Seen: only Cy is left, with no message. Undo brings Bo back, but after a reload his name and balance are gone for good.

**2. In fives, a slider can't be moved to the five that its thumb is on, except by an arrow key.**
- Input: drag to 2, 49, 49 and add a friend. Tick "In fives", and choose "Show". Drag Wit's thumb to the left end and past it, or press Home.
- Right: 0, 50, 50, as the left arrow gives. README.md says that a slider stops at multiples of 5%.
- Seen: the weights stay at 2, 49, 49. So do 98, 1, 1 after End or Page Up, and 33⅓ each after a click at 35 on Wit's slider.

**3. The marks that someone would need are scrambled if the qualities are in Arabic or Hebrew.**
- Input: in The Royal Suitors, rename the qualities `ذكاء`, `جمال` and `ثروة`, and click Sir Middling.
- Right: on the screen, "would need 7 for FIRST, 8 for SECOND or 8 for THIRD", with each mark beside its own quality.
- Seen: from left to right, "would need 7 for 8 ,FIRST for SECOND or 8 for THIRD". The second quality's mark sits against the first's name. The page's text is in the right order, so only a picture shows it.

**4. "Delete" does nothing, and says nothing, if another tab has changed the contest.**
- Input: open two tabs. In one, choose "Delete this contest", and leave its question open. In the other, change the title. Go back, and choose "Delete".
- Right: README.md says "A change is refused, with a message, if another tab has just changed or deleted its contest."
- Seen: the question closes and the contest stays, with no message.

### For the owner to decide

README.md names each of these, and each was seen.

- **An offer in fives isn't always the nearest round balance, as the ticket asks.** With marks of 4, 5, 6 against 1, 8, 10 and 7, 5, 1, the usual offer is 58, 4, 38. The nearest is 60, 5, 35, which loses, so the page offers 60, 0, 40. That keeps SPEC.md's rule. About 1 in 50 of the random offers in fives weren't round at all, and the placard said so each time.
- **A link that's opened just after a crash can show the wrong contest, with no message.** Make a contest, kill the browser two seconds later, and start it on a friend's link. The page ends up on your own contest, at the link's balance. The link's contest isn't in the menu, and the link has left the address bar. None of your own contests was lost.
- **A damaged save takes every contest with it.** With nine characters cut from its end, only the samples are left. The message says that the contests were "set aside", but nothing offers them back.
- **All tabs show one contest.** Leave the cursor in Lady Quill's name, and open a link in another tab. What you type next in the first tab renames a contestant in the link's contest.
- **Two tabs that save in the same millisecond lose a change, with no message.** That happened in 10 tries of 10, but it took a script.
