# Reviews

## 2027-01-08, of 3261c17

Four small bugs, and none in the arithmetic.

### What was tried

All of it was on the built site, in Chromium.

- 514 random contests, many full of ties, with up to 12 contestants and 8 friends, against a separate exact model. It checked the plates, who owns glass, ticking "In fives", the compromise, and 6,638 clicks, half of them in fives. For each click it checked that an offer wins with no needless tie, or else that the named rivals shut the contestant out and the marks asked for are right. Nothing differed, and the slowest click took 0.14 s.
- Drags off each side of the glass, sliders by mouse and by keys, touch, "Show" on eight sizes of screen, and long names at the limits.
- Emoji, markup, blank and right-to-left names. Links from a site in a folder, a link cut short, and a menu of 43 contests.
- Double clicks, Undo, two tabs, Back, full storage, a save cut short, and killing the browser.

### Bugs, worst first

**1. A double click on a friend's "Remove" removes two friends.**
- Input: in Friends, add Ann, Bo and Cy at different balances. Double-click Ann's "Remove", with 60 to 300 ms between the clicks.
- Right: Bo and Cy are left. Nobody asked to remove Bo, and the same double click on a contestant in Edit removes just the one.
- Seen: only Cy is left, with no message. Undo brings Bo back, but after a reload his name and balance are gone for good.

**2. In fives, a slider can't be moved to the five that its thumb is on, except by an arrow key.**
- Input: drag to 2, 49, 49 and add a friend. Tick "In fives", and choose "Show". Drag Wit's thumb to the left end and past it, or press Home.
- Right: 0, 50, 50, as the left arrow gives. README.md says that a slider stops at multiples of 5%.
- Seen: the weights stay at 2, 49, 49. So do 98, 1, 1 after End or Page Up, and 33⅓ each after a click at 35 on Wit's slider.

**3. The marks that someone would need are scrambled if the qualities are in Arabic or Hebrew.**
- Input: in The Royal Suitors, rename the qualities `ذكاء`, `جمال` and `ثروة`, and click Sir Middling.
- Right: on the screen, "would need 7 for FIRST, 8 for SECOND or 8 for THIRD", with each mark beside its own quality.
- Seen: from left to right, "would need 7 for 8 ,FIRST for SECOND or 8 for THIRD". The second quality's mark sits against the first's name. The page's text is in the right order, so only a picture shows it.

**4. "Delete" does nothing, and says nothing, if another tab has changed the contest.**
- Input: open two tabs. In one, choose "Delete this contest", and leave its question open. In the other, change the title. Go back, and choose "Delete".
- Right: README.md says "A change is refused, with a message, if another tab has just changed or deleted its contest."
- Seen: the question closes and the contest stays, with no message.

### For the owner to decide

README.md names each of these, and each was seen.

- **An offer in fives isn't always the nearest round balance, as the ticket asks.** With marks of 4, 5, 6 against 1, 8, 10 and 7, 5, 1, the usual offer is 58, 4, 38. The nearest is 60, 5, 35, which loses, so the page offers 60, 0, 40. That keeps SPEC.md's rule. About 1 in 50 of the random offers in fives weren't round at all, and the placard said so each time.
- **A link that's opened just after a crash can show the wrong contest, with no message.** Make a contest, kill the browser two seconds later, and start it on a friend's link. The page ends up on your own contest, at the link's balance. The link's contest isn't in the menu, and the link has left the address bar. None of your own contests was lost.
- **A damaged save takes every contest with it.** With nine characters cut from its end, only the samples are left. The message says that the contests were "set aside", but nothing offers them back.
- **All tabs show one contest.** Leave the cursor in Lady Quill's name, and open a link in another tab. What you type next in the first tab renames a contestant in the link's contest.
- **Two tabs that save in the same millisecond lose a change, with no message.** That happened in 10 tries of 10, but it took a script.

## 2027-01-08, of c3074b1

Two more bugs, each of which changes a saved contest in a way that nobody asked for. The code is as it was for the review above, so its four still stand.

### What was tried

All of it was on the built site, in Chromium 156. Touch was emulated, and no real phone was tried.

- 200 random contests, with balances as fine as a link allows, against a separate exact model. It checked the weights, plates, portraits' sizes, 6,114 amounts given up, the compromise's order, ticking "In fives", sharing the link again, and the color of the glass at 30,000 points. Nothing differed, and all 200 were in the menu after a reload.
- Scrolling by touch, the keyboard's undo and redo, typing through an input method, and pasting past a name's limit.
- Storage that's blocked or cleared, Back after another tab's edit, 1,200 edits in a row, and a link after a crash on a slowed machine.
- Links with a query, a file name or a stray last character. Sorting Scores with names that look like numbers or dates.
- Plates at widths from 320 to 1280, a phone on its side, and forced colors.

### Bugs, worst first

**1. On a phone, scrolling the Edit tab changes marks.**
- Input: on a first visit at 390 by 800, with touch, open Edit. Put a finger near the right end of Baron Bullion's Wit slider, away from its thumb, and swipe straight up to scroll.
- Right: the page scrolls, and his Wit is still 3. The sliders fill much of the screen, and scrolling is the only way to reach most contestants, or Undo.
- Seen: the page scrolls, and his Wit is saved as 10, with no message. After a reload, he comes first at an even balance in place of Dame Prudence, and Undo can't take it back. Of 40 upward swipes from random spots among the cards, 22 changed a mark.
- The weights' sliders do it too. Click Baron Bullion, and scroll from the middle of Wit's slider. His 13, 12, 75 becomes 50, 7, 43, and the offer closes. A bare slider on an empty page does the same in this Chromium.

**2. Ctrl+Z puts text from one contest into another, or from one friend's name into another's.**
- Input: in The Royal Suitors, open Edit. Select the whole title, press Backspace, and type `Ann`. Open Best in Show from the Contests menu, and press Ctrl+Z.
- Right: Best in Show is unchanged. README.md says "Work on one contest never harms another", and that Undo goes back only as far as the opening of the contest.
- Seen: its title is saved as "Best in ShowThe Royal Suitors". Clearing the first quality or the first contestant's name, and typing nothing, gives "CuddlesWit" or "MarmaladeLady Quill" in the same way.
- With friends Ann and Bo, clear Ann's name, remove her, and press Ctrl+Z. Bo is saved as "BoAnn".
- Clear the title, choose "Undo", and press Ctrl+Z. The title is "The Royal SuitorsThe Royal Suitors".

### For the owner to decide

README.md allows each of these, and each was seen.

- **Looking at another contest, even in another tab, ends Undo.** Remove Lady Quill, which asks no question, and choose another contest in a second tab. Undo is then disabled in the first, though the second edited nothing.
- **"Share" during a glide copies a balance that nobody chose.** Click Baron Bullion, and at once choose "Share". The placard offers 13, 12, 75, and the link held 25, 25, 50. "Add a friend" uses the glide's destination.
