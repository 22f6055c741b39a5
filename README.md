# The Flattering Portrait Gallery

Anyone can be the best, if you weigh things just so. Well, almost anyone.

The gallery is a web page for friends who are arguing over the best suitor, pet or town. They give each contestant marks for three qualities, and a stained-glass triangle shows every way of weighting those qualities, in the color of whoever would win. So they can see who can be made the best, and whom no flattery can help.

## Start it and use it

You need Stet, and Node 22.15 or later. Run this in the project's folder, and open http://127.0.0.1:8080.

    stet run --watch

1. A first visit opens The Royal Suitors. Wit, Looks and Fortune each count for 33⅓%, and Dame Prudence wears the crown.
2. Click Baron Bullion. The weights glide to 13%, 12% and 75%, he takes the crown, and the placard under the portraits says "Baron Bullion is plainly the best".
3. Click Lord Dreary. The weights stay where they are, and the placard says "No flattery can help Lord Dreary", because "Lady Quill and Dame Prudence each have higher marks for all three qualities." It adds that he would need 10 for Wit, 10 for Looks or 9 for Fortune.

To weigh things yourself, drag across the glass or use the sliders, and the portraits will swell, change places and pull faces. **In fives** keeps drags, sliders and offers to multiples of 5%. **Scores** has the figures, and **Edit** changes the names, marks and pictures. **Friends** keeps each friend's weights and finds their compromise. **New contest** starts your own, and **Share** copies a link to it.

## What is proved, and what is only tested

A **balance** is one way of weighting the qualities, and is **round** if its weights are all multiples of 5%. A contestant's **territory** is every balance at which they're first or level for first, and is drawn as a **pane** of glass. A click on a portrait gets a **verdict**, which either **offers** a balance or names the rivals in the way. Those rivals may win only together, as a **blend** of their marks.

The proofs hold for every input, but cover only the calculations in site/src/rules. That the page gives those the right contest, balance or edit, and shows their answers faithfully, is only tested. So is every rule in the next section that this table doesn't call proved.

| Subject | This is proved | This is only tested |
|-|-|-|
| Weights | The three weights of any balance add up to exactly 100%. A weight that's set to one of its slider's stops is exactly that. In fives, the other two share the rest as the rules say, and rounding a balance finds the nearest round one, or leaves one that's round already. | Tests check where a drag lands, a slider's keys, which balance a proportion is taken from, and how the rest is shared in whole percentages. |
| Ranking | Everyone is ranked once, in order of exact score. A place is one more than the number who score higher, and is marked as tied just when someone else has that score. | Tests check how weights and scores are written, and the portraits' sizes. |
| Glass | Whoever has territory owns a pane, whose corners enclose exactly that territory. Nobody else ever has glass, and that includes anyone who is beaten on all three qualities. While a verdict about a blend is open, the glass is divided in the same way among just the rivals that it names. A pane that's found to be hidden gets one pin, and no other does. | Tests check the drawing and its colors, finding the hidden panes, placing pins and flags, that each pane can be seen, that nobody has two, and a territory's size. |
| Offers | A click always gets a verdict, and just those who have territory get an offer. No rival scores more there, and it has no tie that another balance would avoid. With "In fives" clear, it's in whole percentages if those can do the same. In fives, it's the round balance nearest that usual offer that can, or else is the usual offer. | Tests check that the usual offer is the one nearest the middle of the territory, and that the glide lands on it. |
| Rivals | If nothing is offered, then at every balance one of the named rivals is ahead, and "In fives" makes no difference to who they are. If any are better on all three qualities, just those are named. Otherwise each has territory, their blend wins on all three, and no smaller group of rivals with territory would do. | Tests check that the blend's recipe is a simple one, and who is said to be ahead at the present balance. |
| Advice | Raising one mark as far as the placard advises, or further, gives the contestant territory. Anything less doesn't. | Tests check the sentence that gives it. |
| The compromise | The amounts that friends give up are exact, everyone is placed once by them, and ties are marked. There's a compromise just when there are two or more friends, and reordering friends or contestants never changes it. For any rival, some friend gives up at least as much as anyone does for the compromise. No rival scores as high for every friend, and higher for one. A friend's favorites are just those who are first or level at their balance. | Tests check that the present balance plays no part, and the sentences, table and rosettes. |
| Edits | An edit changes just what it names. Removing takes just that contestant or friend, but never the last contestant, and adding brings one whenever there's room. A friend keeps exactly the balance that they're given. | Tests check that each control sends the right edit, and Undo and Redo. |
| Contests | Adding a contest changes no other, and deleting one loses no other. Saving a change replaces only the contest that was on show, even if another tab has opened a different one. A link reads back as the very contest that it was made from. | Tests check keeping contests in the browser, and all else about other tabs. |

Whenever a contest is edited, loaded or opened from a link, the page checks at run time that it has from 1 to 12 contestants, each with a color of their own, and at most 8 friends, each at a possible balance.

## The rules

### Scores and glass

- A balance is a ratio of whole numbers, and a score is the weighted average of three marks. Neither is rounded for show, so someone who is level for first only at 1 : 2 : 4 is offered 14 2/7%, 28 4/7% and 57 1/7%. The size of a territory is the one figure that's rounded.
- Those who are level share a place, as in 1, 2, 2, 4.
- A territory that's a point is drawn as a bead, and a line as a thread. "Beaten on all three" means strictly, so someone who matches the best mark for one quality has at least a bead in that corner. Those with the same marks share a pane, which shows each of their colors.
- A very thin pane is drawn wider than it is. If that would hide a small neighbor, the neighbor gets a pin, which is a label with its owner's name and a line back to it.
- The weights are beside the corners whenever the page is in one column, which is up to 860 pixels wide.

### Drags, sliders and "In fives"

- Drags and sliders move in whole percentages, or in fives while the box is ticked. A drag in fives goes to the round balance nearest the pointer. Of those that are equally near on the glass, it takes the one with most for the first quality, and then for the second.
- Ticking the box moves to the nearest round balance, as a drag there would. Clearing it moves nothing, and lets a glide finish. Neither changes a contest, a pane, a friend or the compromise.
- "Weigh them evenly", "Show", opening the page and opening a link give their exact balances, even in fives.
- When a slider sets one weight, the other two share the rest as near as they can to their proportion, or evenly if both are nothing. If two ways to share are as near, then in fives the earlier quality gets more. In whole percentages it's the one after the slider's, counting round from the third to the first, unless both were nothing, when it's the one before.
- A weight that's between two stops has its thumb on the nearer. In fives, an arrow key goes to the next five in its own direction.
- A slider goes to any stop that's picked, even the one that its thumb is on. Tabbing to it moves nothing.
- Scrolling never changes a mark or a weight. A finger on a slider sets nothing until it lifts, or has gone 10 pixels (up to 15, if the browser is slow to say). If it has then gone further across than up or down, it slides the thumb and doesn't scroll. Otherwise it only scrolls, wherever it goes next. A tap that stops the page coasting sets nothing.

### Offers and verdicts

- An offer puts its contestant first or level for first, with no tie that could be avoided. That outranks any rounding, so a win outright in awkward fractions is preferred to a tie in whole percentages.
- With "In fives" clear, the **usual offer** is in whole percentages if any do this, and is then the one of them nearest the middle of the territory. In fives, the offer is the round balance that does it nearest the usual offer, though the lead may be smaller. If there's none, the usual offer stands, and the placard says why.
- When the offer is a tie, the placard says that it's the best the contestant can do. If their territory is a line or a point, it adds that this is why their glass is a thread or a bead.
- A glide passes through whole percentages, and lands exactly on its offer. A drag, a slider or ticking "In fives" stops it and withdraws the offer, except that a slider which leaves a resting balance just where it was leaves the offer open.
- If any rivals beat someone on all three qualities, they're all named, but only on the wall and the placard, since they may have no territory themselves. Otherwise the page names a blend of two or three rivals, and divides the glass among just them while that verdict is open.
- A verdict sticks to the foot of the screen, and takes at most half of it. The page scrolls as little as it can to keep it off the portrait and plate that were just clicked or took the focus, on the wall or in Scores. It follows that portrait through a glide, unless the visitor scrolls. If both can't fit, the top of the portrait goes off the screen.
- When another contest is opened by any means, or another tab saves, a glide stops where it is and the verdict closes for good.

### Friends and the compromise

- Each friend has a name and an exact balance. Friends are part of the contest, so they're saved, shared, undone and redone with it, and none of that moves or rounds a balance. Nor does dragging, gliding or editing marks.
- "Add a friend" and "Take this balance" use the present balance, or a glide's destination. Taking the balance that a friend already has is nothing to undo. "Show" glides to theirs, and scrolls as little as it can to bring the whole glass into view.
- What a friend **gives up** for a contestant is their favorite's score less that contestant's, both at that friend's balance. With two or more friends, the **compromise** is the contestant whose largest amount given up is smallest. Those who are level are compared by their second largest amounts, and so on, and any who are still level are tied.
- The compromise wears a rosette, and needn't have territory. The crown, the ranking, the panes and verdicts take no notice of friends.
- The Friends tab has no placard. It names the compromise above the friends' rows, and has a table below them. That keeps the compromise's order, with ties in the contest's order, and can't be sorted. Every amount that's level for a row's largest stands out.
- Each friend has a flag on the glass, with their number and name, and a long name is cut short. The cross at the foot of its pole is the balance. The flag goes wherever it hides no other flag, pin or small pane, so it may shift when those do.
- A double press of a friend's "Remove" removes one friend. A click, tap or key at the same spot within half a second of the last is ignored, whoever's button is there by then.

### Names, typing and Undo

- A title or a name reads in the direction of its first letter, and leaves what's around it in order. One that's cut short loses its end. What's saved and shared is just what was typed.
- The Contests menu numbers repeated titles, as in "Pets (2)", and skips a number that another contest has in its own title.
- Undo takes back one visit to a field or a slider at a time, and ignores "In fives". It goes back only as far as the opening of the contest or another tab's last save, so it never puts back a version of a different contest.
- Ctrl+Z never puts what was typed or deleted in one contest or name into another. The keyboard's undo and redo reach a field's typing only until Undo or Redo replaces its text, another contest is opened, another tab saves, or a different friend moves into its row.

### Saving, links and other tabs

- Contests are saved in the browser. They outlast a crash, and come back a moment after the page next opens. Saves and links from earlier versions open too, with no friends if they had none.
- The browser remembers "In fives" for all contests. The balance isn't saved.
- A link holds its whole contest and a balance, but not "In fives", and nothing is sent to a server. A link whose friends differ from yours, even in their names or order, opens as another contest.
- All of a browser's tabs show the same contest and follow "In fives", but each keeps its own balance. A change or a deletion is refused, with a message, if another tab has just changed or deleted its contest.
- If the saved contests can't be read, a message says so until it's dismissed, and the page opens with the samples, or with what an earlier version saved. The text is set aside in the browser at the next save, and until then each reload shows the message. A page that's already open keeps the contests that it has.

## Limits

- A contest has from 1 to 12 contestants and up to 8 friends. A mark is a whole number from 0 to 10, and a name has up to 32 characters, of which an emoji takes two or more.
- An offer in fives isn't always the round balance nearest the usual offer, since that one may lose or tie, and a few aren't round at all.
- The rivals in a blend may not be the only ones in the way. Another group of the same size might do, and so might a smaller one that has someone with no territory in it.
- "Share" during a glide copies the passing balance, and not the offer.
- Merely opening another contest, even in another tab, ends Undo.
- If another tab opens a contest, further typing in this one goes to that contest.
- If two tabs save within a few milliseconds, one change may be lost with no message, since a browser has no lock on its storage.
- If the page is first opened by a link after a crash, the contests that come back may take the place of the link's, with no message. The link then has to be opened again.
- A damaged save takes every contest with it, and nothing offers back the text that was set aside.
- Stet's pages are experimental, and the gallery has been tried only in Chromium. Touch was emulated, and no real phone has been tried. The tap that stops a coasting page has no test, since a test tab doesn't coast.

## The code

    stet test           # runs the tests, some of them in Chromium
    stet test --scripts # also crashes a Chromium, and measures where names are drawn
    stet prove          # proves the claims
    stet release        # writes the site to site/dist

The program is in site/src, and a file's tests and styles are beside it.

- **rules/** has the plain functions and their claims. Begin with balance.stet, ranking.stet and territory.stet. Then verdict.stet reaches a verdict, offering.stet chooses the offer, and advice.stet finds the mark that's needed. The longer proofs are in rules/proofs/, where fences.stet has the geometry that shows why the searches for corners and for blends miss nothing.
- **state/** has the vars. The contests are in library.stet, Undo is in history.stet, and the balance, the verdict and "In fives" are in viewing.stet.
- **views/** has the page, and window.stet puts the glass together. Every slider is a `RangeField`, whose rules are in rules/slider.stet, and every field for a name is a `NameField`.
- **portraits/** has the paintings.

A name is shown through a `Label`. Use its `isolated()` among other words, and its `plain` in an attribute, or in an element that has `dir="auto"` or is a `<bdi>`.

Tests share their helpers through helpers.tests and rules/helpers.tests. Spec functions and the tests' slow models are kept apart from the code that they check, so don't merge them with it.

The page uses Stet's look, icons, tabs, menus, dialog, toasts, data_table and undo. It leaves out tooltips, since nearly every control has words on it, and a pane's name is an SVG title. The editor is a form of cards and not data_table's grid, so that a mark can be slid while the glass changes. The sliders are the browser's own, since range_slider has two thumbs, and extra/gestures is for a surface that never scrolls the page.
