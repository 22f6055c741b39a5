# The Flattering Portrait Gallery

Anyone can be the best, if you weigh things just so. Well, almost anyone.

Give some suitors, pets or towns marks for three qualities. A stained-glass triangle then shows every way of weighting those qualities, in the color of whoever would win.

- **Drag across the glass,** or use the sliders. The portraits swell, change places and pull faces.
- **In fives** keeps drags, sliders and offers to multiples of 5%.
- **Click a portrait** to glide to a balance that flatters it. If there's none, you see the rivals in the way, why one of them is always ahead, and what mark would change that.
- **Scores** has the figures, and **Edit** changes the names, marks and pictures.
- **Friends** keeps each friend's balance, flags it on the glass, and finds the compromise, who wears a rosette on the wall.
- **New contest** starts your own, and **Share** copies a link to the contest at its present balance.

It's written in Stet, whose pages are experimental, and it has been tried only in Chromium. These need Node 22.15 or later.

    stet run --watch    # serves it at http://127.0.0.1:8080
    stet test           # runs the tests, some of them in Chromium
    stet test --scripts # also crashes a Chromium, and measures where names are drawn
    stet prove          # proves the claims
    stet release        # writes the site to site/dist

## The rules that it keeps

A balance is a ratio of whole numbers, and a score is the weighted average of three marks. Neither is ever rounded, even for show. Someone who is level for first only at 1 : 2 : 4 gets a bead of glass there, and is offered 14 2/7%, 28 4/7% and 57 1/7%.

A contestant's **territory** is every balance at which they're first or level for first, and is drawn as a **pane** of glass. A click on a portrait gets a **verdict**, which either offers a balance or names the rivals in the way. Those rivals may win only together, as a **blend** of their marks.

Every proof in this README is of the calculations in rules/. That the page gives them the right contest, balance or edit, and shows their answers faithfully, is only tested.

| Rule | Proved | Only tested |
|-|-|-|
| Weights always add up to the same whole. | The three weights of any balance add up to exactly 100%. | Writing them out, and where a drag puts them. |
| Rankings use exact scores, with ties shown. | Everyone is ranked once, in order. A place is one more than the number who score higher, as in 1, 2, 2, 4. It's marked as tied just when someone else has that score. | Writing out the scores, the plates, the table, and the portraits' sizes. |
| The offered balance really puts its contestant first, or level for first. | No rival scores more there, and it has no tie that another balance would avoid. With "In fives" clear, it's in whole percentages if those can do the same. | That it's the one nearest the middle of the territory, that the glide lands on it, and the sentences that explain a tie. |
| Someone who is never first or level for first never has glass. That includes anyone who is beaten on all three qualities. | They own no pane, whichever verdict is open, if any. | That the page draws just those panes, in their owners' colors. |
| Whoever is first somewhere has territory. | They own a pane, whose corners enclose exactly their territory. While a verdict about a blend is open, the glass is divided in the same way among just the rivals that it names. A pane that's found to be hidden by a very thin one gets one pin with its owner's name, and no other pane does. | Drawing the panes from their corners, finding the hidden ones and placing their pins. That each pane can be seen, that nobody has two, that a shared pane shows each owner's color, and a territory's size. |
| A click always gets a verdict. | The search always ends, without an error. It offers a balance to just those who have territory. | Putting the verdict into words, and showing it without covering the portrait. |
| The right rivals are named. | If no balance is offered, then at every balance one of the rivals who are named is ahead. If any are better on all three qualities, just those are named. Otherwise each has territory, their blend wins on all three, and no smaller group of rivals with territory would do. | That the blend's recipe is a simple one, and who is said to be ahead at the present balance. |
| The mark that it would take to have a chance is right. | Raising that one mark so far, or further, gives the contestant territory. Anything less doesn't. | The sentence that gives it. |
| An edit makes its own change, and no other. | It changes just the title, kind of pictures, quality, name, picture or mark that it names. Removing takes just that contestant, unless they're the last. Adding brings one whenever there's room. | That each control sends the right edit. |
| Work on one contest never harms another. | Adding a contest changes no other, and deleting one loses no other. Saving a change replaces only the contest that was on show, even if another tab has opened a different one. | Undo and Redo, including that they never put back a version of a different contest. Keeping contests in the browser, and that a glide or a verdict ends with its contest. |

That a contest has from 1 to 12 contestants, each with a color of their own, is checked at run time, whenever one is edited, loaded or opened from a link.

## Friends and the compromise

A contest has up to 8 friends, each with a name and an exact balance. They're part of the contest, so they're saved, shared, undone and redone with it. Earlier saves and links open with none.

What a friend **gives up** for a contestant is their favorite's score less that contestant's, both at that friend's balance. With two or more friends, the **compromise** is the contestant whose largest amount given up is smallest. Those who are level are compared by their second largest amounts, then their third, and so on, and any who are still level are tied. The compromise needn't have territory. The crown, the ranking, the glass and verdicts take no notice of friends.

| Rule | Proved | Only tested |
|-|-|-|
| The compromise is ranked by exact amounts. | Each amount is a favorite's score less the contestant's, and amounts are compared with no error, however fine the balances. Everyone is placed once, in order, by their amounts from the largest down, and is marked as tied just when another has the same ones. With two or more friends, the compromise is just those in first place, and there's always one. With fewer, there's none. A friend's favorites are just those who are first or level at their balance. | The sentences and the amount that they quote, the order of names in a tie, the table and which amounts stand out in it, the rosettes and each friend's row. |
| For any rival, some friend gives up at least as much as anyone does for the compromise. No rival scores as high for every friend, and higher for one. | Both, for everyone who is tied for the compromise. | |
| Neither the order of friends or contestants nor the present balance changes who the compromise is. | Any reordering of either leaves the same compromise. | That the page works it out from the marks and the friends' balances alone. |
| Dragging, gliding, editing marks, saving and sharing never move or round a friend's balance. | No edit to the rest of a contest changes a friend. "Add a friend" and "Take this balance" keep exactly the balance that they're given, and move nobody else. A link reads back as the very contest that it was made from. | Dragging, gliding, saving, Undo and Redo, which balance the buttons hand over, and the flags. |

That a contest has at most 8 friends, each at a possible balance, is checked at run time, whenever one is loaded or opened from a link.

## In fives

A balance is **round** if all three weights are multiples of 5%. The **nearest** is the closest on the glass. Of equally close ones, it's the one with most for the first quality, and then for the second.

Ticking "In fives" moves the balance to the nearest round one, as a drag there would, and clearing it moves nothing. Neither changes a contest, a pane, a friend's balance or the compromise. The browser remembers the box for all contests. It isn't in links, and Undo ignores it. While it's ticked:

- A drag goes to the round balance nearest the pointer.
- A slider stops at multiples of 5%. The other two weights share the rest in fives, as near as they can to their proportion, and the earlier quality gets more if that's level.
- A click on a portrait takes its **usual offer**, the one that it gets with the box clear, to the nearest round balance.
- "Weigh them evenly", "Show", opening the page and opening a link still give their exact balances.

**An offer is never rounded into a loss, or into a tie that could be avoided.** The nearest round balance can be on a rival's glass, or on the border, and there the older rules for offers outrank rounding. The offer is then the nearest round balance that has no such loss or tie. If there's none, it's the usual offer, and the placard says why it isn't in fives.

| Rule | Proved | Only tested |
|-|-|-|
| The nearest round balance is the right one. | For any balance, the one that's found is round, none is closer on an equilateral triangle, and a tie goes by the first quality and then the second. A round balance stays where it is. | That a drag lands on the round balance nearest the pointer, on the glass or off it, and that ticking the box goes where it should. |
| A slider shares the rest in fives. | A weight that's set to a multiple of 5% is exactly that. The other two are multiples of 5%, as near as they can be to their proportion, and the earlier gets more if that's level. | The slider's stops and keys, and which balance the proportion is taken from. |
| An offer in fives still puts its contestant first, or level for first. | Just the same contestants get one, and every other verdict is unchanged. No rival scores more there, and none is level who needn't be, though the lead may be smaller. Of such round balances, it's the nearest to the usual offer. If there's none, it's the usual offer. | That the glide lands on it, and the placard. |
| The box changes nothing else. | | That drags, sliders and clicks are as before while it's clear, that it leaves contests, panes, friends and the compromise alone, and saving, links and Undo. |

## Changing only what was meant

**Scrolling never changes a contest or the balance.** A finger on a slider sets nothing until it lifts, or has gone 10 pixels (up to 15, if the browser is slow to say). If it has then gone further across than up or down, it slides the thumb and doesn't scroll. Otherwise it only scrolls, wherever it goes next. A tap that stops the page coasting sets nothing.

**A slider goes to any stop that's picked,** even the one that its thumb is on, and the other weights share the rest as usual. If that leaves the balance just where it was, an offer stays open. Tabbing to a slider moves nothing.

**What's typed or deleted in one contest, or in one name, never turns up in another.** The keyboard's undo and redo reach a field's typing only until Undo or Redo replaces its text, another contest is opened, another tab saves, or a different friend moves into its row.

**A double press of a friend's "Remove" removes one friend.** A second click, tap or key at the same spot within half a second is ignored, whoever's button is there by then.

**A title or a name reads in its own direction,** which is that of its first letter, and leaves what's around it in order. One that's cut short loses its end. What's saved and shared is just what was typed.

These five rules are only tested, and none is proved. Touch is emulated, and no real phone has been tried. The tap that stops a coasting page has no test, since a test tab doesn't coast.

## What the brief left open

- A mark is a whole number from 0 to 10. A contest has from 1 to 12 contestants.
- "Beaten on all three" means strictly. Someone who matches the best mark for one quality is level in that corner, and gets a bead there. Those with the same marks share a pane.
- With "In fives" clear, drags and sliders move in whole percentages. An offer has no tie that could be avoided. It's in whole percentages too, if any of those has no such tie, and is then the one of them nearest the middle of the territory. So a win outright in awkward fractions is preferred to a tie in whole percentages.
- With "In fives" ticked, a weight can still be between two fives. Its thumb is then on the nearer, and an arrow key goes to the next five in its own direction. Two weights of nothing share the rest evenly. A glide passes through whole percentages on its way.
- Ticking the box stops a glide and withdraws its offer, as a drag does. Clearing it lets a glide finish. Other open tabs follow the box, and keep their own balances.
- When the offer is a tie, the placard says that it's the best the contestant can do. If their territory is a line or a point, it adds that this is why their glass is a thread or a bead.
- If any rivals beat someone on all three qualities, they're all named. Otherwise the page names two or three rivals who shut them out together. Each of those has territory, and no smaller group of rivals with territory would do. Another group of the same size might, and so might a smaller one that has someone with no territory in it.
- While a verdict about a blend is open, the glass is divided among just the rivals that it names. Those who beat someone on all three qualities are named on the wall and the placard alone, since they may have no territory themselves.
- A verdict sticks to the foot of the screen, and takes at most half of it. While one is open, the page scrolls as little as it can to keep it off the portrait and plate that were just clicked or took the focus, on the wall or in Scores. It follows that portrait through a glide, unless the visitor scrolls. If both can't fit, the top of the portrait goes off the screen.
- When another contest is opened, by any means, a glide stops where it is and the verdict closes for good. Another tab's edit to the open contest does the same. A link sets its own balance.
- The size of a territory is the one figure that's rounded. A very thin one is drawn wider than it is, so that it can be seen. If that would hide a small neighbor, the neighbor gets a pin: a label with its owner's name, and a line back to it.
- During a glide, adding a friend or taking a balance uses the glide's destination. A friend's balance is kept in its lowest terms, so taking the one that they already have is nothing to undo.
- A flag has its friend's number and name, and a long name is cut short. The cross at the foot of its pole is the balance. The flag itself goes wherever it hides no other flag, pin or small pane, so it may shift when those do.
- The Friends tab has no placard, since it has no portraits to click. Its table keeps the compromise's order, with ties in the contest's order, and can't be sorted. Every amount that's level for a row's largest stands out.
- The sentences that name the compromise are above the friends' rows, and its table is below them. "Show" scrolls as little as it can to bring the whole glass into view, on a screen of any size.
- A link whose friends differ from yours, even in their names or order, opens as another contest. The Contests menu numbers repeated titles, as in "Pets (2)", and skips a number that another contest has in its own title.
- The weights are beside the corners whenever the page is in one column, which is up to 860 pixels wide.
- Contests are saved in the browser, and all of its tabs show the same one. A link holds its whole contest, so nothing is sent to a server. A change is refused, with a message, if another tab has just changed or deleted its contest. A browser has no lock on its storage, so if two tabs save within a few milliseconds, one change may be lost.
- Contests outlast a crash of the browser, and come back a moment after the page next opens. If that's by a link, they may take the place of the link's contest, and the link then has to be opened again. The balance isn't saved.
- If the saved contests can't be read, a message says so until it's dismissed, and the page opens with the samples, or with what an earlier version of it saved. The text is set aside in the browser at the next save, and until then each reload shows the message. Nothing offers it back. A page that's already open keeps the contests that it has.
- Undo takes back one visit to a field or a slider at a time. It goes back only as far as the opening of the contest, or another tab's last change.

## The code

In site/src, rules/ has the plain functions and their claims, state/ has the vars, views/ has the page, and portraits/ has the paintings. Begin with rules/balance.stet, ranking.stet, territory.stet, verdict.stet, compromise.stet and fives.stet. The longer proofs are in rules/proofs/, where fences.stet has the geometry that shows why the searches for corners and for blends miss nothing.

Every slider is a `RangeField`, and every field for a name is a `NameField`. A name that's shown among other words goes through `direction.isolated`, and one that's by itself has `dir="auto"` or a `<bdi>`.

The page uses Stet's look, icons, tabs, menus, dialog, toasts, data_table and undo. It leaves out tooltips, since nearly every control has words on it, and a pane's name is an SVG title. The editor is a form of cards and not data_table's grid, so that a mark can be slid while the glass changes. The sliders are the browser's own, since range_slider has two thumbs, and extra/gestures is for a surface that never scrolls the page.
