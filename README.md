# The Flattering Portrait Gallery

Anyone can be the best, if you weigh things just so. Well, almost anyone.

Give some suitors, pets or towns marks for three qualities. A stained-glass triangle then shows every way of weighting those qualities, in the color of whoever would win.

- **Drag across the glass,** or use the sliders. The portraits swell, change places and pull faces.
- **Click a portrait** to glide to a balance that flatters it. If there's none, you see the rivals in the way, why one of them is always ahead, and what mark would change that.
- **Scores** has the figures, and **Edit** changes the names, marks and pictures.
- **New contest** starts your own, and **Share** copies a link to the contest at its present balance.

It's written in Stet, whose pages are experimental, and it has been tried only in Chromium. These need Node 22.15 or later.

    stet run --watch    # serves it at http://127.0.0.1:8080
    stet test           # runs the tests, some of them in Chromium
    stet prove          # proves the claims
    stet release        # writes the site to site/dist

## The rules that it keeps

A balance is a ratio of whole numbers, and a score is the weighted average of three marks. Neither is ever rounded, even for show. Someone who is level for first only at 1 : 2 : 4 gets a bead of glass there, and is offered 14 2/7%, 28 4/7% and 57 1/7%.

| Rule | Proved | Only tested |
|-|-|-|
| Weights always add up to the same whole. | The three weights of any balance add up to exactly 100%. | Writing them out, and where a drag puts them. |
| Rankings use exact scores, with ties shown. | Everyone is ranked once, in order. A higher score has a better place, and equal scores share one. A place is marked as tied just when someone else has that score. | The plates, the table, and the portraits' sizes. |
| The offered balance really puts its contestant first, or level for first. | No rival scores more at an offered balance. | That the glide lands on it, and that it's a win outright where there can be one. |
| Someone who is beaten on all three qualities never gets territory. | Their territory has no corners. Anyone is first or level at each of their corners, and between any two balances where they are. | That no corner is missed, so that the panes fill the triangle, and the drawing of them. |
| Nobody is turned away who could be helped. | If no balance is offered, then at every balance one of the rivals who are named is ahead. | That a blend of rivals has no needless member, and the mark that it would take to have a chance. |

The searches for a balance and for a blend of rivals check their own answers on every call, and the proofs of the third and fifth rules rest on those checks. If both searches found nothing, the click would end in an error. The minimax theorem says that one always has an answer, but that this code finds it is only tested, on thousands of contests.

It's also proved that adding a contest to the saved ones changes none of the others. The rest of editing, undo, saving and links is only tested. No test reaches the box that shows a link when the browser won't copy it.

## What the brief left open

- A mark is a whole number from 0 to 10. A contest has from 1 to 12 contestants.
- "Beaten on all three" means strictly. Someone who matches the best mark for one quality is level in that corner, and gets a bead there. Those with the same marks share a pane.
- Drags and sliders move in whole percentages. An offer has no tie that could be avoided. It's in whole percentages too, if any of those has no such tie, and is then the one of them nearest the middle of the territory. So a win outright in awkward fractions is preferred to a tie in whole percentages.
- If any rivals beat someone on all three qualities, they're all named. Otherwise the page names two or three rivals who shut them out together. Each of those has territory, and no smaller group of rivals with territory would do. Another group of the same size might, and so might a smaller one that has someone with no territory in it. While that verdict is open, the glass is divided among just those rivals.
- The size of a territory is the one figure that's rounded. A very thin one is drawn wider than it is, so that it can be seen.
- Contests are saved in the browser, and all of its tabs show the same one. A link holds its whole contest, so nothing is sent to a server. Undo goes back only as far as the opening of the contest, or another tab's last change.

## The code

In site/src, rules/ has the plain functions and their claims, state/ has the vars, views/ has the page, and portraits/ has the paintings. Begin with rules/balance.stet, ranking.stet, territory.stet and verdict.stet.

The page uses Stet's look, icons, tabs, menus, dialog, toasts, data_table and undo. It leaves out tooltips, since nearly every control has words on it, and a pane's name is an SVG title. The editor is a form of cards and not data_table's grid, so that a mark can be slid while the glass changes.
