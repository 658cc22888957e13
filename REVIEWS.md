# Reviews

## 2027-01-09, at 71e509b

One bug. All of this was done on the built page, in Chromium. Cells are (column, row), and figures are tonnes / hours / points. Each input starts on a new page: The Long Crossing, as forecast, at 7 m, with no margin.

### Bug: "Show route 25" shows route 63

**Input.** Wait for the searches to stop. Plot at Full through (10,14), (16,14), (19,9) and (27,7), and save it. It's 338.1 / 90 / 174.5, and its card says "Beaten by route 25 which saves 17.6 t and 148.8 pts." Press the card's "Show route 25".

**The right answer** is Route 25, at 320.5 / 90 / 25.7. The button names it, and it's how the adviser gets the route that beats hers. README.md has "Show" give "the one that was asked for" even in a tie.

**What the page did.** The chart and the panel settled on Route 63, at 292.9 / 96 / 31.4, with "Save this route" under it. That arrives six hours later than her own route, so it doesn't beat it. Only the number in the heading says that it's another route. A second press gave Route 25.

It's common. In "Routes found", 7 of the first page's 25 buttons gave another route, each as the first press on a new page: Show 4, 7, 13, 15, 24, 25 and 51. After "Chart the rest", all 306 buttons were right.

### For the owner to decide

README.md names the first three, so they aren't counted as bugs.

- **A crash can loosen the safety settings, with no warning.** I set the limit to 4 m and the margin to 12, saved a route, and killed the browser three seconds later. The route came back, but the page was at 7 m with no margin. Should the conditions outlast a crash as the routes do?
- **A route with no mark can be beatable.** Plot at Full to (8,7), at Cruise to (9,7), and at Full through (11,6), (18,6), (20,7) and (27,7). It's 356.7 / 81 / 248.4, and its card says "No route in the triangle beats it." The same track, with its one Cruise leg from (26,7) instead, is 354.4 / 81 / 230.5. Is the card's wording enough?
- **One damaged route hides every voyage's routes.** I took one letter out of one stored order, and all four routes, in two voyages, were gone from the shelves. The page said so until the next save. The old text stays in storage, but the page has no way to get at it.
- **"Take back" on a plot that's cut short drops steps that she can't see.** Plot at Full through (8,7), (12,7), (16,5), (17,5) and (19,7), and set the limit to 3 m. Two presses of "Take back" changed neither the figures nor the advice. Back at 7 m, the plot had lost its last two steps, and there's no Undo for that.

### What else I tried, and found right

- 36 random sets of conditions and balances, against a model and a search of my own that shared only the land and the weather with the page. The best cost, the figures, the highest waves, the safe range, the worst figures and the plan's sums all agreed, and so did the two that had no route.
- Opening and closing a route by mouse, keys and touch, over a plot, and where the limit rules it out. Double clicks on Open, Close, Discard and the corners, at three screen sizes.
- A ninth route, and removing all eight and undoing each. Full storage. Two crashes in a row, with two tabs opening after the first.
- 120 quick changes of limit and margin, and about 1,400 random steps in two tabs. Nothing panicked, and an open route's panel always had its card's figures.

I didn't try an older page's storage, or any other browser.
