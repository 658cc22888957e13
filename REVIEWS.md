# Reviews

## 2027-01-09, at 71e509b

One bug. All of this was done on the built page, in Chromium. Cells are (column, row), and figures are tonnes / hours / points. Each input starts on a new page: The Long Crossing, as forecast, at 7 m, with no margin.

### Bug: "Show route 25" shows route 63

**Input.** Wait for the searches to stop. Plot at Full through (10,14), (16,14), (19,9) and (27,7), and save it. It's 338.1 / 90 / 174.5, and its card says "Beaten by route 25 which saves 17.6 t and 148.8 pts." Press the card's "Show route 25".

**The right answer** is Route 25, at 320.5 / 90 / 25.7. The button names it, and it's how the adviser gets the route that beats hers. README.md has "Show" give "the one that was asked for" even in a tie.

**What the page did.** The chart and the panel settled on Route 63, at 292.9 / 96 / 31.4, with "Save this route" under it. That arrives six hours later than her own route, so it doesn't beat it. Only the number in the heading says that it's another route. A second press gave Route 25.

It's common. In "Routes found", 7 of the first page's 25 buttons gave another route, each as the first press on a new page: Show 4, 7, 13, 15, 24, 25 and 51. After "Chart the rest", all 306 buttons were right.

### For the owner to decide

README.md names the first three, so they aren't counted as bugs.

- **A crash can loosen the safety settings, with no warning.** I set the limit to 4 m and the margin to 12, saved a route, and killed the browser three seconds later. The route came back, but the page was at 7 m with no margin. Should the conditions outlast a crash as the routes do?
- **A route with no mark can be beatable.** Plot at Full to (8,7), at Cruise to (9,7), and at Full through (11,6), (18,6), (20,7) and (27,7). It's 356.7 / 81 / 248.4, and its card says "No route in the triangle beats it." The same track, with its one Cruise leg from (26,7) instead, is 354.4 / 81 / 230.5. Is the card's wording enough?
- **One damaged route hides every voyage's routes.** I took one letter out of one stored order, and all four routes, in two voyages, were gone from the shelves. The page said so until the next save. The old text stays in storage, but the page has no way to get at it.
- **"Take back" on a plot that's cut short drops steps that she can't see.** Plot at Full through (8,7), (12,7), (16,5), (17,5) and (19,7), and set the limit to 3 m. Two presses of "Take back" changed neither the figures nor the advice. Back at 7 m, the plot had lost its last two steps, and there's no Undo for that.

### What else I tried, and found right

- 36 random sets of conditions and balances, against a model and a search of my own that shared only the land and the weather with the page. The best cost, the figures, the highest waves, the safe range, the worst figures and the plan's sums all agreed, and so did the two that had no route.
- Opening and closing a route by mouse, keys and touch, over a plot, and where the limit rules it out. Double clicks on Open, Close, Discard and the corners, at three screen sizes.
- A ninth route, and removing all eight and undoing each. Full storage. Two crashes in a row, with two tabs opening after the first.
- 120 quick changes of limit and margin, and about 1,400 random steps in two tabs. Nothing panicked, and an open route's panel always had its card's figures.

I didn't try an older page's storage, or any other browser.

## 2027-01-09, at bce2c56

A second review, of what the first didn't try. Two bugs, and both need the browser's storage to have been full. The page's own work is too small to fill it, so another page at the same origin would have to. I filled it with one long text in localStorage. All of this was done on the released page, in Chromium, and each input starts on a new page, as above.

### Bug 1: "Saved as B", with no warning, for a route that isn't stored

**Input.** Fill the storage. Save the Time corner. The page says "Your changes couldn't be saved on this device." Press Dismiss. A minute later, save the Fuel corner, and then reload.

**The right answer** is that the page says that the second save failed too. README.md has "If the browser's storage is full, the page says so", and rule 5 lets a route be lost only by the adviser's own choice. What she dismissed was about another route.

**What the page did.** The button said "Saved as B", with a tick, and card B was on the shelf at 123.7 / 159 / 128.8. No notice came in the 15 seconds that I waited. After the reload the shelf was empty. "Save and compare" is as silent after a Dismiss, though it does keep the plot.

### Bug 2: a tab goes on losing its saves after there's room again

**Input.** Open two tabs, and fill the storage. In the first, save the Time corner, which fails. Empty the storage of what filled it. In the second, save the Fuel corner. In the first, save the Calm corner, and then reload it.

**The right answer** is that the Calm route is stored, since there's room for it, and that both tabs have the Fuel route. README.md has saved routes "outlast a reload" and be "the same in every tab". With only one tab, the first save after there's room does store everything.

**What the page did.** The first tab said "Saved as B", and showed Time as A and Calm as B. The second showed only Fuel, also as A. After the reload there was only Fuel. Until that reload, none of the first tab's saves was stored, even once the second tab was closed. The first failure's notice stays up meanwhile, but if she has dismissed it there's no warning at all. The same happened when the second tab made the room, by removing two routes.

### For the owner to decide

- **Under a plot, the passage plan is another route's, and doesn't say so.** Plot the ticket's route B as far as port, at 380.1 / 82 / 236.3. The chart and the panel show only the plot, but "Passage plan" lists the five stages of the point's route, which is 338.6 / 84 / 53.4. Both begin with the same row. She could give the captain the wrong headings. Should the plan always name its route?
- **On a phone, "Show" leaves the chart out of sight.** At 390 by 664, after a "Show" in "Routes found", the chart ended 298 pixels above the screen, and two thirds of the triangle was off it too. The chart was also wholly hidden at 390 by 844, 320 by 568 and 667 by 375. "Open" brings it into view at all four. Should "Show" do the same?
- **A change of conditions can need the network.** I let the page load and search, made its server fail, and set the limit to 6 m. It said "The search couldn't be loaded. Reload the page to try again", and had no route. My server sent `Cache-Control: no-cache`. Should a page that has loaded go on working offline?

### What else I tried, and found right

- Real older pages, built from 6c9660d, e39d45f and d0fe021. All that they had stored was taken in. With the last two still open in a tab, a later step of a plot came across, a removed route stayed removed, and a margin wasn't overwritten.
- Six crashes with an older page's work in storage, including one with its plot still waiting, and three where the tab was closed within a second of opening again. Nothing was lost, and nothing came back.
- Charting the whole triangle in the browser, under 24 random sets of conditions. Two had no route, and the slowest took 24 seconds, for 502 routes. Every "Show" button then gave its own route and figures. That doesn't clear the first review's bug, which comes before the charting.
- 18 routes over the three oceans, an hour at a time. The ship was never drawn on the coast or in a marked cell, and was "In port" at the right hour. A plan of 50 stages was all there, and added up.
- A tab that's frozen, or left and reached again by Back, while another saves. Storage or IndexedDB denied from the start. Paging "Routes found" and then changing the limit.
- Double clicks and taps on Remove, Undo, "Plot your own" and "Save and compare". A drag that ends outside the triangle. Where the focus goes after Remove, Undo, Open and Close. A screen 320 pixels wide.

I didn't try any other browser, or a screen reader.
