# Reviews

## 2027-01-08, after the rush was added (fbf03af)

I found three bugs in the page, and none in the rules of the game.

### What I tried
- **240 whole nights** of scripted play, with greedy tapping, holds, keys, drags, zooms, handing over to Musa and back, and lines of up to 3,628. Of the 117 rushes, 108 filled their order, the slowest in 16 seconds. The other nine ran out of time or meat. Nothing panicked, the cart never left the view in a rush, and no cloud waited over 1.7 seconds without a drag.
- **Musa alone in 547 more cities:** 501 to 980, and 67 with numbers over three billion. He won them all, and no customer was left stuck on the way to the line.
- **In Chromium:** keys after "Turn skewers" is disabled and while paused, a swipe that ends over a button, `?city=` with 0, 4294967295, -1 and abc, a better best from another tab, full storage, and windows from 320 to 960 wide. I didn't try a real phone or a real GPU.

### Bugs, worst first
1. **After one failed save, a later win isn't saved either, and nothing says so.**
   - *Input:* With no best saved and the browser's storage full, win city 5 alone with ₦1,793,200 (`win_city_5` in app.tests does it). The card rightly says "This browser couldn't save it." Free the storage, press "Play this city", win with the same takings, and reload.
   - *Right:* The browser can now save, and has no best for city 5, so it should keep this one. Failing that, the card should still say that the best isn't saved. README.md says that your best is kept in the browser, and that the card tells you when it can't be.
   - *Seen:* The second card says only "Your best in this city is ₦1,793,200." Nothing is stored, and after the reload city 5 has no best.
2. **On a phone that's 360 wide, a Rush button pushes the orders out of their panel.**
   - *Input:* Open `?city=10` at 360 by 640, press "Watch Musa, the apprentice", and wait for the night market's button, at about 10:38 pm.
   - *Right:* The orders stay in their panel and can be read, as they can at that width until the button shows. The ticket names only 390, which is fine, as is 375. But 360 is a common phone.
   - *Seen:* The rows stick out 12 px, so the button overlaps the takings, and the map covers the ends of the other orders' due times and "in line". At 320 wide they stick out 52 px. The map then covers those figures almost wholly, and the button covers the word "Takings".
3. **In a very small window, some buttons are off the screen, and the page can't be scrolled.**
   - *Input:* Play at 320 by 660. Or turn such a phone sideways, to 568 by 280, and win a night whose best can't be saved.
   - *Right:* Every button can be reached.
   - *Seen:* Upright, the pause button is past the right edge, and with it the help, "Start over" and "Next city". Sideways, both of the closing card's buttons are below the bottom edge. The card fits at 667 by 320 and at 360 by 560.

### For the owner to decide
- **Should "Rush" show when it can't fill the order?** The ticket's three conditions ask nothing about time or meat, and everyone ahead of the order's people is served first. In one night in city 10, the button showed with 898 in line and under two seconds to go. The rush sold about 100 sticks to other people, and was spent, with the order missed at 0. In city 31 it showed with 1,000 in line and 48 sticks left, and pressing it ended the night with the order at 5. The program follows the ticket here.

## 2027-01-08, a second look (892e9cf)

I found two more bugs, one in how the line grows and one in the camera. The code hasn't changed since the review above, so its three still stand.

### What I tried
- **The ends of the beach,** in 520 scripted nights that marked the beach and then left the line to itself. No cloud waited over 2.5 seconds. In 120 replays I checked twice a second that the line had no gap, that no smoke was in it or in a building, and that the sticks and the customers added up. They always did.
- **Winding the line round the grill** for 15 seconds and letting go, 600 times in 20 cities, held and not. No cloud then waited over two seconds.
- **Pushing an empty cart** from mark to mark for most of a night in 120 cities, half of them among the buses. It never got stuck.
- **The camera** during long drags and with the bend keys kept down, and the signs in the view of the whole town in 100 cities, at a laptop's and a phone's size. Each order had its sign, and no sign was on another crowd's square.
- **In Chromium:** pausing with a finger down, losing the GPU while paused, a hidden tab, 24 cities in a row (memory didn't grow), a double click, and eleven windows from 412 by 915 to 3440 by 1440 with a Rush button showing. I didn't try a real phone or a real GPU.

### Bugs, worst first
1. **At either end of the beach, the line piles up against an edge that can't be seen, and strands the cart there.**
   - *Input:* Open `?city=6` and press "Light the coals". In "Whole town", drag the lantern to the beach beside the night market, and don't touch it again. Every three seconds, tap if fewer than 300 are in line, and a second later fan east, or west once the far side reads "Reached".
   - *Right:* The line turns aside at the edge of town, as it does at a building or the lagoon, and stays a line. SPEC.md has it as a wall that curls "like handwriting", and README.md says that each sale rolls the cart a step. The sand is drawn going on past the edge, so a player has no reason to steer clear of it.
   - *Seen:* The line runs north up the beach, stops dead on open sand, and everyone who joins stands in one heap. At 1:41 am, all 378 in line are in a patch of about 8 by 4 m, round the cart. Nearly 400 more sales leave the cart within 7 m of that spot, the customers dry up, and the night is lost at dawn with 518 sticks unsold.
   - *How often:* Played that way in cities 1 to 120, the cart reached the north or south edge in 119, and never again got 8 m from it. Of those nights, 82 were lost at dawn. The line can be led out again: Musa won all 119 when he was given the grill as it reached the edge. His own nights don't show the bug, since he keeps leading the line.
2. **Keeping a bend key down takes the lantern under the panels, and then out of the window.**
   - *Input:* Open `?city=4` at 960 by 600, and press "Watch Musa, the apprentice". At 11:00 pm, keep Shift+D down for three seconds. Don't zoom.
   - *Right:* The lantern stays in sight. README.md says of the cart that "the camera keeps it and the lantern out from under the panels", and someone who plays by the keys has no pointer to show where the tail is.
   - *Seen:* The line runs under the small map and off the right edge, and the lantern is nowhere in the window, so the player bends it blind. The camera catches up once the key is let go. Holding a bend key for five seconds, at 20, 40 or 60 seconds into Musa's night, took the lantern out of the window in six of cities 1 to 10.

### For the owner to decide
- **Should a double click on "Light the coals" start the night with the line held?** At 960 by 600, "Hold the line" appears under the middle of that button, and takes the second click. It lights up, but the advice only says to tap, and nothing is sold until it's pressed again. At 390 by 780 the second click turns a row of skewers.
