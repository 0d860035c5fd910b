# Reviews

## 2027-01-08, after the rush was added (fbf03af)

I found three bugs in the page, and none in the rules of the game.

### What I tried
- **240 whole nights** of scripted play, with greedy tapping, holds, keys, drags, zooms, handing over to Musa and back, and lines of up to 3,628. Of the 117 rushes, 108 filled their order, the slowest in 16 seconds. The other nine ran out of time or meat. Nothing panicked, the cart never left the view in a rush, and no cloud waited over 1.7 seconds without a drag.
- **Musa alone in 547 more cities:** 501 to 980, and 67 with numbers over three billion. He won them all, and no customer was left stuck on the way to the line.
- **In Chromium:** keys after "Turn skewers" is disabled and while paused, a swipe that ends over a button, `?city=` with 0, 4294967295, -1 and abc, a better best from another tab, full storage, and windows from 320 to 960 wide. I didn't try a real phone or a real GPU.

### Bugs, worst first
1. **After one failed save, a later win isn't saved either, and nothing says so.**
   - *Input:* With no best saved and the browser's storage full, win city 5 alone with ₦1,793,200 (`win_city_5` in app.tests does it). The card rightly says "This browser couldn't save it." Free the storage, press "Play this city", win with the same takings, and reload.
   - *Right:* The browser can now save, and has no best for city 5, so it should keep this one. Failing that, the card should still say that the best isn't saved. README.md says that your best is kept in the browser, and that the card tells you when it can't be.
   - *Seen:* The second card says only "Your best in this city is ₦1,793,200." Nothing is stored, and after the reload city 5 has no best.
2. **On a phone that's 360 wide, a Rush button pushes the orders out of their panel.**
   - *Input:* Open `?city=10` at 360 by 640, press "Watch Musa, the apprentice", and wait for the night market's button, at about 10:38 pm.
   - *Right:* The orders stay in their panel and can be read, as they can at that width until the button shows. The ticket names only 390, which is fine, as is 375. But 360 is a common phone.
   - *Seen:* The rows stick out 12 px, so the button overlaps the takings, and the map covers the ends of the other orders' due times and "in line". At 320 wide they stick out 52 px. The map then covers those figures almost wholly, and the button covers the word "Takings".
3. **In a very small window, some buttons are off the screen, and the page can't be scrolled.**
   - *Input:* Play at 320 by 660. Or turn such a phone sideways, to 568 by 280, and win a night whose best can't be saved.
   - *Right:* Every button can be reached.
   - *Seen:* Upright, the pause button is past the right edge, and with it the help, "Start over" and "Next city". Sideways, both of the closing card's buttons are below the bottom edge. The card fits at 667 by 320 and at 360 by 560.

### For the owner to decide
- **Should "Rush" show when it can't fill the order?** The ticket's three conditions ask nothing about time or meat, and everyone ahead of the order's people is served first. In one night in city 10, the button showed with 898 in line and under two seconds to go. The rush sold about 100 sticks to other people, and was spent, with the order missed at 0. In city 31 it showed with 1,000 in line and 48 sticks left, and pressing it ended the night with the order at 5. The program follows the ticket here.
