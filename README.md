# Follow the Suya Smoke

You run one suya grill in a Nigerian city where thirty thousand people are out for the night. Whoever smells your smoke joins the line, and the line is a wall that steers the smoke. Each sale rolls your cart one step up the line and leaves a lamplit stroke behind it. You have 3,000 sticks and eight minutes, from 10 pm to dawn, to reach the beach in the east and sell out.

- **Tap** to turn a row of skewers, which releases a cloud. Each of the three rows then needs nine seconds. People in line step clear of the grill, so no cloud waits more than three seconds at a stretch, unless you're dragging the line across the grill or buildings leave no room to step aside. Then it waits, none of it is lost, and the page says why.
- **Swipe** to fan a gust from the grill. Start anywhere but on the lantern or its mark. The keys fan four ways, at one strength.
- **Drag the green lantern** at the tail to bend the line. It grows toward where you let go, and with nobody in line the cart creeps there without curling, and stops about three meters short. A customer may have a long chase while you keep dragging the tail away.
- **Hold the line** to stop serving and keep your wall. People wait from 45 to 90 seconds, and have a red flag over them for the last ten. A long line is served faster than a short one.
- Scroll or pinch to zoom. The pause button lists the keys, which can make each of these moves, and `?city=7` in the address picks a city.

The page opens with Musa, the apprentice, at the grill. Any move of yours takes over from him. The cart has a white ring round it, and the camera keeps it and the lantern out from under the panels, also while a bend key is kept down. You can lose sight of the lantern by zooming in, or in a drag with the pointer, for which the camera slows.

The far side is reached when the cart's counter gets to the beach. The line's tail getting there isn't enough. Selling out short of the beach ends the night as a loss, and wasting meat by dragging is a fair way to lose. A wall closes each end of the beach, and the line turns aside there as it does at a building. It doesn't loop within 19 m of the north or south edge, and takes up its curls again as it comes away.

**Orders.** Three crowds each order 150 sticks, due at different times up to 4 am. The city's number settles them, and picks three that the cart has the meat and the time to call on. None is the westernmost crowd, and one at least is the bus park, the wedding or the football. A sale counts if the buyer is of that crowd and the clock is short of the due time. An order is missed if its time comes or the night ends first, which costs nothing. Each has a number, by which it's marked on the small map and on its crowd's sign, with ✓ once it's filled and ✕ once it's missed.

**Rush.** Once a night, you can rush an open order, if its count and its people in line come to 150 or more and there are at most 1,000 in line. It then has a "Rush" button, which the key with its number also presses. Otherwise that key does nothing. Nobody jumps the queue: the whole line is served in its order, at up to 60 people a second, so anyone who's ahead of the order's people buys a stick too. These are ordinary sales, and no patience or due time changes. The rush ends when its order is filled or missed, when you hold the line, or after 20 seconds, and it's spent even if it fails. Meanwhile the order reads "Rushing", and the camera keeps the cart in view. Rushing lifts a hold and takes over from Musa. He never rushes, and if you hand back to him during yours, he starts no funnel until it's over. A night with a rush can still be your best.

**Takings.** You earn ₦500 a stick and ₦100,000 for each filled order, and pay ₦200 to each person whose patience runs out while you have meat. They stop changing when the night ends, so nobody is paid who gives up in the very tick of the last sale or of dawn. "Gone home" counts everyone who left unserved, paid or not.

**Your best** takings for each city are kept in the browser. Only a won night in which Musa made no move counts, and a tie isn't a new best. He moves as soon as the page opens, so press "Light the coals" or "Start over" for a night of your own. Each win of your own saves your bests again, even if it only ties or falls short. Whenever the closing card shows a best that isn't saved, it says so.

**Musa** goes for the orders. Where a crowd that has one is round a corner, he may hold service and bend the line to funnel smoke to it, once a night, and a caption says so. He first takes four seconds to play it through in his head, and drops the idea unless it would lure many more. If you take over just then, he lets go of the line and service resumes.

It's written in Stet, and needs a browser that has WebGPU. Every button can be reached, and every order read, in a window from 320 by 560 upright, or from 568 by 280 sideways. The help scrolls.

    stet run      # serves it at http://127.0.0.1:8080
    stet prove
    stet test
    stet build slow/sell_out.stet -o tmp/sell_out && tmp/sell_out    # plays 1,000 nights, in about twenty minutes
    stet build slow/aimless.stet -o tmp/aimless && tmp/aimless       # plays 60 without aiming, in about one

The figures below for 500 cities, 167 nights and a thousand nights are from the last whole run of slow/sell_out.stet, in which the line didn't yet turn at the beach's ends.

## Its rules

The game advances in ticks, sixty to a second of its own clock. The proofs cover each tick (`Night.step`) and each of the player's moves, none of which can change the smoke, the crowd or the line between ticks. They don't rule out a crash or an endless loop. None covers the picture, the controls, the figures on the page, or whether a night is called a win.

The cart has two ends: the *grill*, where smoke rises, and the *counter*, where people are served. "Half a meter" means up to that much east or west, and up to that much north or south.

**People join only when smoke reaches them.**
- *Proved:* A person becomes a customer exactly when they first take a breath in a square meter that has a wisp of smoke in it. Each customer is either on their way to the line or has joined it, just once, and nobody else ever joins.
- *Only tested:* Turning the skewers makes smoke and nothing else does, everyone breathes five times a second, strollers are where their walk has taken them, and each customer does get to the tail.

**They're served strictly in order.**
- *Proved:* People join at the back, a sale goes to whoever is at the front, and nobody who's waiting has been passed over. Nothing is sold while the line is held, or from dawn on. Each person has from 45 to 90 seconds of patience, and goes home unserved exactly when that or the meat runs out. The sticks that are sold and left always add up to 3,000, and everyone who joined is waiting, served or gone home. Outside a rush, a sale is followed by a wait of 32 ticks, less one for every four people in line, and never under six.

**Smoke never passes through a building or a tightly packed line.**
- *Proved of the smoke:* Every wisp starts at the grill, and moves at most half a meter in a tick. No part of its move is in a building or within half a meter of anyone in line, so it can't get between two people who stand within half a meter of each other. A wisp that the line steps onto is put out.
- *Proved of the line:* It never has a gap, even for a tick, whoever leaves and however it's dragged. Everyone in it is on open ground, within half a meter of the person in front or of the counter. When someone goes home, those behind step up a place at once. No place in the line moves over half a meter in a tick, and nor does the counter from one stop to the next.
- *Checked as each night begins:* The grill and the counter start on open ground. The proofs rest on that, and the night doesn't start if it's false.
- *Only tested:* The line shelters from the breeze and the fan, and funnels smoke round a corner.

**People in line step clear of the grill,** whether or not service is held. Someone is on it if they're within half a meter of the square meter that its smoke rises from.
- *Proved:* Stepping aside breaks none of the rules above about serving, the line or the smoke.
- *Only tested:* That they do step aside, and the limit of three seconds. In slow/sell_out.stet's thousand nights, no cloud waits a whole second unless the tail is being dragged. On open ground, anyone over 10 m along the line from the grill moves less than a meter. Where the only way round is past a building's corner, the line behind may have to step up further. A drag that's too gentle to move the line at the grill leaves it free to step aside. Where the trail doubles back, the grill moves along it to keep out from under the counter, which the first in line can't leave. In a rush it lingers while people step off it, and then catches up with the counter, which it never trails by over 12 m.

**A line that's left to itself never piles up against the edge of town.**
- *Only tested:* However the line comes to an end of the beach, no hundred people in a row there are all within 10 m of the first, and it comes away again. In cities 1 to 40, a player who marks the beach and then only taps and fans never has a line of 100 or more that's all within 10 m of the counter.

**Every city can be sold out.**
- *Proved:* For every seed, the city has 30,000 people, which is more than there are sticks, and the spot where each stands or starts their stroll is joined to the grill by open ground.
- *Only tested:* It can be done *by dawn*. Musa has just the player's moves, and he reaches the beach and sells out in three cities in the tests. In a fourth he does so after the line has been held, dragged about, or both, for 75 seconds. In slow/sell_out.stet he wins cities 1 to 500, and sells each out again after one such kind of meddling. He still reaches the beach after every hold. But dragging the line aimlessly while it's served wastes meat, and in 2 of those 167 nights he sells out short.

**It's the counter that has to reach the beach.**
- *Proved:* The far side counts as reached just when the counter has ended a tick of the night on the beach. It goes no further than the last stick has carried it.
- *Only tested:* The verdict that follows from that, and the distance on the closing card.

**An order is filled exactly when 150 of its own crowd have been served in time, and it pays once.**
- *Proved:* Every sale is recorded, with its time and its buyer's crowd, and nothing else is. An order is filled exactly when 150 sales to its crowd came before its due time. It's missed exactly when it's short of that and its time or the night has run out. The night's orders are the city's, and never change.
- *Only tested:* Which crowds order and when, and that an order falls due just as the page's clock shows its time. Nothing proves that a city's three orders can all be filled. A player who marks the beach, taps and fans east fills all three in 2 of cities 1 to 60.

**A rush fills its order within 20 seconds if its people, its time and the meat last, and there's at most one a night.**
- *Proved:* An order can be rushed exactly when it's open, its count and its people in line come to 150 or more, at most 1,000 are in line, and the night hasn't had a rush. Trying to rush any other order changes nothing. A rush fills its order within 20 seconds, unless one of its people gives up, you hold the line, or its time, the meat or the night runs out first. It ends exactly when its order is filled or missed, you hold the line or the 20 seconds are up, and is then spent for the night. Musa never starts one. A rush breaks none of the proved rules above.
- *Not promised:* That there's time or meat enough when the button shows. Everyone who's ahead of the order's people takes a tick and a stick, so a late rush can end before any of them is served.
- *Only tested:* The button, the keys, the camera, taking over from Musa, and that he doesn't hold the line during a rush. That a night without a rush plays as it used to is tested by one result: Musa still wins city 5 with ₦1,694,800.

**The takings are what sticks and orders earned, less what was paid to those who gave up.**
- *Proved:* They're ₦500 for each stick that's sold and ₦100,000 for each filled order, less ₦200 for each person whose patience ran out before the meat or the night did. They don't change once the night has ended.
- *Only tested:* The figures and announcements on the page.

**Only a win of your own can be your best.**
- *Proved:* A night becomes its city's best exactly when it's a win, Musa didn't help, and it beats the best so far. That never lowers or loses another best. Whenever Musa changes anything, he reports that he has helped. Given a best that's unsaved, the closing card's words always include the warning.
- *Only tested:* That the page gives that rule the right verdict, takings and report of help, that the browser keeps the best, and telling whether it has. One that it couldn't save still shows as your best, and is lost if you reload before another win has saved it.

**Musa fills the orders, and shows a funnel.**
- *Only tested:* He wins with all three filled in city 1, and in 466 of cities 1 to 500. He funnels in 352 of those 500, and in 13 of cities 1 to 20. The tests replay ten of the 13 without the bend, and it always lures at least half as many again, and 30 more. In city 1 it lures 457 of the wedding, against none.

**An empty cart goes where it's sent.**
- *Only tested:* It reaches a mark that's 10 m away across open ground within 12 seconds, in any direction, however long it has been pushed before. It rolls at most 1.8 m a second, and leaves no lamps.

**The page** is only tested. Tests in a browser look for the crowds, the line, the smoke, the cart, its trail and the town where the rules have them, and read the figures on the page. They also tap, swipe, drag, scroll, pinch and use the keys, rush an order, follow Musa to the next city, win a night and reload, and check that no panel hides the cart or the lantern on a laptop (960 by 600) or a phone (390 by 780). They look for the buttons and the orders in 48 windows, from the smallest up. A wisp is drawn as a puff a few meters wide, so someone at the edge of a cloud may not have smelled it yet. The grains of pepper are the wisps' true places. The cart is drawn larger than its grill, so it can hide people who have stepped clear.

## The code

- site/src/rules has the game. Start with night.stet.
- site/src/town makes a city from a seed. Start with city.stet.
- site/src/picture has the shaders. Start with scene.stet.
- site/src has the page. session.stet runs game.stet, and app.stet shows it.

The page uses Stet's look, icons, storage, dialog, toasts, shortcuts and gestures. It leaves extra/zoomable, since the camera follows the line by itself and the GPU redraws each zoom, and tooltips, since all but the pause button have their names on them. It leaves extra/data_table too, since the three orders are a short list with nothing to sort or filter. The opening and closing cards aren't dialogs, because the city behind them has to stay bright and open to a touch.
