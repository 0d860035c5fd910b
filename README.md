# Follow the Suya Smoke

You run one suya grill in a Nigerian city where thirty thousand people are out for the night. Whoever smells your smoke joins the line, and the line is a wall that you can bend to steer the smoke. Each sale rolls your cart one step up the line, and leaves a lamplit stroke behind it.

You have 3,000 sticks and eight minutes, from 10 pm to dawn. You win by reaching the beach in the east and selling out. You lose if you sell out short of the beach, or if dawn comes first.

## Run it

You need Stet, and a browser that has WebGPU.

    stet run

Then open http://127.0.0.1:8080/?city=5 and press "Watch Musa, the apprentice". Leave him to it, and after six and a half minutes he wins at 4:30 am with ₦1,694,800. The number in the address picks the city, from 0 to 4294967295, and anything else opens city 1.

## Play a first night

Reload the page, and press "Light the coals".

1. **Tap** to turn a row of skewers, which releases a cloud. Each of the three rows then needs nine seconds.
2. **Swipe** to fan a gust from the grill toward some people. Start anywhere but on the green lantern or its mark.
3. **Drag the lantern** at the tail to bend the line. The line grows toward the mark where you let go, so keep leading it east. Aimless dragging wastes meat, which is a fair way to lose.
4. Press **Hold the line** to stop serving and keep your wall. Serve again when red flags appear, since those people go home within ten seconds.

Scroll or pinch to zoom. The pause button lists the keys, which can make each of these moves. A key fans one of four ways, at one strength.

## The rules, and how sure each is

A rule that's *proved* holds in every city, whatever the player does. One that's *only tested* holds in the nights that the tests play. The proofs cover each tick, of which there are sixty to a second, and each of the player's moves, none of which can change the smoke, the crowd or the line between ticks. They don't rule out a crash or an endless loop. They don't cover the picture, the controls, the figures on the page, or whether a night is called a win.

The cart has two ends: the *grill*, where smoke rises, and the *counter*, where people are served. "Half a meter" means up to that much east or west, and up to that much north or south.

### Joining and serving

- *Proved:* A person becomes a customer exactly when they first take a breath in a square meter that has smoke in it. Each customer is on their way to the line or has joined it, just once, and nobody else ever joins.
- *Proved:* People join at the back, and each sale goes to whoever is at the front. Nothing is sold while the line is held, or from dawn on. Each person has from 45 to 90 seconds of patience, and goes home unserved exactly when that or the meat runs out. No stick and no customer is ever lost.
- *Proved:* A long line is served faster. Outside a rush, a sale is followed by a wait of 32 ticks, less one for every four people in line, and never under six.
- *Only tested:* Only the skewers make smoke, everyone breathes five times a second, and strollers are where their walk has taken them. Each customer does get to the tail, though the chase may be long while you keep dragging it away.

### The smoke and the line

- *Proved:* Every wisp of smoke starts at the grill, and moves at most half a meter in a tick. It never passes through a building or within half a meter of anyone in line, and it's put out if the line steps onto it.
- *Proved:* The line never has a gap. Everyone in it is on open ground, within half a meter of the person in front or of the counter, and those behind someone who goes home step up at once. No place in the line moves over half a meter in a tick, and nor does the counter from one stop to the next.
- *Checked as each night begins:* The grill and the counter start on open ground. The proofs rest on that, and the night doesn't start if it's false.
- *Only tested:* The line shelters what's behind it from the breeze and the fan, and funnels smoke round a corner.

### Stepping clear of the grill

These rules are only tested, though it's proved that stepping aside breaks none of those above.

- People step aside if they're within half a meter of the square meter that the smoke rises from, whether or not the line is held. So no cloud waits over three seconds at a stretch, unless your drag is moving the line across the grill or buildings leave no room. Then none of the cloud is lost, and the page says why it's waiting.
- On open ground, anyone over 10 m along the line from the grill moves less than a meter. Beside a building's corner, those behind may have to step up further.
- Where the trail doubles back, the grill moves along it to keep out from under the counter. In a rush it lingers while people step off it, but never trails the counter by over 12 m.

### Crossing the town

- *Proved:* Every city has 30,000 people, and the spot where each stands or starts their stroll is joined to the grill by open ground.
- *Proved:* The far side is reached just when the counter ends a tick of the night on the beach, so the tail getting there isn't enough. The counter goes no further than the last stick has carried it.
- *Only tested:* Every city can be won by dawn, as Musa shows with just a player's moves.
- *Only tested:* With nobody in line, the cart creeps toward the mark without curling or leaving lamps, and stops about three meters short. It rolls at most 1.8 m a second, and reaches a mark that's 10 m off across open ground within 12 seconds.
- *Only tested:* A wall closes each end of the beach, and the line turns there as it does at a building. It doesn't loop within 19 m of the north or south edge, and curls again as it comes away. Left to itself, it never piles up there, so no hundred people in a row are all within 10 m of the first. Elsewhere, a line that's growing very fast may circle its mark.

### Orders and takings

- *Only tested:* Three crowds each order 150 sticks, due at different times up to 4 am, as the page's clock shows them. The city's number picks three that the cart has the meat and the time to call on, though nothing proves that all can be filled. None is the westernmost crowd, and at least one is the bus park, the wedding or the football. An order's number marks it on the small map and on its crowd's sign, with ✓ once it's filled and ✕ once it's missed.
- *Proved:* A night's orders are its city's, and never change. An order is filled exactly when 150 sales to its own crowd came before its due time. It's missed exactly when it's short of that and its time or the night has run out, which costs nothing.
- *Proved:* You earn ₦500 a stick and ₦100,000 for each filled order, and pay ₦200 to each person whose patience runs out before the meat or the night does. So nobody is paid who gives up in the very tick of the last sale or of dawn, and the takings don't change once the night has ended.
- *Only tested:* "Gone home" counts everyone who left unserved, paid or not.

### The rush

- *Proved:* Once a night you can rush an open order, exactly when its count and its people in line come to 150 or more and at most 1,000 are in line. Trying to rush any other order changes nothing.
- *Proved:* A rush serves the whole line in turn at up to 60 people a second. These are ordinary sales, so every proved rule above still holds. It ends exactly when its order is filled or missed, you hold the line or 20 seconds are up, and it's spent even if it fails.
- *Proved:* It fills its order, unless one of that order's people gives up, you hold the line, or the order's time, the meat or the night runs out first. Everyone who's ahead of those people takes a tick and a stick, so a late rush can end before any of them is served.
- *Only tested:* An order that can be rushed has a "Rush" button, which the key with its number also presses, and it then reads "Rushing". Rushing lifts a hold.

### Musa

- *Proved:* He never starts a rush, and whenever he changes anything, he reports that he has helped.
- *Only tested:* He's playing as the page opens, and any move of yours takes over from him, including a rush. He goes for the orders, and moves on to the next city 20 seconds after his night ends.
- *Only tested:* Once a night, where an order's crowd is round a corner, he may hold the line and bend it to funnel smoke there, and a caption says so. He first thinks it through for four seconds, and drops the idea unless it would lure many more. If you take over just then, he lets go and service resumes. He starts no funnel during your rush.

### Your best

- *Proved:* A night becomes its city's best exactly when it's a win, Musa made no move in it, and its takings beat the best so far. A tie isn't enough. That never lowers or loses another best. Given a best that's unsaved, the closing card's words always include a warning.
- *Only tested:* The page gives those rules the right facts, and keeps your bests in the browser. Musa moves at once, so press "Light the coals" or "Start over" for a night that counts. A night with a rush can count. Each win of your own saves your bests again, even if it sets none. A best that couldn't be saved still shows, and is lost if you reload before another win has saved it.

### The page

All of this is only tested, partly by playing the page in a browser and reading its picture.

- The cart has a white ring round it. The camera keeps it and the lantern out from under the panels, even while a bend key is kept down, and keeps the cart in view during a rush. You can lose the lantern by zooming in, or in a drag with the pointer, for which the camera slows.
- Every button can be reached, and every order read, in a window from 320 by 560 upright or 568 by 280 sideways. The help scrolls.
- A wisp is drawn as a puff a few meters wide, so someone at the edge of a cloud may not have smelled it yet. The grains of pepper are the wisps' true places. The cart is drawn larger than its grill, so it can hide people who have stepped clear.

## Check it

    stet prove
    stet test      # takes about 25 minutes, or name a .tests file to run just that
    stet build slow/sell_out.stet -o tmp/sell_out && tmp/sell_out    # ten to twenty minutes
    stet build slow/aimless.stet -o tmp/aimless && tmp/aimless       # about one minute

slow/sell_out.stet has Musa play cities 1 to 500 twice. Left alone, he wins all 500, fills all three orders in 466, and funnels in 352. When a player holds the line, drags it about or does both for 75 seconds, he wins 498 and sells out short in 2. No cloud waits over 0.9 seconds unless the tail is being dragged.

In slow/aimless.stet, a player who only marks the beach, taps and fans east fills all three orders in 2 of cities 1 to 60.

## The code

- site/src has the page. session.stet runs game.stet, and app.stet shows it. framing.stet moves the camera, and best_keeper.stet saves the bests.
- site/src/rules has the rules. Start with night.stet.
- site/src/town makes a city from its number. Start with city.stet.
- site/src/picture has the shaders. Start with scene.stet.
- site/src/test_players has two players that only the tests and slow/ use.

Tests are filed by subject, beside the code. Those that need a browser are in site/src/app.tests and site/src/page_tests. So a rush's tests are in the three files named rush.tests, and the camera's are in the two named framing.tests. Shared helpers are in the files whose names end in helpers.tests, and those that set a night up are at the top of night.tests.

The page uses Stet's look, icons, storage, dialog, toasts, shortcuts and gestures. It leaves extra/zoomable, since the camera follows the line by itself and the GPU redraws each zoom, and tooltips, since all but the pause button have their names on them. It leaves extra/data_table too, since the three orders are a short list with nothing to sort or filter. The opening and closing cards aren't dialogs, because the city behind them has to stay bright and open to a touch.
