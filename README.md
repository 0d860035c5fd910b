# Follow the Suya Smoke

You run one suya grill in a Nigerian city where thirty thousand people are out for the night. Whoever smells your smoke joins the line, and the line is a wall that steers the smoke. Each sale rolls your cart one step up the line and leaves a lamplit stroke behind it. You have 3,000 sticks and eight minutes, from 10 pm to dawn, to reach the beach in the east and sell out.

- **Tap** to turn a row of skewers, which releases a cloud. Each of the three rows then needs nine seconds.
- **Swipe** anywhere to fan a gust from the grill.
- **Drag the green lantern** at the tail to bend the line. It grows toward where you let go, and with nobody in line the cart creeps there.
- **Hold the line** to stop serving and keep your wall. People wait from 45 to 90 seconds. A long line is served faster than a short one.
- Scroll or pinch to zoom. The pause button lists the keys, and `?city=7` in the address picks a city.

The page opens with Musa, the apprentice, at the grill. Any move of yours takes over from him. Selling out ends the night, even short of the beach.

It's written in Stet, and needs a browser that has WebGPU.

    stet run      # serves it at http://127.0.0.1:8080
    stet prove
    stet test
    stet build slow/sell_out.stet -o tmp/sell_out && tmp/sell_out    # plays 500 cities, in some minutes

## Its rules

**People join only when smoke reaches them.** It's proved that a person becomes a customer exactly when they first take a breath in a square meter that has a wisp of smoke in it. Everyone breathes five times a second. The queue takes only customers, and the compiler lets no other module make one. That each customer then finds the tail, and joins just once, is only tested.

**They're served strictly in order.** It's proved that people join at the back, that a sale goes to whoever is at the front, and that nobody who's waiting has been passed over. Nobody is sent home until their patience or the meat has run out. The sticks that are sold and left always add up to 3,000, and everyone who joined is waiting, served or gone home.

**Smoke never passes through a building or a tightly packed line.** It's proved that no part of a wisp's move is in a building or within half a meter of anyone in line, so it can't get between two people who stand within half a meter of each other. A wisp that the line steps onto is put out. A drag can't part two such neighbors on open ground, or move anyone into a building or over half a meter each way in a tick. When someone goes home, those behind step up a place, so no gap opens. That the line shelters from the breeze and funnels smoke round a corner is only tested.

**Every city can be sold out.** For every seed, it's proved that the city has 30,000 people, which is more than there are sticks, and that the spot where each stands or starts their stroll is joined to the grill by open ground. That this can be done *by dawn* is only tested. Musa has just the player's moves, and he reaches the beach and sells out in three cities in the tests, and in cities 1 to 500 in slow/sell_out.stet.

The proofs are about calls that return, and don't rule out a panic or an endless loop. None is about the picture or the controls. Tests in a browser look for the crowds, the line, the smoke, the cart, its trail and the town where the rules have them, and read the figures on the page. A wisp is drawn as a puff a few meters wide, so someone at the edge of a cloud may not have smelled it yet. The grains of pepper are the wisps' true places.

## The code

- site/src/rules has the game. Start with night.stet.
- site/src/town makes a city from a seed. Start with city.stet.
- site/src/picture has the shaders. Start with scene.stet.
- site/src has the page. session.stet runs game.stet, and app.stet shows it.

The page uses Stet's look, icons, dialog, toasts, shortcuts and gestures. It leaves extra/zoomable, since the camera follows the line by itself and the GPU redraws each zoom, and tooltips, since all but the pause button have their names on them wherever there's room. The opening and closing cards aren't dialogs, because the city behind them has to stay bright and open to a touch.
