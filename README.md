# Ducklings and the Hedge

A mother duck has six ducklings to get over six roads, from dawn until night. She can see the traffic only until it passes behind a hedge, so you have to judge when it will come out.

    stet run --watch    # serves the page, and needs Node 22.15 or later
    stet test --scripts # the page tests and test/reset.mjs need Chromium
    stet prove

It's written in Stet, whose pages are experimental, and has only been tried in Chromium.

## How to play

1. **Watch** the vehicles before the hedge hides them. The small ones are faster.
2. **Call** within 30 seconds, by pressing Space or Go!, or tapping the picture. The brood reaches the far lanes later, and Puddle always lags behind.
3. **Guess.** Time freezes, and you're asked where up to two hidden vehicles have got to. Drag each one or use the arrow keys, and press Enter. Escape skips the question.
4. **Look back.** A diagram of time against distance shows every safe opening. Press one to watch the brood take it, or wind through your own crossing. Below that, your last 40 guesses show whether you put small, fast vehicles too far away.

A click on Slow, Sound, the chosen road or anything that isn't a control leaves the keys working as they were, and Enter presses a button that you've tabbed to. Any road's button ends a round or a look, even the chosen one's, and Space then starts again.

Each try has new traffic, unless the address ends in something like `?seed=7`. Your stars and guesses are saved in your browser as you go, even if you leave before the report.

## Slow

"Slow", beside Sound, plays a road at half pace. The S key presses it too, at any time, and its box is ticked while it's on. It's off at first and is remembered like Sound, so "Start afresh" leaves it alone.

- **All that happens on a road is slowed:** the traffic, the brood, the countdown, the crossing and any replay. So are the vehicles that drive by before Start, the pause that shows the truth after a guess, and an upright phone's pan to the pond.
- **A round keeps the pace that it began with,** from Start or Try again until its report, so that no hidden vehicle seems to change speed. If Slow is pressed then, in this tab or another, its box changes and is remembered at once, and a line on the picture's sky says that the change is waiting until the round is over or left. At other times, as in a replay, the pace changes from that moment, and nothing jumps.
- **Every figure stays in the road's own seconds.** The countdown starts at 30, though it takes a minute. The same call on the same traffic gives the same report, diagram and stars, and they count as usual.
- **Each sound comes when its event does,** at its usual pitch and length.
- **The eye test always runs at full pace,** so that one result compares with the next. Slow can be pressed there, and takes effect on the next road.

## The eye test

On the roads, small vehicles are also the fast ones. "Eye test" tells size from speed, in 24 looks at one vehicle each, in Mill Road's near lane. Time freezes once the vehicle is behind the hedge, and you place it or skip it. The brood waits, and nothing shows the truth until the last look is over.

- **A test** has six different distances, in whole meters from 12 to 30. Each gets one small vehicle and one large, each at 7 and at 11 m/s, and all six kinds appear. The marker starts at 8 m for three of the distances, and at 37 m for the others. Which three, the kinds, the paints and the order are all drawn without regard to the distance. `?seed=` fixes a new test, and doesn't change one that's been begun.
- **Every vehicle is placed alike.** Its nose can go from 6.5 to 38 m, which is as far as the hedge hides a bus, and a drag holds it by the nose. On a road, a short vehicle can go farther back, and a drag holds the middle. Here, either would turn the same gesture into a bias.
- **A pair** is two answered looks at one distance, which differ only in size, or only in speed. Each question is answered by its own pairs. It's too soon to say with fewer than five, and only an early sign with five to eleven. It's yes if the small or fast one was put over 1 m farther away in at least three pairs in four, and no if it was as often put over 1 m nearer.
- **The average miss** counts near and far alike. "Last time" is the latest earlier finished test that had a guess. A test with no guess gives neither.
- **Answers are saved as you go,** separately from the roads' stars and guesses, which a test never changes. "Eye test" offers to carry on from the first look that has no answer, or shows the result of a finished test. "Test again" goes straight to a new test's first look. "Start afresh" forgets the tests too, and goes back to Dawn. If two tabs show the same look, the first answer counts.
- **The picture and the controls** show together on every screen.

## The rules, and what's proved

These are proved of the code in site/src/rules, for any traffic and any moment of calling.

- **Every round has a safe opening.** For at least 0.8 s of the 30, the whole brood can set off and meet no vehicle in any lane. No vehicle is taken off the road unless it would spoil that opening. Making up the traffic is only tested. (round.stet)
- **Every opening is listed once, whole and in order.** A moment is in a listed opening exactly if it's safe and within the 30 seconds, and no two openings touch. (round.stet)
- **Vehicles change speed only to stop for a duck, or to queue behind one that did.** The hedge is solid until the last guess is in, and until then none changes speed. After a good call, none ever does. After a bad one, a vehicle brakes only if it, or one ahead of it in its lane, would have met the brood. None ever reverses, and none speeds up, but for a millimeter of rounding. (crossing.stet, play.stet)
- **A bad call ends in brakes.** Each vehicle that made it a bad call begins to brake before the last duckling is off the road, and is standing at its stop when the round ends. One that only queues behind it may still be moving then. (crossing.stet, play.stet)
- **No duck is ever hurt.** No part of a vehicle is over the ducks' path, which is 2.4 m wide, while a duck is in its lane. A duck counts as a point. (crossing.stet, play.stet)
- **All the ducklings are accounted for.** The roll call counts each of the six where it is. All wait until the mother sets off, which is within 3 s of the call. When a round ends, everyone is across, or nobody called and everyone is waiting. (brood.stet, crossing.stet, play.stet)
- **Those rules hold in a replay too,** and when a round is wound back. (play.stet)
- **A call counts from the moment that it's made,** and is judged against the traffic that was watched. No second press, guess or passing of time changes it. Starting uses up none of the 30 seconds. (play.stet)
- **The road's clock runs at half pace when it's told to,** and otherwise at full pace. Rounding never adds up to a lost millisecond, and it never runs back or jumps ahead of real time. Until the call, the round keeps that clock's pace. That the crossing and a replay keep it too, and so come to an end, is only tested. So is that Slow sets the pace, on a road and never in the eye test, and that a round keeps the pace that it began with. (road_clock.stet, play.stet)
- **The pace doesn't change a round.** It comes out the same whether the road's time passes in long steps or short ones. That the report, the diagram and the stars then come out the same with Slow on or off is only tested. (play.stet)
- **A call is judged rightly.** It's clean exactly if it was safe, and earns the timing star exactly if it's in the middle half of an opening. A bad one is blamed on a vehicle that was in the way, and is early or late by the time to the nearest opening. (outcome.stet, stars.stet)
- **The verdict on small vehicles is true of the guesses that it's given.** A guess is measured against where its vehicle was at the call. The answer is yes exactly if small ones were consistently put too far away, as that's defined below. What it adds about large ones is true of at least half of them. It's an early sign exactly if each sort has at least five guesses, and either has fewer than twelve. That it's given your last 40 guesses is only tested. (play.stet, bias.stet)
- **The mother is held back for the vehicle that's named.** One is named exactly if she waited. It was too near to stop, and she gets to its lane just as it has passed. (crossing.stet)
- **The eye test's answers can't invent a bias.** If every recorded guess is the same, or has the same error, neither answer is yes or no, whichever looks were skipped. Every look gives its marker the same room and the same grip. That a gesture then records the same place is only tested. (pairs.stet, look.stet)
- **Each of the eye test's two answers is true of its pairs.** What's proved is that the answer, its counts and its early sign follow from the difference in each pair. Finding the pairs, working out which of the two was put farther and by how much, and the averages are only tested. (pairs.stet)
- **A look's vehicle keeps its speed until time freezes,** which it does within 12 s, with the hedge reaching at least 5 m past each end of the vehicle. (look.stet)
- **A guess or a skip is kept for the look that it was about,** and changes no other. An unfinished test is carried on unchanged, and has no result until its last look is over. (eye_test.stet)

It's also proved that the code that forgets your stars, guesses and eye tests runs only after you've said yes, and that the code that saves the roads' stars and guesses never runs while the eye test shows. "Test again" doesn't ask: it replaces the finished test, and keeps only its average miss. (app.stet)

The proofs have these limits:

- They stop short of the page. None is about which round or look is shown, the frames that drive it, what's painted or written, or what the browser keeps.
- They take the 0.8 s, the 30 seconds, the path's width and the vehicles' lengths from the code, so they wouldn't notice if one of those were changed.
- They say nothing of code that stops with an error, as it would on a time large enough to overflow. Some things are checked as the game runs instead, such as that a round's opening and a replay's call lie within the 30 seconds, and that what was saved makes sense.

These are only tested:

- The canvas shows what the rules work out. Page tests read its pixels, for one seed: the vehicles in every lane of three roads, all seven ducks from the curb to the pond at night, a replay and a still. Where vehicles and ducks are placed, and that nobody's speech bubble covers a duck, is tested on generated rounds.
- A graphics reset leaves no trace, and never shows the traffic without the hedge. test/reset.mjs fakes resets in the built page, with the canvases coming back in every order, and compares every frame of a round, three looks and some changes of road.
- The marker and "Your guess" are painted at the distance that's recorded. That's read from the pixels, for a mini and a van at dawn.
- The approach, the brood, the path, Go!, Slow and Sound are in sight until the call, and a question shows with its picture, slider and buttons. That's measured on 134 screens, from 320 by 480 and 480 by 280 up, with two roads on each, and with all six on 390 by 700.
- The welcome card fits the same 134 screens, with a mouse or a touch screen. With a mouse, so do the picture and the replay's slider while it's wound. Six ways of reaching the welcome card or the eye test's from a scrolled page, and how a report opens, are each tried on a few phones.
- With Slow on, the traffic, the brood, the countdown and a replay take twice as long, while the eye test and Try again's wait don't. Slow is remembered, and what was saved before it existed opens with it off. Of the phone's pan, only the class that sets its pace is tested, since the test browser skips transitions.
- Whatever is pressed during a round, in this tab or another, its countdown and roll call keep the pace that it began with. That's tried on six rounds of random presses. On the 134 screens, the line that says a change is waiting stays above the traffic and moves nothing.
- A stray click or tap leaves the focus where it was. That's tried on a grid of spots, in eight parts of the game.
- Each road's hedge is as long as its rules say. At dawn and at night, it's tall enough, and doesn't show where a vehicle is until the last guess is in.
- The report and the words beside the chart both mark an early sign, going by the guesses that are kept.
- The diagram and the words give the right figures, and the diagram's axis fits the longest round.
- The diagram joins each guess to the truth, and its lines begin below the openings' labels. That's measured from the shapes, so only a look at the page shows that the joining line stands out.
- An eye test has the looks that its rules give, on generated seeds. Over 2,000 seeds, no place in the order, paint, kind or marker's start goes with a longer or shorter average distance. Its pairs agree with a plain model.
- During a look, the brood waits, the vehicle is painted at its speed, and neither the words nor the picture show where it is once it's hidden. The pixels are read for a van.
- The eye test's picture and controls are in sight on the same 134 screens. Its result's words, its chart, "Last time" and carrying on are read back from the page.
- Making up a round succeeds, and gives an opening of its level's length. The openings agree with a plain model.
- A round is fair. Every vehicle can be seen before the hedge hides it, and has come into the picture at least a second before any call that it could spoil.
- Vehicles don't run into each other, and every duck stays in the picture.
- Which vehicles are asked about, the star for a guess, the average errors, each lane's gaps, the replay's controls and saving.

Tests check when each sound is due, at either pace, but nobody has listened to them.

## Where the brief was silent

- Until the call, on every road and screen, the picture shows the whole approach, the brood, and the full width of the path across every lane, and Go!, Slow and Sound show with it without scrolling. An upright phone crops the pond until the brood sets off, so that the traffic is as large as it can be, and a short screen gets a smaller picture.
- On every screen, a road's question shows with the picture, the slider, "It's there" and "No idea", without scrolling.
- If the browser resets its graphics, the round or the test goes on, and the whole picture is back in the first frame that can be drawn. Until then it's blank or stands still.
- However a road's welcome card is reached, even by a reload, Slow, Sound, the picture and Start show together. That card, the start of a round, and the eye test's first card and result all scroll the page back to its top.
- A report opens with its headline and the sentence under it in sight. Its main button has the focus, so Space or Enter presses it, even where a small screen has no room to show it too.
- The replay's slider shows together with the whole picture. On a screen of at least 1200 by 600, it lies along the diagram's axis, and both show from the top of the page. On any other, it's under the picture, and winding brings the picture back if it's been scrolled away. The diagram's cursor follows it either way.
- If a vehicle is too near to stop, the mother holds the brood back, and it skids to a halt beyond their path. That's still a bad call. The report names the vehicle that kept her longest.
- The diagram's lanes are tall enough to show a miss of 5 m, and a line joins each guess to the truth. No line crosses an opening's label.
- A vehicle that has stopped stays there until the round ends, so none speeds up behind the hedge.
- Queuing behind a vehicle that stopped for a duck counts as stopping for a duck, so long as the hedge has thinned. A queuing vehicle may still be moving when the round ends.
- A duck is a point, though it's drawn much larger. So a close shave may look close.
- When time runs out, Try again ignores presses for 1.5 real seconds, with Slow on or off, so that a late call doesn't throw the diagram away.
- The timing of a call can't say which vehicle was misjudged, so the game asks. "Consistently farther" means that at least three in four guesses were over a meter too far, once there are five about each sort of vehicle. Small ones are singled out only if no more than half of the large ones were put too far away. The roads are a game and not an experiment: size and speed go together there, and the marker starts at the far end of the hedge, which may pull guesses that way.
- A firm answer takes twelve guesses of each sort, among the 40 that are kept. With at least five of each but fewer than twelve of either, the answer is followed by "It's only an early sign."

## Limits

- The timing star goes by the opening as the 30 seconds cut it.
- Space calls whenever a call is possible, wherever the focus is.
- A second tap on Go! counts as a tap on whatever is then there.
- "Every screen" means at the usual text size and colors.
- On the roads, putting every vehicle in one place can earn a firm verdict. Only the eye test rules that out.

## The code

In site/src, rules/ has no vars or views, scene/ paints the canvas, and views/ has the controls and the diagrams. game.stet holds the round and its pace, journal.stet what's saved of the roads, sitting.stet the eye test, and slow.stet whether Slow is on. focus.stet keeps the keys working after a stray click.

The page uses Stet's look, icons, dialog and shortcuts. It leaves out extra/data_table, since the guesses are charts, each with a short key and nothing to sort; tabs, since choosing a road ends the round, which an arrow key shouldn't do; and tooltips, since the only hints are the SVG titles of the diagram's ribbons, which a list below it repeats.
