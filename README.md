# Ducklings and the Hedge

This is a game about judging when hidden traffic will arrive. A mother duck has six ducklings to get over six roads, from dawn until night, and she can see each vehicle only until it passes behind a hedge. You choose when she sets off. The game then shows every gap that you could have taken, and whether you take small, fast vehicles to be farther away than they are.

## Run it

You need Stet, and Node 22.15 or later. Run this, and open <http://127.0.0.1:8080>.

    stet run --watch

Stet's pages are experimental, and this one has only been tried in Chromium.

## Play a round

1. **Watch.** Choose a road and press Start. The brood takes 4.5 s to line up, so use that time to watch the traffic. The small vehicles are the faster ones.
2. **Call.** You have 30 seconds to press Space or Go!, or to tap the picture. The brood reaches the far lanes later, and Puddle, the last duckling, always lags behind.
3. **Guess.** Time freezes, and you're asked where up to two hidden vehicles have got to. Drag each one or use the arrow keys, and press Enter. Escape skips the question.
4. **Look back.** A report says how it went, and a diagram of time against distance shows every *opening*, which is a stretch of time when it was safe to set off. Press one to watch the brood take it, or wind through your own crossing with the slider.

A round can earn three stars, and each road keeps its best score.

- One is for a clean crossing, for which nobody had to brake.
- One is for setting off in the middle half of an opening.
- One is for a guess within 4 m of the truth, even if the call was bad.

### An example

Each try has new traffic, unless the address gives a number as its seed. So open <http://127.0.0.1:8080/?seed=1>, leave Slow off, and press Start. Press Space 8 s later, while the countdown says "27 s left". You're asked "Where's the pink van now?", which you can skip with Escape. The brood crosses, and the report says:

> **Not a feather ruffled**
>
> You set off 1.1 s into an opening of 2.2 s.

That earns the first two stars. So does any call while the countdown says 27, though the 1.1 s will differ.

## The rules

These are the game's rules, along with those under [What is proved](#what-is-proved).

### On a road

- Every vehicle can be seen before the hedge hides it, and is in the picture at least a second before any call that it could spoil.
- A vehicle that has stopped stays there until the round ends. If one is too near to stop, the mother holds the brood back, and it skids to a halt beyond their path. That's still a bad call, and the report names the vehicle that kept her longest.
- When time runs out, Try again ignores presses for 1.5 real seconds at either pace, so that a late call doesn't throw the diagram away.
- The diagram joins each guess to the truth with a line. Its lanes are tall enough to show a miss of 5 m, and no line crosses an opening's label.

### Do small, fast vehicles seem farther away?

A call's timing can't say which vehicle was misjudged, which is why the game asks for guesses. The roads and the eye test judge them by one standard. Something is *consistently* farther, or nearer, if it's so by over 1 m at least three times in four. It's too soon to say with fewer than five cases, and only an early sign with five to eleven.

**The roads** compare your last 40 guesses with the truth, and answer in the report and beside a chart. They need those five or twelve cases for small vehicles and for large ones alike. Small ones are singled out only if no more than half of the large ones were put too far away. The roads aren't an experiment, since size and speed go together there, and the marker starts at the far end of the hedge, which may pull guesses that way.

**The eye test** tells size from speed, in 24 looks at one vehicle each, in Mill Road's near lane. Time freezes once the vehicle is hidden, and you place it or skip it. The brood waits, and nothing shows the truth until the last look is over.

- A test has six different distances, in whole meters from 12 to 30. Each gets one small vehicle and one large, at both 7 and 11 m/s, and all six kinds appear. The marker starts at 8 m for three of the distances, and at 37 m for the others. Which three, the kinds, the paints and the order are drawn without regard to the distance. A seed fixes a new test, but doesn't change one that's been begun.
- Every vehicle's nose can go from 6.5 to 38 m, which is as far as the hedge hides a bus, and a drag holds it by the nose. On a road, a short vehicle can go farther back and a drag holds the middle, but here either would look like a bias.
- The cases are *pairs*: two answered looks at one distance that differ only in size, or only in speed. Size and speed are each answered by their own pairs. The answer is yes if the small or fast one was consistently put farther, and no if it was consistently put nearer.
- The average miss counts near and far alike. "Last time" is the latest earlier finished test that had a guess. A test with no guess gives neither.
- "Eye test" offers to carry on from the first look that has no answer, or shows a finished test's result. "Test again" goes straight to a new first look without asking, and keeps only the old test's average miss. If two tabs show the same look, the first answer counts.

### Slow

The Slow button, or the S key at any time, plays the roads at half pace. It's off at first, and its box is ticked while it's on.

- It slows all that happens on a road: the traffic, even before Start, the brood, the countdown, the pause after a guess, a replay and a phone's pan. Each sound comes when its event does, at its usual pitch and length.
- Every figure stays in the road's own seconds, so the countdown of 30 takes a minute. The same call on the same traffic gives the same report, diagram and stars, and they count as usual.
- A round keeps the pace that it began with until its report, so that no hidden vehicle seems to change speed. If Slow is pressed meanwhile, in this tab or another, its box changes and is saved at once, and a line on the sky says that the change is waiting until the round is over or left. That line moves nothing and covers no traffic. At other times the pace changes at once, and nothing jumps.
- The eye test always runs at full pace, so that one result compares with the next. A press there takes effect on the next road.

### Keys and saving

- A click on Slow, Sound, the chosen road or anything that isn't a control leaves the keys working. Enter presses a button that you've tabbed to.
- Any road's button ends a round or a look, even the chosen one's, and Space then starts again.
- Your browser saves your stars, guesses and eye test as you go, even if you leave before the report. It remembers Slow and Sound too, which "Start afresh" leaves alone when it forgets the rest and goes back to Dawn.

### The screen

On every screen, the parts in each row show together without scrolling.

| When | What shows |
|-|-|
| At a road's welcome, however it's reached | The picture, Start, Slow and Sound |
| Until the call | The whole approach, the brood, the path's full width in every lane, Go!, Slow and Sound |
| At a question | The picture, the slider, "It's there" and "No idea" |
| In the eye test | The picture and the controls |
| As a report opens | Its headline and the sentence under it |
| While the replay is wound | The whole picture and the slider |

- A short screen gets a smaller picture. An upright phone crops the pond until the brood sets off, and then pans to it.
- The page goes back to its top for either welcome card, the start of a round and the eye test's result.
- A report's main button has the focus, so Space or Enter presses it even where a short screen hides it.
- From 1200 by 600 up, the replay's slider lies along the diagram's axis, and shows with the picture from the top of the page. Winding doesn't scroll back there. On any other screen it's under the picture, and winding brings both into sight. The diagram's cursor follows it either way.
- If the browser resets its graphics, the game goes on. The picture is blank or still until the first frame that can be drawn whole, so the traffic never shows without the hedge.

## What is proved

`stet prove` proves these for any traffic and any moment of calling. The files are in site/src/rules, except for app.stet.

- **Every round has a safe opening** of at least 0.8 s within the 30, in which the whole brood meets no vehicle in any lane. No vehicle is taken off the road unless it would spoil that opening. Every opening is listed once, whole and in order, and no unsafe moment is. (round.stet)
- **Vehicles change speed only to stop for a duck, or to queue behind one that did.** The hedge is solid until the last guess is in, and until then none changes speed. After a good call, none ever does. None reverses or speeds up, but for a millimeter of rounding. (crossing.stet, play.stet)
- **A bad call ends in brakes.** Each vehicle that made it bad brakes before the last duckling is off the road, and has stopped when the round ends. One that only queues may still be moving. If the mother waited, the vehicle that's named was too near to stop, and she reaches its lane just as it has passed. If she didn't, none is named. (crossing.stet, play.stet)
- **No duck is ever hurt.** No part of a vehicle is over the ducks' path, which is 2.4 m wide, while a duck is in its lane. A duck counts as a point, so a close shave may look closer than it was. (crossing.stet, play.stet)
- **The roll call counts each duckling where it is.** All wait until the mother sets off, within 3 s of the call. When a round ends, everyone is across, or nobody called and everyone is waiting. (brood.stet, crossing.stet, play.stet)
- **Those rules hold in a replay too,** and when a round is wound back. (play.stet)
- **A call counts from the moment that it's made,** against the traffic that was watched, and nothing changes it afterward. Starting uses up none of the 30 seconds. The first two stars are earned exactly as described. A bad call is blamed on a vehicle that was in the way, and is early or late by the time to the nearest opening. (play.stet, outcome.stet, stars.stet)
- **The road's clock runs at half pace when it's told to,** and otherwise at full pace. It loses no time to rounding, and never runs back or ahead of real time. A round keeps that clock's pace until the call, and comes out the same whether time passes in long steps or short ones. (road_clock.stet, play.stet)
- **The roads' answer and its early sign are true of the guesses that they're given,** each measured against where its vehicle was at the call. What the answer adds about large vehicles is true of at least half of them. (play.stet, bias.stet)
- **The eye test can't invent a bias.** Its answers, counts and early signs follow from the difference in each pair. If every recorded guess is the same, or has the same error, neither answer is yes or no, whichever looks were skipped. Every look gives its marker the same room and grip. (pairs.stet, look.stet)
- **A look's vehicle keeps its speed until time freezes,** within 12 s, with the hedge reaching at least 5 m past each end of it. A guess or a skip is kept for its own look and changes no other. An unfinished test is carried on unchanged, and has no result. (look.stet, eye_test.stet)
- **The code that forgets your stars, guesses and eye tests runs only after you've said yes.** The code that saves the roads' stars and guesses never runs while the eye test shows. (app.stet)

The proofs have these limits:

- They stop short of the page. None is about which round or look is shown, the frames that drive it, what's painted or written, or what the browser keeps.
- They take the 0.8 s, the 30 seconds, the path's width and the vehicles' lengths from the code, so they wouldn't notice if one of those were changed.
- They say nothing of code that stops with an error, as it would on a time large enough to overflow. Some things are checked as the game runs instead, such as that a round's opening and a replay's call lie within the 30 seconds, and that what was saved makes sense.

## What is only tested

Everything else is only tested, by `stet test --scripts`, which needs Chromium. Its script test/reset.mjs turns off Chromium's sandbox, because Chromium won't otherwise start as root, as in a container. That browser loads only this project's page.

- **Making up the traffic** is tried on generated seeds. Each round has an opening as long as its road calls for, no vehicles collide, and no duck leaves the picture or is covered by a speech bubble. A few rounds' openings are compared with a plain model.
- **What feeds the answers** is tested: choosing the vehicles to ask about, the third star, keeping the last 40 guesses, drawing the looks, finding the pairs and their differences, and every average. The pairs agree with a plain model, and over 2,000 seeds nothing about a look hints at its distance.
- **The picture** is read back from its pixels, for one seed. That covers the vehicles on three roads, the ducks, the hedge, the marker, a replay and a look, and that a gesture records the place that it shows. Graphics resets are faked, in every order.
- **The words, the diagram, the charts, the keys and saving** are read back from the page. Only a look at it shows that a guess's line stands out.
- **The screen's rules** are measured on 134 screens, from 320 by 480 and 480 by 280 up, with one or two roads on each. Touch screens are tried for the welcome card, and a few phones for scrolling and for how a report opens.
- **Slow's rules** are tested, including that the crossing and a replay keep the clock's pace and so come to an end. Of the phone's pan, only the class that sets its pace is tested, since the test browser skips transitions.
- **Sounds** are tested for when they're due, but nobody has listened to them.

## Limits

- The timing star goes by the opening as the 30 seconds cut it.
- Space calls whenever a call is possible, wherever the focus is.
- A second tap on Go! counts as a tap on whatever is then there.
- "Every screen" means at the usual text size and colors.
- On the roads, putting every vehicle in one place can earn a firm answer. Only the eye test rules that out.

## The code

It's all in site/src. Start at game.stet, which says what's showing and who takes a press: either a try at a road (attempt.stet) or the eye test (eye_test.stet).

- rules/ has the rules and their claims, with no vars or views. scene/ paints the canvas, and views/ has the cards, the controls and the charts.
- journal.stet saves the roads' stars and guesses. slow.stet, sound.stet, focus.stet and scroll.stet each look after what they're named for.
- A module's tests are beside it. The tests of what's in sight are in layout/, and the steps that page tests share are in steps/.

The page uses Stet's look, icons, dialog and shortcuts. It leaves out extra/data_table, since the guesses are charts with nothing to sort. It leaves out tabs, since choosing a road ends the round, which an arrow key shouldn't do. It leaves out tooltips, since the only hints are the titles of the diagram's ribbons, which a list below it repeats.
