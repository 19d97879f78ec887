# Ducklings and the Hedge

A mother duck has six ducklings to get over six roads, from dawn until night. She can see the traffic only until it passes behind a hedge, so you have to judge when it will come out.

    stet run --watch    # serves the page, and needs Node 22.15 or later
    stet test           # the page tests need Chromium
    stet prove

It's written in Stet, whose pages are experimental, and has only been tried in Chromium.

## How to play

1. **Watch** the vehicles before the hedge hides them. The small ones are faster.
2. **Call** within 30 seconds, by pressing Space or Go!, or tapping the picture. The brood reaches the far lanes later, and Puddle always lags behind.
3. **Guess.** Time freezes, and you're asked where up to two hidden vehicles have got to. Drag each one or use the arrow keys, and press Enter. Escape skips the question.
4. **Look back.** A diagram of time against distance shows every safe opening. Press one to watch the brood take it, or wind through your own crossing. Below that, your last 40 guesses show whether you put small, fast vehicles too far away.

Each try has new traffic, unless the address ends in something like `?seed=7`. Your stars and guesses stay in your browser.

## The rules, and what's proved

These are proved of the code in site/src/rules, for any traffic and any moment of calling. They cover calls that return, so they say nothing of times large enough to overflow.

- **Every round has a safe opening.** For at least 0.8 s of the 30, the whole brood can set off and meet no vehicle in any lane. (round.stet)
- **No opening is left out.** A moment in the 30 seconds is in one of a round's listed openings exactly if it's safe. (round.stet)
- **Vehicles change speed only to stop for a duck.** None changes speed before the call, or after a good one. After a bad one, a vehicle brakes only if it, or one ahead of it in its lane, would have met the brood. (crossing.stet)
- **A bad call ends in brakes.** Each vehicle that made it a bad call has to stop. (crossing.stet)
- **No duck is ever hurt.** No part of a vehicle is over the ducks' path, which is 2.4 m wide, while a duck is in its lane. A duck counts as a point. (crossing.stet)
- **All the ducklings are accounted for.** Those waiting, on the road and across always add up to six. All six wait until the mother sets off, and all six are across at the end. (brood.stet)

These are only tested:

- The canvas, the diagram and the words show what those rules work out. Page tests read back figures, positions and a few pixels.
- Making up a round succeeds, and gives an opening of its level's length. The openings agree with a plain model.
- A round is fair. Every vehicle can be seen before the hedge hides it, and has come into the picture at least a second before any call that it could spoil.
- Vehicles don't run into each other, and every duck stays in the picture.
- Guesses, stars, the verdict on small vehicles, replays and saving.

Tests check when each sound is due, but nobody has listened to them.

## Where the brief was silent

- If a vehicle is too near to stop, the mother holds the brood back, and it skids to a halt beyond their path. That's still a bad call.
- A vehicle that has stopped stays there until the round ends, so none speeds up behind the hedge.
- The timing of a call can't say which vehicle was misjudged, so the game asks. "Consistently farther" means that at least three in four guesses were over a meter too far, once there are five about each sort of vehicle. It's a game and not an experiment: size and speed go together here, and the marker starts at the far end of the hedge, which may pull guesses that way.

## The code

In site/src, rules/ has no vars or views, scene/ paints the canvas, and views/ has the controls and the diagrams. game.stet holds the round, and journal.stet what's saved.

The page uses Stet's look, icons, dialog and shortcuts. It leaves out extra/data_table, since the guesses are a chart and two sentences; tabs, since choosing a road ends the round, which an arrow key shouldn't do; and tooltips, since the only hints are the SVG titles of the diagram's ribbons.
