# Reviews

## 2027-01-08, of a0d52cd

There are two small bugs, both about Slow on a phone. I found no wrong verdict, hurt duck, panic or lost save.

### What I tried

- **The rules:** 200,000 seeds on each road, for the opening and for fair traffic. 6,000 of them with 91 calls each, for vehicles that run into each other, and 100 with 61 calls each, for a hurt or missing duck.
- **The built page, in Chromium:** 60 rounds, checked against a model made from the diagram's shapes. Each was played again with Slow on for part of it, and gave the same report and diagram.
- **Screens:** 869 sizes, before the call, at a question and in the eye test, and a run through rounds and a test on nine of them.
- **Mishaps:** held keys, double taps, a drag let go outside the picture, odd seeds, two tabs on the last look, storage that's full, refused or cut short, and 2,500 random steps.

I didn't listen to the sounds, or use a screen reader or a real phone.

### Bugs

All the inputs here and below are at Dawn with `?seed=1`, unless they say otherwise.

1. **On a short screen, "Next road" leaves Slow and Sound out of sight.**
   - Input: on a touch screen of 844 by 340, press Start, call 8 s later, skip the questions, and press "Next road".
   - Right: Slow and Sound show. README.md says that they do until the call, on every road and screen, without scrolling. This is also when a player would choose Slow for a harder road.
   - Seen: Mill Road's welcome card comes with the whole header above the top of the screen, where it stays until Start is pressed or the player scrolls. On 480 by 280, 375 by 553 and 320 by 480, the two buttons can be partly cut off. So they are on 360 by 540, just by choosing Night.
2. **Pressing Slow during the crossing doesn't slow an upright phone's pan.**
   - Input: on 390 by 700, with Slow off, call 8 s after Start, skip the questions, and press S 0.2 s later.
   - Right: the pan begins about 1.4 s after the last skip, and ends at about 3.4 s. README.md lists the pan among what's slowed, and says that pressing Slow "changes the pace from that moment".
   - Seen: it runs from 0.8 to 1.8 s, as with Slow off, while the brood crosses at half pace. If Slow is on before the call, the pan is rightly slow.

### For the owner to decide

1. **Should a report open at its headline?** On a small screen, the page jumps to the report's buttons as the round ends. On 844 by 340, the round of bug 1 ends with "Not a feather ruffled" and "You set off 1.1 s into an opening of 2.2 s." above the top of the screen. With the questions answered, that also happens on 844 by 390, 667 by 375 and 320 by 480. The player has to scroll back to read how it went.
2. **Should the roads give a firm verdict on guesses that ignore the vehicle?** README.md warns that the roads aren't an experiment, and the effect is large. I simulated 200 players who each played 60 rounds, called in the middle of the best opening, and put every vehicle at 25 m. All got "No, they seem nearer.", and 199 got it as firm. Those who left the marker a meter from its start all got "Yes, but so do most of the large, slow ones."
3. **Should the timing star go by the whole gap, when the 30 seconds cut it short?** With `?seed=10`, the traffic leaves a gap from 29.04 to 30.67 s. A call at 29.85 s by the road's clock is dead in its middle, but misses the star, and is reported as "0.8 s into an opening of 1.0 s".
4. **Should a question ignore a second tap on Go!?** On 320 by 480, call at 5 s by the road's clock, with two quick taps near the top right of Go!. The second lands on "No idea", and the orange mini's question is gone unread. Slow is meant for the players who are likeliest to do that.
5. **Should a click on Sound leave the focus alone, as one on Slow does?** After one during a question, the arrow keys don't move the vehicle. Dragging it and pressing Enter, as README.md says to, switches the sound and doesn't answer.
