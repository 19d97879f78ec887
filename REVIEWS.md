# Reviews

## 2027-01-08, of a0d52cd

There are two small bugs, both about Slow on a phone. I found no wrong verdict, hurt duck, panic or lost save.

### What I tried

- **The rules:** 200,000 seeds on each road, for the opening and for fair traffic. 6,000 of them with 91 calls each, for vehicles that run into each other, and 100 with 61 calls each, for a hurt or missing duck.
- **The built page, in Chromium:** 60 rounds, checked against a model made from the diagram's shapes. Each was played again with Slow on for part of it, and gave the same report and diagram.
- **Screens:** 869 sizes, before the call, at a question and in the eye test, and a run through rounds and a test on nine of them.
- **Mishaps:** held keys, double taps, a drag let go outside the picture, odd seeds, two tabs on the last look, storage that's full, refused or cut short, and 2,500 random steps.

I didn't listen to the sounds, or use a screen reader or a real phone.

### Bugs

All the inputs here and below are at Dawn with `?seed=1`, unless they say otherwise.

1. **On a short screen, "Next road" leaves Slow and Sound out of sight.**
   - Input: on a touch screen of 844 by 340, press Start, call 8 s later, skip the questions, and press "Next road".
   - Right: Slow and Sound show. README.md says that they do until the call, on every road and screen, without scrolling. This is also when a player would choose Slow for a harder road.
   - Seen: Mill Road's welcome card comes with the whole header above the top of the screen, where it stays until Start is pressed or the player scrolls. On 480 by 280, 375 by 553 and 320 by 480, the two buttons can be partly cut off. So they are on 360 by 540, just by choosing Night.
2. **Pressing Slow during the crossing doesn't slow an upright phone's pan.**
   - Input: on 390 by 700, with Slow off, call 8 s after Start, skip the questions, and press S 0.2 s later.
   - Right: the pan begins about 1.4 s after the last skip, and ends at about 3.4 s. README.md lists the pan among what's slowed, and says that pressing Slow "changes the pace from that moment".
   - Seen: it runs from 0.8 to 1.8 s, as with Slow off, while the brood crosses at half pace. If Slow is on before the call, the pan is rightly slow.

### For the owner to decide

1. **Should a report open at its headline?** On a small screen, the page jumps to the report's buttons as the round ends. On 844 by 340, the round of bug 1 ends with "Not a feather ruffled" and "You set off 1.1 s into an opening of 2.2 s." above the top of the screen. With the questions answered, that also happens on 844 by 390, 667 by 375 and 320 by 480. The player has to scroll back to read how it went.
2. **Should the roads give a firm verdict on guesses that ignore the vehicle?** README.md warns that the roads aren't an experiment, and the effect is large. I simulated 200 players who each played 60 rounds, called in the middle of the best opening, and put every vehicle at 25 m. All got "No, they seem nearer.", and 199 got it as firm. Those who left the marker a meter from its start all got "Yes, but so do most of the large, slow ones."
3. **Should the timing star go by the whole gap, when the 30 seconds cut it short?** With `?seed=10`, the traffic leaves a gap from 29.04 to 30.67 s. A call at 29.85 s by the road's clock is dead in its middle, but misses the star, and is reported as "0.8 s into an opening of 1.0 s".
4. **Should a question ignore a second tap on Go!?** On 320 by 480, call at 5 s by the road's clock, with two quick taps near the top right of Go!. The second lands on "No idea", and the orange mini's question is gone unread. Slow is meant for the players who are likeliest to do that.
5. **Should a click on Sound leave the focus alone, as one on Slow does?** After one during a question, the arrow keys don't move the vehicle. Dragging it and pressing Enter, as README.md says to, switches the sound and doesn't answer.

## 2027-01-08, a second review, of 6a728dc

The code is as it was for the review above, so its bugs and questions still stand. I looked where it didn't, and found two more bugs, both about the picture. I found no wrong verdict, hurt duck, panic or lost save.

### What I tried

All of it was on the built page in Chromium, but for the last line.

- **What a browser does to a page:** a graphics reset, a minimized window, leaving and coming Back, turning the phone during a round, a processor slowed four times, larger text, dark mode and high contrast.
- **After the call:** a late tap, watching an opening and reaching the replay's slider on 12 screens, and "Test again", "Take the eye test" and "Start afresh" on 16. I looked at stills of four close shaves, and no duck looks hit.
- **Sound:** I rendered eight rounds' audio and measured it. Nothing clips, Dawn's clean round sounds on time at either pace, and Sound off is silent.
- **Saved work:** saves made by the builds from before the eye test and before Slow, two tabs on different roads, "Start afresh" in one of them, and 121 rounds in one sitting, with the memory watched.
- **Keys:** a whole eye test by keyboard, the slider's ends, Caps Lock, modifiers, and Tab during a round.
- **The traffic:** 2,000 seeds each at Dawn, Noon and Night, for two hidden vehicles with one name, openings that crowd each other, and labels beyond the diagram's end. There were none.

I didn't listen to the sounds either, or use a screen reader or a real phone.

### Bugs

All the inputs here and below are at Dawn with `?seed=1`, unless they say otherwise.

1. **After the browser resets its graphics, the hedge and the road are gone, and the game goes on.**
   - Input: on 1280 by 800, with the canvas drawn by the GPU, open the page, end Chromium's GPU process, and press Start. A player can meet that after a driver's reset, or when a phone takes back memory. I used DevTools' `Browser.crashGpuProcess`, with the flags `--enable-gpu --enable-gpu-rasterization --ignore-gpu-blocklist --use-angle=swiftshader --enable-unsafe-swiftshader`.
   - Right: the whole picture comes back when the browser restores the canvas, as it did here. SPEC.md has the traffic hidden by the hedge, and README.md says that nothing shows an eye test's truth until the last look is over.
   - Seen: there's no hedge, road, grass or sky. Each vehicle and duck smears a trail over a blank picture, so the hidden traffic is in plain sight, and the round still earns stars. The picture was whole again after the report and Try again. In the eye test it doesn't mend between looks: after a reset in look 1, look 3 was still broken, each vehicle was seen right up to where it froze, and the answers were saved as usual.
2. **On a phone, the replay can't be seen while it's wound.**
   - Input: on a touch screen of 390 by 664, call 9.5 s after Start, and answer both questions. When the round is over, scroll down just far enough to show the slider above the diagram.
   - Right: the picture shows with the slider, as it does on 1280 by 600. README.md offers to "wind through your own crossing", and the crossing is shown in the picture.
   - Seen: the whole picture is above the top of the screen, so the player winds blind and has to scroll back for each still. It's the same on 320 by 480, 360 by 640, 375 by 553, 667 by 375 and 844 by 390, and under half of it shows on 390 by 750. On 320 by 480 and 667 by 375, even the short report of a clean call at 8 s, with no guess, hides all of it.

### For the owner to decide

1. **Does "every screen" cover larger text?** With the browser's font size at 20 px in place of 16, a round at Night on 375 by 553 or 320 by 480 has Slow and Sound above the top of the screen until the call. On 844 by 340, the bottom 25 px of the picture are cut off. The laptop screens that I tried are fine.
2. **Should Space press the button that a player has tabbed to?** During a round, Shift+Tab twice from Go! reaches Slow. Space there sends the brood off and leaves Slow off, and it does the same on Sound or a road's button. The S key does work, but not on a Russian layout.
3. **Should the keys still answer a question after a stray click?** After a click on the question's own words, the arrow keys do nothing, and nor does Enter after a drag. This widens question 5 above.
4. **Should the charts keep their keys in high contrast?** With forced colors, the diagram's legend is six labels with no swatches, and the guesses' chart loses its zero line and the key to its two shapes.
