# Reviews

## 2027-01-09, at 2807f11

Three bugs were found. None loses saved progress or miscounts money or slime.

**Tried on the built page,** in Chromium with touch emulated: twelve window sizes, two fingers at
once, keys after a click on a slider or a toast and in the help, a mouse button let go off the stall,
and saves that were old, cut short, changed underneath, blocked or full. In 19 whole shows of random
play, the receipt, the best takings, the hint and the slime's total were always right.

**Tried on the game itself:** 900 random games of three minutes, half of them changing the sheet
throughout. The fish never left the stall or stayed with Morag past 10 seconds, she never counted a
catch twice, and no catch of her throw was put down to the ice.

### Bugs, worst first

1. **On a touch screen, the paper buttons do nothing while another finger is down.**
   - **Input:** at 390 by 844 or 844 by 390, keep one finger on the stall, and tap "Take the paper"
     with another. Or, with a used sheet that the fish has long left, tap "Fresh sheet" that way, or
     while holding "Hold to squeeze".
   - **Right answer:** the paper changes hands, or reads "+0% (0 catches)". The game is played with
     two fingers, these buttons are the only way to do either by touch, and both are meant for use
     in mid-play, as when the fish is in the air. The squeeze button and the Tilt slider do get the
     second finger.
   - **Seen:** three taps did nothing, and the sheet stayed at "+21% (1 catch)", though the button
     looked available. With the first finger lifted, one tap worked. "Start a show" is the same.

2. **A flip that's made by tilting the paper can go uncounted.**
   - **Input:** open the page and take the paper. Lower it at (540, 620) in the stall's units, lift
     it to (540, 440) over a second, and keep the pointer still for 3 seconds. Set Tilt to 30°, then
     to -30° after 0.4 seconds, and to 0° after 0.4 more. The fish flies for 0.4 seconds, and comes
     to rest in the paper without touching the ice.
   - **Right answer:** a second catch, a wipe and "Flip it in paper". README.md makes a landing part
     of the same catch only "while you hold it still", and only a hop of under 0.3 seconds is still
     holding it.
   - **Seen:** it stays at "+21% (1 catch)" with 64 dabs on the fish, no trick is done, and a
     customer who wants a wet flip isn't served. Move the pointer 2 units half a second before the
     tilt, and the same flip gives "+42% (2 catches)", 49 dabs, the trick and the tip.

3. **After a tap on "Hold to squeeze", Space doesn't squeeze.**
   - **Input:** on a touch screen that has a keyboard too, at 1280 by 720, tap that button once.
     Point the mitts behind the thickest part with the mouse, and hold Space for 2.5 seconds.
   - **Right answer:** the fish squirts forward, as README.md's table says, and as it does after a
     click on the other controls under the stall.
   - **Seen:** no squirt. After a tap on the stall, the same squeeze earned "Squirt it forward".

### For the owner to decide

- **Should every hard fall end a run?** A drop is the fall that gets a "SLAP!", and that takes 0.3
  seconds with nothing touching the fish. Cradle it a meter above the ice, at (540, 200), and tilt
  to 30°. It slides off and hits the ice at 1.8 meters a second, with no "SLAP!", and the run goes
  on. README.md doesn't say what a drop is.
- **Should a bounce into a fresh sheet be its first catch?** README.md says no, while the ticket says
  that a landing in the new sheet "counts like any other landing". Random play did change Morag's
  sheet during such bounces. It costs the player one catch's grip, and no pass or tip.
- **Should other phones fit when they're on their side?** Only 390 by 844 upright was asked for. At
  932 by 430, the squeeze button, the paper buttons and the sliders are all below the fold. At 667
  by 375, starting a show shrinks the stall from 463 pixels wide to 199. At both, and at 844 by 390,
  "End the show" is wholly or partly below the fold.

## 2027-01-09, a second review, at d84d4b9

Five more bugs were found. The first two can change a show's takings, and none loses saved progress
or miscounts slime. The code hasn't changed since the review above, whose bugs weren't tried again.

**Tried on the built page,** in Chromium: two tabs that each end a show, Back and Forward, a restart
of the GPU process, a resize during a cradle, two mouse buttons at once, clicks while Space is held,
keys after the focused slider is disabled, four ways to close the help, and double clicks or taps on
the show's buttons at 14 window sizes. Touch was emulated.

**Tried on the game itself:** 1,500 games by a player who scoops, flips, tosses and rallies, with
the calls compared against where the fish really was, and 1,500 falls onto the paper at any angle.
None of those falls went through the sheet, and Morag never kept the fish for 10 seconds.

### Bugs, worst first

Places are in the stall's units. Each bug was seen on the built page, at 1280 by 720.

1. **A fish can lie in the paper uncaught, and putting it down is then a drop that ends the run.**
   - **Input:** wait a second, and take the paper. Point at (480, 400) for a second, and at
     (480, 620) for another. Rise to (480, 360) in 20 steps of 50 ms, and wait 3 seconds. Start a
     show whose first customer wants a wet flip. Flip three times, 6 seconds apart, holding Space
     for 0.4 seconds each time. 1.2 seconds after letting go of the third, lower the paper to
     (480, 620) over a second.
   - **Right answer:** a fourth catch, no drop, and a run of 1. README.md makes a catch "0.4 seconds
     of lying in it", and the show's ticket (63ad192) says "Lowering the fish gently onto the ice
     doesn't end the run".
   - **Seen:** the fish lands curled up, and rocks in the paper for 0.8 seconds before the lowering
     starts. Then comes "SLAP!", the run goes from 1 to 0, and the sheet stays at "+64% (3 catches)".
     With the hands left still, the catch comes 1.6 seconds after the landing, and the same lowering
     after that is no drop. In 18 of 259 plain flips, the fish lay uncaught for over a second. In
     the 1,500 games it lay so for 3 seconds 34 times, in Morag's paper as well as the player's.

2. **A cradle that's dropped before its time is up still earns the tip.**
   - **Input:** start a show whose first customer wants a wet cradle. Point at (540, 620) for 1.5
     seconds, and rise smoothly to (540, 300) over 1.5 more. Left alone, they tip 1.87 seconds after
     that. At 1.6 seconds, press P and point at (110, 130), so that the fish falls.
   - **Right answer:** no tip. A cradle "needs its full time", and README.md excuses a hop only if
     it's "back onto the same mitts".
   - **Seen:** they tip £4, and the fish hits the ice with a "FLOP!". At 1.53 seconds there's no tip.

3. **The scenery is gone after the browser restarts its GPU process.**
   - **Input:** open the page with accelerated canvases (SwiftShader here), and send DevTools'
     `Browser.crashGpuProcess`. That stands in for a graphics driver's reset, which wasn't tried.
   - **Right answer:** the whole stall is drawn again, since the browser restores both canvases.
   - **Seen:** play goes on, but 8 seconds later the fish, the mitts and Morag still float on a dark
     ground. There's no ice, no sprayer, and no line between the two sides.

4. **A key that's held as you leave the page is still held when you come back.**
   - **Input:** come to the game from another page. Hold Space, press the mouse's Back button, let
     go of Space, and go Forward.
   - **Right answer:** open mitts. The keyboard's ticket (079b15d) says that "no key stays held after
     it's let go", and README.md that a key keeps its job "until it comes up".
   - **Seen:** both mitts stay shut, even after a click on the stall, and pointing at (470, 590)
     squirts the fish with nothing pressed. Pressing Space again frees them. Leaving with Q held
     runs the tilt up to 45° on coming back.

5. **The squeeze outlasts the left mouse button if another button is down.**
   - **Input:** point at (470, 590) for a second. Press the left button, press the right one 50 ms
     later, and let go of the left at once. Keep the right one down for 2.5 seconds.
   - **Right answer:** the mitts open and the fish stays, as it does without the right button, which
     by itself closes neither mitt.
   - **Seen:** the squeeze goes on tightening, and the fish squirts. The middle button keeps the
     mitts shut too. With either of them down first, the left button doesn't squeeze at all.

### For the owner to decide

- **Should handing the fish to Morag count as a throw?** At 45% strength, grip it at (440, 590), rise
  smoothly to (440, 360) over 2 seconds, and carry it to (770, 360) over 3. Wait a second, and let go
  with the hands still. It slides off the mitts into her paper, and earns a pass, "Throw it to
  Morag" and a wet throw's £6, the top price. README.md says that the trick "takes a throw from the
  mitts". It doesn't work from every grip.

## Since those reviews

The first review's bugs 1 and 2 and the second's 1 and 2 have been fixed, and a sideways phone now
fits. README.md has the owner's answers to the other questions. The first review's bug 3 and the
second's 3, 4 and 5 weren't in that ticket, and are still open.
