# Reviews

## 2027-01-09, at 2807f11

Three bugs were found. None loses saved progress or miscounts money or slime.

**Tried on the built page,** in Chromium with touch emulated: twelve window sizes, two fingers at
once, keys after a click on a slider or a toast and in the help, a mouse button let go off the stall,
and saves that were old, cut short, changed underneath, blocked or full. In 19 whole shows of random
play, the receipt, the best takings, the hint and the slime's total were always right.

**Tried on the game itself:** 900 random games of three minutes, half of them changing the sheet
throughout. The fish never left the stall or stayed with Morag past 10 seconds, she never counted a
catch twice, and no catch of her throw was put down to the ice.

### Bugs, worst first

1. **On a touch screen, the paper buttons do nothing while another finger is down.**
   - **Input:** at 390 by 844 or 844 by 390, keep one finger on the stall, and tap "Take the paper"
     with another. Or, with a used sheet that the fish has long left, tap "Fresh sheet" that way, or
     while holding "Hold to squeeze".
   - **Right answer:** the paper changes hands, or reads "+0% (0 catches)". The game is played with
     two fingers, these buttons are the only way to do either by touch, and both are meant for use
     in mid-play, as when the fish is in the air. The squeeze button and the Tilt slider do get the
     second finger.
   - **Seen:** three taps did nothing, and the sheet stayed at "+21% (1 catch)", though the button
     looked available. With the first finger lifted, one tap worked. "Start a show" is the same.

2. **A flip that's made by tilting the paper can go uncounted.**
   - **Input:** open the page and take the paper. Lower it at (540, 620) in the stall's units, lift
     it to (540, 440) over a second, and keep the pointer still for 3 seconds. Set Tilt to 30°, then
     to -30° after 0.4 seconds, and to 0° after 0.4 more. The fish flies for 0.4 seconds, and comes
     to rest in the paper without touching the ice.
   - **Right answer:** a second catch, a wipe and "Flip it in paper". README.md makes a landing part
     of the same catch only "while you hold it still", and only a hop of under 0.3 seconds is still
     holding it.
   - **Seen:** it stays at "+21% (1 catch)" with 64 dabs on the fish, no trick is done, and a
     customer who wants a wet flip isn't served. Move the pointer 2 units half a second before the
     tilt, and the same flip gives "+42% (2 catches)", 49 dabs, the trick and the tip.

3. **After a tap on "Hold to squeeze", Space doesn't squeeze.**
   - **Input:** on a touch screen that has a keyboard too, at 1280 by 720, tap that button once.
     Point the mitts behind the thickest part with the mouse, and hold Space for 2.5 seconds.
   - **Right answer:** the fish squirts forward, as README.md's table says, and as it does after a
     click on the other controls under the stall.
   - **Seen:** no squirt. After a tap on the stall, the same squeeze earned "Squirt it forward".

### For the owner to decide

- **Should every hard fall end a run?** A drop is the fall that gets a "SLAP!", and that takes 0.3
  seconds with nothing touching the fish. Cradle it a meter above the ice, at (540, 200), and tilt
  to 30°. It slides off and hits the ice at 1.8 meters a second, with no "SLAP!", and the run goes
  on. README.md doesn't say what a drop is.
- **Should a bounce into a fresh sheet be its first catch?** README.md says no, while the ticket says
  that a landing in the new sheet "counts like any other landing". Random play did change Morag's
  sheet during such bounces. It costs the player one catch's grip, and no pass or tip.
- **Should other phones fit when they're on their side?** Only 390 by 844 upright was asked for. At
  932 by 430, the squeeze button, the paper buttons and the sliders are all below the fold. At 667
  by 375, starting a show shrinks the stall from 463 pixels wide to 199. At both, and at 844 by 390,
  "End the show" is wholly or partly below the fold.
