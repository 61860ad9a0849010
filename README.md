# A Very Slippery Salmon

Try to hold a floppy, wet salmon. It squirts out of a squeeze, drapes over your mitts and slithers
across the ice. Morag waits at the far end of the stall with a sheet of paper, and sends back
whatever reaches her. There are ten tricks to learn, each with a hint, and after that a rally to
keep up and a show to put on for tips.

| To | Mouse | Touch | Keys |
|-|-|-|-|
| Move your hands | Move | One finger | Arrows |
| Squeeze, harder the longer you hold | Hold the button | A second finger, or the button | Space, or A or D for one hand |
| Tilt them | Wheel | Slider | Q and E |
| Limit your strength | Slider | Slider | S and W |
| Take the paper, or give it back | Button | Button | P |
| Get a fresh sheet | Button | Button | F |
| Turn the sound off or on | Button | Button | M |

Every button answers a tap once, whatever other fingers are down, and they go on steering or
squeezing unless the tap opens the help. A finger that scrolls, pinches or strays by more than 15
pixels presses nothing.

On a phone that's on its side, from 667 by 375 to 956 by 440, the stall is at least 340 pixels wide,
with the controls on its left and the boards on its right. The hint, the controls, and a show's
figures, customers and "End the show" need no scrolling, and starting a show doesn't move the stall.
As in any window, "Hold to squeeze" is only there on a touch screen.

The nine letter keys follow one rule on every keyboard.

- A key that types one of those letters, small or capital, does that letter's job wherever it is.
- A key that types a letter of another alphabet, such as Cyrillic or Greek, goes by its place on
  QWERTY. The vowel signs of Hindi or Thai count as letters.
- Any other key does none of those jobs, whether it types another Latin letter, a digit, a
  punctuation mark or nothing yet, as an accent key does. Nor does any key with Ctrl, Alt or Meta.

Greek and Hebrew get no exception. Both type punctuation at Q's place, and Hebrew does at W's too,
so there the wheel and the sliders do those jobs.

A held key keeps its job until it comes up, even if Shift, Caps Lock or the layout changes in
between. Letting go of ⌘ (Meta) lets go of every key, since a Mac doesn't report one that comes up
while ⌘ is down.

Your tricks, your best rally and your best takings are kept in the browser. A reload brings a fresh
fish, and abandons a show.

    stet run --watch    # serves it at http://127.0.0.1:8080
    stet test --scripts # needs Chromium, and Python 3.10 for the scripts
    stet prove
    stet release        # writes the site to site/dist

It's written in Stet, whose pages are experimental. It has only been tried in Chromium, where touch
and the keyboard layouts were emulated, and not on a Mac. Nobody has listened to the sounds.

## A fresh sheet

"Fresh sheet" gives whoever has the paper a new one, held in the same way: clean, uncreased and at
"+0% (0 catches)". It's free, in a show or out of one, and leaves the fish and the mitts as they are.
It never by itself makes a catch, a pass, a trick or a tip, or ends a rally, a run, a cradle or a
dangle.

While the fish touches the sheet, and for half a second after, the button looks unavailable, and a
press does nothing and isn't kept for later. Nor does F do anything while the help is open.

Where the ticket was silent:

- **The old sheet goes in the bin with its slime,** since only rinsing may change the total. Those
  dabs stay there until a reload, and the slime's board shows them as "Bin" once there are any.
- **Handing the paper over doesn't cut the half second short.**
- **A bounce is still part of the same catch.** If a fish that's been caught bounces out of the old
  sheet and comes down in the new one, it's wiped again, but that's no new catch. Any other landing
  in the new sheet counts as usual.
- **Holding F down changes the sheet once at most,** as the key goes down.

## The show

"Start a show" begins three minutes of play, at any time. Starting or ending one leaves the fish,
the slime and the paper as they are, and the fish moves just as it does without one. Tricks and
passes still count. The help stops all the show's clocks while it's open.

One customer comes at once. Another comes whenever fewer than three are waiting and 5 seconds have
passed since the last came. Each waits 45 seconds, and then walks off. Each asks for one stunt,
judged as its trick is, with the fish wet (48 dabs or more on it) or dry (24 or fewer).

| Stunt | Dry | Wet |
|-|-|-|
| Cradle it | £2 | £4 |
| Flip it in paper | £2 | £4 |
| Toss and catch it | £3 | £5 |
| Throw it to Morag | £4 | £6 |
| Catch her throw | £4 | £6 |
| Dangle it by the tail | £5 | never asked |

A show shuffles these eleven requests, deals them all, and then shuffles again.

- **A flight** counts for a customer who's waiting when the catch is made. Its slime is read at
  take-off, and a bounce isn't a new take-off.
- **A cradle or a dangle** needs its full time with that customer waiting and the slime right
  throughout, and finishes only with the fish on the mitts. Once it has served someone, its time
  starts again.
- **One stunt serves one customer:** whoever it suits that has waited longest. They tip and leave.
- **A tip** is the table's price, plus £1 for each customer already served in the run, up to £3
  extra. A walk-off or a drop ends the run, and costs no money.
- **A stunt that finishes just as time runs out** is in time, and is paid first.
- **At closing,** or at "End the show", anyone still waiting goes home, and isn't a walk-off. The
  takings then count toward the best, and a receipt stays until it's dismissed.
- **The hint under the stall** is for the stunt of whoever has waited longest. With nobody waiting,
  it's the one that you'd see without a show.

Where the ticket was silent:

- **Take-off is the last moment that the thrower has the fish.** A hop of under 0.3 seconds back onto
  the same mitts or paper is still holding it. A flight may take off before the show starts.
- **A customer who comes in the very tick of a catch** has missed it.
- **The show's time is the game's time,** so it also stops while the tab is hidden.
- **The receipt lies beside the stall, and play goes on,** so closing doesn't take your hands off the
  fish. Starting another show dismisses it too.
- **The show takes the place of the list of tricks** until its receipt is dismissed.
- **A show that takes nothing** makes £0 the best, if there was none.

## Where the brief was silent

- **Rinsing works both ways.** Water washes dabs off the mitts and the paper, but brings out fresh
  ones on the fish, up to six on each of its 16 places. So a fish that's been wiped dry can be made
  slippery again without starting over. The sprayer runs while your hands are under it.
- **"Squirts out of any squeeze" means any squeeze at full strength,** which is where the strength
  starts. A gentler one may hold for good. After a full one, with the hands still, the fish is out
  of both mitts within 5 seconds at the starting spread, and within 10 at any other.
- **A full squeeze runs its course.** After 1.5 seconds on the fish, a mitt that has lost it can't
  take it again. After 3, a fish that's still in the mitts, or has slid back into them, springs out
  toward Morag whichever end was squeezed. The mitts grip afresh once you let go or ease off, or the
  fish has been out of them for a second.
- **A jammed fish springs toward Morag** because the other way may be blocked. In games drawn from
  all over the player's side, about one full squeeze in seven ends like that, mostly after it has
  sent the fish to the near wall. In about one in 150, the spring goes against the squeeze with no
  wall to blame. Tests keep those rates under one in six and one in sixty.
- **A catch in paper** is 0.4 seconds of lying in it, clear of the ice, or 0.6 seconds at rest there,
  or any touch once it has stayed for 0.7, in any shape, still or rocking. A hop of under 0.3 seconds
  doesn't end a stay, so the catch always comes within a second. Handing the paper over ends a catch.
- **Each landing wipes one dab from each place that it touches.** Until the fish is caught, it's wiped
  afresh whenever it has been away for over 0.25 seconds. Slime that the paper has soaked up doesn't
  make it slippery.
- **A bounce is part of the same catch,** in Morag's paper or in yours while you hold it still, even
  if it comes down in a fresh sheet. Tilting the paper isn't holding it still, so a tilt that sends
  the fish up for 0.3 seconds or more makes a flip like any other.
- **A cradle finishes only with the fish on the mitts.** A hop of under 0.3 seconds counts toward its
  time if the fish comes back onto them. If the time is up in mid-hop, it finishes when the fish is
  back, and not at all if it never is.
- **A drop takes 0.3 seconds in the air,** so slithering off the mitts may not be one. Once the fish
  has been in your paper for 0.4 seconds, that has broken its fall, even if it isn't caught yet. So
  lowering it gently onto the ice is no drop, and nor is its slithering out.
- **Morag has the fish back on your side within 10 seconds,** unless you keep it in the air. If it's
  still loose on hers after 6, say because it keeps glancing off your mitts, she heaves it high over
  them.
- **A fish that's in your own mitts or paper is yours,** even if you hold it out over Morag's side,
  and that time doesn't count. She never takes it out of the air, so if she was about to send it
  back, she waits until it comes down on the ice or in her paper. A fish that you haven't gripped is
  loose while any of it lies there.
- **Passes take turns.** One is a catch by Morag from you, and the next is your catch of her throw.
  Lifting the fish out of her paper isn't a pass, and nor is putting it back.
- **A flip from your paper to Morag is a pass,** if you give her the paper in time. It doesn't earn
  "Throw it to Morag", which takes a throw from the mitts. Letting the fish slide from the mitts into
  her paper counts as one.
- **The ice takes no slime.** The drops that fly about are water.

## The rules, and how they're checked

These are proved for every input, short of a count overflowing 64 bits, except where they say
otherwise. The proofs cover the rules, and not the page around them. That the page hands each press
and each stunt to the rules, and shows and saves their answers, is only tested.

- **Only rinsing changes the total slime.** No tick of the game changes it unless the sprayer is
  running. It rises only if water falls on the fish, and falls only if water falls on a mitt or the
  paper. Dabs are whole, and no count goes below zero. Changing the sheet leaves the total alone,
  and no tick changes what's in the bin.
- **Slime comes and goes only where something touches or the water falls,** unless it goes to the
  bin with its sheet. Six times a second, water adds a dab to each of the fish's 16 places that it
  falls on and that has room, and washes some off a mitt or the paper. A smear or a wipe moves one
  dab at most, between the two things that touch. A sheet wipes just the places that press on it,
  once each in a landing.
- **Each touch goes by the slime at the place touched,** and by the slime on that mitt or the catches
  that the paper has made. That's so for a squeeze, a palm, the paper and the ice.
- **A grip holds just when its friction can take the squeeze's push and the load,** and otherwise the
  fish slips the way that it's pushed.
- **A steeper taper pushes harder, and both mitts count.** From 2% to 98% of full strength, every dab
  loosens a grip, and it's weaker head first.
- **A squeeze by itself never goes the wrong way.** Behind the thickest part it can't send the fish
  back, and ahead of it, it can't send it forward. The spring after 3 seconds isn't bound by that.
- **A full squeeze by itself always makes the fish slip,** with one mitt or two, however dry it is.
  One mitt at 10% to 40% behind the thickest part never pushes it out, however slimy it is.
- **No squeeze at full strength has hold of the fish for more than 3 seconds on end,** and no gentler
  one is timed. After 1.5 seconds of a full one, no mitt takes a new hold.
- **The fish springs just if it's still in the mitts after those 3 seconds,** and toward Morag. That
  it then gets clear and stays out is only tested.
- **Morag only throws or shoves a fish that lies on the ice or in her paper,** and never one that
  you grip. That she does return it, and in time, is only tested.
- **A sheet never counts a catch while the fish is on the ice,** and never loses one. Whoever is
  handed the paper has to make a catch of their own.
- **No fish stays in a sheet for a second without being caught,** however little of it touches. A stay
  begins with any touch, and ends only on the ice, after 0.3 seconds away, or when the paper is handed
  over. That the catch is then called, that a landing is just one, and that a brush is none, are only
  tested.
- **A fresh sheet has caught, wiped and soaked up nothing,** and hangs just as the old one did. The
  fish, the mitts, their slime and Morag are left as they were. That it then plays just as the first
  sheet did, and is drawn clean, is only tested.
- **The sheet can be changed just when the fish has been off it for half a second,** and a press
  before that changes nothing.
- **Changing the sheet makes no catch, pass, trick or tip, and ends no rally, run, cradle or
  dangle.** That's proved for the moment of the change. What follows, such as the fish's next
  landing, is only tested.
- **No cradle or dangle earns a trick or a tip unless the fish touches a mitt as it finishes,** and
  neither the ice nor the paper. That a cradle does finish once a hop is over is only tested.
- **The scales have less traction head first** on mitts, paper and ice, and every dab on the fish or
  on a mitt lowers the traction.
- **Paper that has made more catches has more traction.**
- **The gauge goes by the slime as it lies.** Its limit is the lightest squeeze, from 30% up, that
  by itself drives the fish out of the grip. That it's drawn, and green that far, is only tested.
- **A key counts as just one of the game's keys, or as none,** by the rule above, and is no longer
  held once it comes up, whatever it types by then. ⌘ coming up lets go of them all. Which
  characters belong to another alphabet, where QWERTY has each key, and that a key then does its own
  job and no other, are only tested.
- **A customer tips once at most, and only for their own request, finished while they waited.** A
  stunt serves the one who has waited longest of those it suits, even in their last tick. A cradle or
  a dangle is timed afresh when they come, when the slime becomes right, and when it serves someone.
- **The takings are the sum of the tips,** and so are the receipt's lines. Each tip is the price plus
  the run, up to £3 extra, and just a drop or a walk-off ends the run. The prices are only tested.
- **Everyone who came has been served, has walked off or gone home, or is waiting,** and no more than
  three wait. They come and walk off just when the rules say, and nobody walks off at closing.
- **A catch meets the request for its stunt, wet or dry by the slime that was noted for its flight.**
  That the slime is noted at take-off, and not again in the air, is only tested.
- **While anyone's waiting, a show picks the hint for whoever has waited longest.**
- **Each shuffle deals all eleven requests, once each.** That the shuffles vary is only tested.
- **Recording a show's takings keeps the larger as the best,** and leaves the tricks and the rally.

The proofs stop at the motion, which is in floating point, and is only tested. That includes which
places are touched, whether the fish is on the ice or in a fist, what the load is, which way it's
sliding over a palm, the paper or the ice, when the sprayer runs and where its water reaches, where
one landing ends, and what counts as a catch, a drop, a pass or a trick. It also includes that the
fish really does shoot, drape, slide and come back within reach. Sliding is tested on the ice, a palm
and the paper with the fish facing either way.

Whole games are played on drawn landings, squeezes and moves. They check that a fish that stays in
the paper is one catch, that Morag's return and the escape from a full squeeze come in time, that
passes take turns, and how seldom the fish springs. The games of drawn moves also check at every
tick that it's in the stall, and that each place is within a quarter of its length. Page tests play
it by mouse, keys and touch, and read back the figures, the slime on the fish, the arrows and the
gauge. A page test's keyboard is always QWERTY, so test/layouts.py sends Chromium the keys of eight
layouts. Other games change the sheet during a flip, a bounce, a rally, a cradle and a dangle, and
at drawn moments.

Drawn games also lower the paper soon after a landing, send the fish up by tilts, jerks and snaps,
and make a cradle hop. Page tests tap each kind of button with another finger down, and put four
fingers down and up in drawn orders. They measure 15 sideways windows, and every hint and request at
667 by 375.

Whole shows are compared with a plain model of the rules, and each stunt is played for a customer
with the real fish. A show is never given the stall, only told about it. Page tests check that the
fish moves the same with a show as without, that the help stops the clocks, what the customers and
the receipt say, and that it all fits 1280 by 720 and 390 by 844. test/shows.py lets two shows run
out on the built page, with Space and the mouse button held at closing.

The rest of the picture was checked by eye. None of these rules relies on a check at run time.

## Known limits

- After a tap on "Hold to squeeze", Space doesn't squeeze until the stall is tapped.
- The scenery isn't drawn again after the browser restarts its GPU process.
- A key that's held while going Back is still held after Forward.
- The left mouse button's press or release is missed while another button is down.
- On a sideways phone that's smaller than the supported ones, a show can leave the stall tiny.

## The code

The page is all in site/src.

| Where | What |
|-|-|
| rules/ | The fish's shape, the slime, the grip, how a full squeeze ends and what each key is, with their claims |
| physics/ | The spine, the mitts, the paper, the sprayer and Morag |
| stall.stet | One tick of all that, 480 times a second |
| umpire.stet, tricks.stet, flourishes.stet | What happened, what it earns, and what's said about it |
| requests.stet, show.stet | What customers ask for, and the show's rules, with their claims |
| picture/ | The drawing |
| game.stet, controls.stet, taps.stet, sound.stet | The page's state |
| app.stet, stage.stet, toolbar.stet, boards.stet, show_boards.stet, help.stet | Its views |

The page uses Stet's look, icons, dialog, toasts and shortcuts. The keys that are held down have their
own handlers, since the shortcuts widget reports presses and not releases. The receipt
isn't a dialog, since that would take the pointer and the keys from a player who has the fish. Nor is
it a data_table, since it's a plain list that keeps the order of the tips, with nothing to sort or
filter. The customers aren't avatars, which only show initials.
