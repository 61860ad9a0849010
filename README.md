# A Very Slippery Salmon

This is a game about holding a floppy, wet salmon. The fish squirts out of a squeeze, drapes over
your mitts and slithers across the ice. Morag waits at the far end of the stall with a sheet of
paper, and sends back whatever reaches her. There are ten tricks to learn, and after that a rally to
keep up and a show to put on for tips.

## Running it

The game is a web page, written in Stet. Run this in the project's folder, and then open
http://127.0.0.1:8080.

    stet run --watch

To try it, leave the mouse alone and hold the down arrow for a second, which lowers your mitts onto
the fish. Then hold Space for two seconds. The fish shoots toward Morag, the page says "Done: Squirt
it forward", and the hint under the stall moves on to the next trick.

These commands check the game and build it.

    stet test --scripts # needs Chromium, and Python 3.10 for the scripts
    stet prove
    stet release        # writes the site to site/dist

## Playing it

| To | Mouse | Touch | Keys |
|-|-|-|-|
| Move your hands | Move | One finger | Arrows |
| Squeeze, harder the longer you hold | Hold the button | A second finger, or the button | Space, or A or D for one hand |
| Tilt them | Wheel | Slider | Q and E |
| Limit your strength | Slider | Slider | S and W |
| Take the paper, or give it back | Button | Button | P |
| Get a fresh sheet | Button | Button | F |
| Turn the sound off or on | Button | Button | M |

Each trick has a hint, which you can see by picking it from the list. Your tricks, your best rally
and your best takings are kept in the browser. A reload brings a fresh fish, and abandons a show.

## What's proved and what's only tested

Each subject below gives its rules, and lists the proved ones last. Those hold for every input,
short of a count overflowing 64 bits, and none relies on a check at run time. **Every other rule is
only tested.**

The proofs stop at the motion, which is in floating point. So it's only tested that the fish really
shoots, drapes and slides, which places it touches, whether it's on the ice or in a fist, what load
is on a grip, and where the water reaches. They also stop at the page. That it hands each press and
each stunt to the rules, and shows and saves their answers, is only tested.

## The rules

### Slime

Slime is counted in whole dabs, which lie on the fish's 16 places, the mitts and the paper. The ice
takes none, and the drops that fly about are water. The sprayer runs while your hands are under it,
so a fish that's been wiped dry can be made slippery again.

These rules are proved.

- Only rinsing changes the total. It rises only if water falls on the fish, and falls only if water
  falls on a mitt or the paper. No count goes below zero.
- Six times a second, water adds a dab to each place that it falls on, up to six, and washes some
  off a mitt or the paper.
- Otherwise slime only moves between two things that touch, a dab at a time, or goes to the bin with
  its sheet. Nothing takes it out of the bin.
- Each touch, by a squeeze, a palm, the paper or the ice, goes by the slime at the place touched.
  Every dab there or on the mitt lowers the traction, and the scales have less of it head first.

### Gripping and squeezing

The fish squirts out of any squeeze at full strength, which is where the strength starts. A gentler
one may hold for good. With the hands still, a full squeeze loses the fish from both mitts within 5
seconds at the starting spread, and within 10 at any other. The mitts grip afresh once you let go or
ease off, or the fish has been out of them for a second. A gauge over the mitts is green up to the
grip's limit.

A fish that jams in the mitts springs out, always away from the near wall, which may block it. About
one full squeeze in seven ends like that, mostly after it has sent the fish to that wall. In about
one in 150, the spring goes against the squeeze with no wall to blame. Tests keep those rates under
one in six and one in sixty.

These rules are proved.

- A grip holds just when its friction can take the squeeze's push and the load. Otherwise the fish
  slips the way that it's pushed.
- A steeper taper pushes harder, and both mitts count. From 2% to 98% of full strength, every dab
  loosens a grip, and it's weaker head first.
- A squeeze by itself can't send the fish back from behind its thickest part, or forward from ahead
  of it.
- A full squeeze by itself always makes the fish slip, with one mitt or two, however dry it is. One
  mitt at 10% to 40% behind the thickest part never pushes it out, however slimy it is.
- After 1.5 seconds of a full squeeze on the fish, no mitt takes a new hold, and after 3, none has
  hold. The fish springs, toward Morag, just if it's in the mitts then or slides back into them,
  whichever end was squeezed. No gentler squeeze is timed.
- The gauge's limit is the lightest squeeze, from 30% up, that by itself drives the fish out, with
  the slime as it lies.

### Catching in paper

A landing begins when the fish touches the paper. It ends when the fish has been away for 0.3
seconds, and anything shorter is only a hop. It becomes one catch after 0.4 seconds of lying in the
paper, or 0.6 at rest there, or at any touch once the fish has stayed for 0.7, in any shape, still
or rocking. A brush is no catch.

A caught fish's bounce is part of the same catch, in Morag's paper or in yours while you hold it
still. Tilting isn't holding it still, so a tilt that sends the fish up for more than a hop makes a
flip. Each landing wipes the fish afresh, and until it's caught, so does coming back from a hop of
over 0.25 seconds.

These rules are proved.

- No fish stays in a sheet for a second without being caught, however little of it touches. Only the
  ice, 0.3 seconds away or handing the paper over cuts a stay short.
- A sheet never counts a catch while the fish is on the ice, and never loses one.
- Handing the paper over ends a catch, so whoever gets it has to make their own.
- A sheet wipes only the places that press on it, by one dab each, and not again until the fish has
  been away.
- Paper has more traction for each catch that it has made, whatever slime it has soaked up.

### A fresh sheet

"Fresh sheet" gives whoever has the paper a new one for free, in a show or out of one. It's drawn
clean and uncreased, reads "+0% (0 catches)", and plays just as the first one did. The slime's board
shows the old sheets' dabs as "Bin" once there are any, until a reload. A bounce that comes down in
the new sheet is wiped again but is no new catch, and any other landing counts as usual.

The button looks unavailable while the sheet can't be changed. F changes it once at most, as the key
goes down, and does nothing while the help is open.

These rules are proved.

- The sheet can be changed just when the fish has been off it for half a second, even if it has been
  handed over since. An earlier press changes nothing, and isn't kept for later.
- A fresh sheet has caught, wiped and soaked up nothing, and hangs just as the old one did. The
  fish, the mitts, their slime and Morag are left as they were.
- The change itself makes no catch, pass, trick or tip, and ends no rally, run, cradle or dangle.

### Morag and passes

Morag has the fish back on your side within 10 seconds, unless you keep it in the air. If it's still
loose on her side after 6, she heaves it high over your mitts. Time in your own mitts or paper
doesn't count, even over her side. A fish that you haven't gripped is loose while any of it lies on
the ice or in her paper.

Passes take turns. One is her catch from you, and the next is your catch of her throw. Lifting the
fish out of her paper isn't a pass, and nor is putting it back. A flip from your paper is a pass if
you give her the paper in time, but "Throw it to Morag" takes a throw from the mitts. Letting the
fish slide from the mitts into her paper counts as one.

It's proved that she only throws or shoves a fish that lies on the ice or in her paper. She never
takes one that you grip, or one that's in the air.

### Cradles, dangles and drops

A cradle takes three seconds, and a dangle takes two. A hop counts toward a cradle's time if the
fish comes back onto the mitts. If the time is up in mid-hop, the cradle finishes when the fish is
back.

A drop takes 0.3 seconds in the air, so slithering off the mitts may not be one. Once the fish has
been in your paper for 0.4 seconds, that has broken its fall, even if it isn't caught yet. So
lowering it gently onto the ice is no drop, and nor is its slithering out. While the fish is above
the picture, an arrow gives its height.

It's proved that no cradle or dangle earns a trick or a tip unless the fish touches a mitt as it
finishes, and neither the ice nor the paper.

### The show

"Start a show" begins three minutes of play, at any time. Starting or ending one leaves the fish,
the slime and the paper as they are. The fish moves as it always does, and tricks and passes still
count. The show's clocks stop while the help is open or the tab is hidden.

Each customer asks for one stunt, judged as its trick is, with the fish wet (48 dabs or more on it)
or dry (24 or fewer). These are the prices, and the order varies from show to show.

| Stunt | Dry | Wet |
|-|-|-|
| Cradle it | £2 | £4 |
| Flip it in paper | £2 | £4 |
| Toss and catch it | £3 | £5 |
| Throw it to Morag | £4 | £6 |
| Catch her throw | £4 | £6 |
| Dangle it by the tail | £5 | never asked |

A flight's slime is noted at take-off, which is the last moment that the thrower has the fish, and
may be before the show starts. A bounce isn't a new take-off, and nor is a hop back onto the same
mitts or paper.

The show takes the place of the list of tricks. When it closes, or at "End the show", its takings
count toward the best, and a receipt lies beside the stall while play goes on, until you dismiss it
or start another show. While nobody is waiting, the hint is the one that you'd see without a show.

These rules are proved.

- A show shuffles the eleven requests, deals them all, and then shuffles again.
- One customer comes at once. Another comes whenever fewer than three are waiting and 5 seconds have
  passed since the last came.
- Each waits 45 seconds, and then walks off. Anyone who's waiting at the end goes home instead.
  Nobody is forgotten.
- The hint that a show picks is for whoever has waited longest.
- A customer tips once at most, and only for their own request, finished while they waited. One who
  comes in the very tick of a catch has missed it.
- A stunt serves one customer, who has waited longest of those that it suits. If it finishes just as
  time runs out, it's in time, and is paid first.
- A catch is wet or dry by the slime that was noted for its flight.
- A cradle or a dangle needs its full time with that customer waiting and the slime right
  throughout. Once it has served someone, its time starts again.
- A tip is the price, plus £1 for each customer already served in the run, up to £3 extra. Just a
  walk-off or a drop ends the run, and neither costs money.
- The takings are the sum of the tips, and so are the receipt's lines.
- Recording a show's takings keeps the larger as the best, which is £0 after a first show that takes
  nothing. It leaves the tricks and the rally alone.

### Screens, fingers and the wheel

"Hold to squeeze" is only there on a touch screen. Every button answers a tap once, whatever other
fingers are down, and they go on steering or squeezing unless the tap opens the help. A finger that
scrolls, pinches or strays by more than 15 pixels presses nothing. The wheel doesn't tilt while Ctrl
is held.

A show fits a window of 1280 by 720, or a phone of 390 by 844, without scrolling. A sideways phone
is supported from 667 by 375 to 956 by 440. There the stall is at least 340 pixels wide, with the
controls on its left and the boards on its right, and starting a show doesn't move it. The hint, the
controls, and a show's figures, customers and "End the show" need no scrolling.

### Keyboards

The nine letter keys work on any layout. Greek and Hebrew get no exception to the rules below. Both
type punctuation at Q's place, and Hebrew does at W's too, so there the wheel and the sliders do
those jobs. The vowel signs of Hindi or Thai count as letters.

These rules are proved. Which characters belong to another alphabet, where QWERTY has each key, and
that a key then does its own job and no other, are only tested.

- A key that types one of the nine letters, small or capital, counts as that letter wherever it is.
- A key that types a letter of another alphabet, such as Cyrillic or Greek, goes by its place on
  QWERTY.
- No other key counts as one of the nine, whether it types another Latin letter, a digit,
  punctuation or nothing yet, as an accent key does. Nor does any key with Ctrl, Alt or Meta.
- A held key keeps its job until it comes up, even if Shift, Caps Lock or the layout changes in
  between. It then lets go, whatever it types by then.
- Letting go of ⌘ (Meta) lets go of every key, since a Mac doesn't report one that comes up while ⌘
  is down.

## Known limits

- After a tap on "Hold to squeeze", Space doesn't squeeze until the stall is tapped.
- The scenery isn't drawn again after the browser restarts its GPU process.
- A key that's held while going Back is still held after Forward.
- The left mouse button's press or release is missed while another button is down.
- On a sideways phone that's smaller than the supported ones, a show can leave the stall tiny.

Stet's pages are experimental. The game has only been tried in Chromium, where touch and the
keyboard layouts were emulated, and not on a Mac. Nobody has listened to the sounds.

## The code

The page is all in site/src, and site/style.css says which layout each window gets.

| Where | What |
|-|-|
| rules/ | The tick rate, the fish's shape, the slime, the grip, how a full squeeze ends and what each key is |
| physics/ | The spine, the mitts, the paper and a landing in it, the sprayer and Morag |
| stall.stet | One tick of all that, 480 times a second |
| umpire.stet, umpire/, tricks.stet, flourishes.stet | What happened, what it earns, and what's said about it |
| requests.stet, show.stet | What customers ask for, and the show's rules |
| picture/ | The drawing |
| game.stet, controls.stet, taps.stet, sound.stet | The page's state |
| app.stet, stage.stet, toolbar.stet, boards.stet, show_boards.stet, help.stet, focus.stet | Its views |
| helpers/ | What the tests share: a player, positions to start from, and ways to drive the page |

The tests are filed by subject. Many play whole games from random moves, some of which check at
every tick that the fish is in the stall, with each place within a quarter of its length. Whole
shows are compared with a plain model. Page tests play by mouse, keys and touch, read back the
figures and parts of the picture, and measure the layouts. The scripts in test/ do what a page test
can't, such as typing on eight keyboard layouts. The rest of the picture was checked by eye.

The page uses Stet's look, icons, dialog, toasts and shortcuts. The keys that are held down have
their own handlers, since the shortcuts widget reports presses and not releases. The receipt isn't a
dialog, since that would take the pointer and the keys from a player who has the fish. Nor is it a
data_table, since it's a plain list that keeps the order of the tips, with nothing to sort or
filter. The customers aren't avatars, which only show initials.
