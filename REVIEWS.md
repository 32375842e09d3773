# Reviews

## 2027-01-09, at 90af2e2

One small bug, and five gaps for the owner to decide. Each was seen on the built page in Chromium,
at 1280 by 800, starting from a fresh figure with nothing saved.

**Tried on the page:** Both sides with a taped or pressed twin, Undo in the middle of a drag or a
run of keys, two tabs, links that are damaged, repeated or followed by Back, a damaged save, all 49
pleats set and then reloaded and shared, and seven window sizes. **Tried without the page:** about
900 random sessions of presses, tapes and pulls, 2,500 pulls with stiffened creases, each bird
crease pressed to every second degree, and each of the bird's pairs after a reload and after Undo.
Nothing panicked, and no figure's own saved work was refused.

### Bug: one crease stops the bird's tail in cases that README.md rules out

**Input.** Choose Tail ridge, set Stiffness to 10 and Resting angle to 62, and wait four seconds.
Drag the Tail 150 pixels right in half a second, and hold it for three.

**Right answer.** The Tail moves at least 20 pixels. That's README.md's measure for "One taped or
pressed crease never freezes a figure". It lists the cases that are left with one crease, and the
only stiffened ones are the Left outer and Left inner tail folds, at 100× and the low end.

**What it did.** The Tail moved 11 pixels, where a fresh bird's moves 126. These do the same:

| The only changed crease | The Tail moves |
|-|-|
| Right front flap: 100×, pressed to −43° | 10 pixels |
| Right shoulder ridge: 50×, pressed to 67° | 13 |
| Right rear flap: 5×, pressed to −83° | 15 |
| Right rear flap: pressed to −83°, and four seconds later taped shut | 17 |

Without the page, about 20 more settings fell short, from 2× up. None did with a press alone.

### For the owner to decide

README.md allows each of these, but each could hurt a folder. The worst is first.

1. **One click in an old tab erases work that was saved since.** Open the bird in two tabs. In the
   second, tape Left wing hinge and stiffen Crown, and close it. In the first, click the middle of
   the bird, which makes Left hip the Pull, and reload. Changes is empty, with no warning and nothing
   to undo. A link that's pasted into the old tab does the same, and doesn't say "Undo brings back
   your own". Should a change of Hold or Pull alone, or a link, win over another tab's creases?
2. **A link replaces saved work at once, and only that tab's Undo has the old.** Tape a crease, open
   someone's link to the bird, and reload. The tape is gone for good. If the link opens in a new tab
   that's then closed, the first tab still shows the tape, but loses it at its next reload. Should
   the replaced work outlast the tab?
3. **With stiff leading edges, the bird stays twisted after it's let go.** With Both sides on, set
   Left leading edge to 50× or 100×. Choose Left front flap under Pull, drag it 300 right in half a
   second, and let go a second later. The trailing edges stay at 93° and 177° in place of 134°, with
   the gauge at 0.3%, though nothing is taped, pressed or pulled. Tug it for me frees it. README.md's
   1,500 sessions all reset the creases before they look at the shape. Should it spring back?
4. **Tape shut can tape a crease wider open than it's folded on a fresh figure.** On the beak, with
   Both sides on, press Left bridge to 39° and wait four seconds. Tape Notch shut. It's taped at 82°,
   where a fresh Notch rests at 114°. README.md says "as far shut as the figure allows", but doesn't
   list another crease's press among the reasons to end short. Should the squeeze beat a press?
5. **Both sides can leave the bird lopsided.** Press both rear flaps to −83°. The left rests at −60°
   and the right at −3°, which is farther apart than the 35° that the ticket complains of.

### What's called proved

In a scratch copy, `stet prove` still passed with all of these slips at once. README.md now says
that each of those parts is only tested.

- The sliders record no Undo step.
- Every step of the figure's motion empties Undo and Redo.
- Resting angle presses to half of the angle that's asked for.
- A look at another figure resets one of this figure's creases.
- Stiffness moves the pin.
- No figure ever counts as still, which leaves the caption's claims with nothing to say.

## 2027-01-09, a second look, at a460f75

Two small bugs, and two gaps for the owner to decide. Each was seen on the built page in Chromium,
starting from a fresh figure with nothing saved. The code hasn't changed since the review above, so
its findings still stand.

**Tried on the page:** Undo's keys wherever the focus is and on a Russian keyboard, 105 steps undone
and redone, a pull released over the pattern, pinches and swipes on an emulated phone, storage
that's blocked or full, a clipboard that's missing or refuses, Back from another page, high
contrast, and two minutes of Tug it for me.

**Tried without the page:** Tape as it is on every crease, at rest and pulled. Tug it for me with
every pin, and the pin dropped on every pulled corner. Tape shut on each crease of the bird and the
beak, with every pin and with each other crease or pair stiffened. About 1,800 pulls with other pins
and views, 774 presses that were shared and then reset, and 900 sets of tapes put on and taken off.
Nothing panicked, no work was refused, and each figure that was freed went back to its first shape.

### Bug: Tape shut ends short in cases that README.md rules out

**Input.** At 1280 by 800, on the bird, choose Right rear flap under Hold. Choose the crease Left
rear flap, and press Tape shut.

**Right answer.** It's taped within 5° of 105°, where it ends on a fresh bird. That's README.md's
rule, and its exceptions include neither the pin's place nor a stiffened crease.

**What it did.** It was taped at 88°. These fall short too, with nothing pressed or pulled:

| The only earlier change | Taped shut | Ends at | On a fresh figure |
|-|-|-|-|
| Beak, both bridges at 100× | Notch | 146° | 174° |
| Beak, Throat at 100× | Notch | 154° | 174° |
| Bird, both leading edges at 100× | Left rear flap | 80° | 105° |
| Bird, Left foot under Hold | Left rear flap | 93° | 105° |

Without the page, some stiffened crease or pair left every one of the beak's creases over 5° short.
On the bird, only the flaps fell short.

### Bug: the pin doesn't swap with a pulled corner that's behind the paper

**Input.** At 1280 by 800, on the beak, choose Right cheek under Pull. Drag the pin onto the middle
of the ring that's labeled "pull", and drop it.

**Right answer.** Hold is Right cheek and Pull is Left cheek. README.md says "Dropping the pin on the
pulled corner swaps the two", and that ring is drawn, and can be dragged, even over a hidden corner.

**What it did.** The pin went into Bridge, 107 pixels away, and Pull stayed Right cheek. The ring
that shows where the pin will go was on Bridge too. On the bird with Back under Pull, the pin went
into Left wing tip. Without the page, the swap failed in the first view for 10 of the bird's 27
choices of Pull, 2 of the beak's 10 and 15 of the pleats' 41.

### For the owner to decide

Both were seen with emulated touch at 390 by 760, and not on a real phone.

1. **Scrolling from a slider changes the crease.** Press Left wing hinge to 160°. Put a finger on the
   middle of Resting angle's track, and swipe straight up. The page scrolls, and the hinge is now
   pressed to 112°, which is saved. Stiffness jumps to 50× in the same way. That's how Chromium's
   sliders behave, but the figure covers the top of the screen and doesn't scroll, so a thumb is
   likely to land on them. Should a swipe that scrolls leave the crease alone?
2. **A pinch that starts on the figure pulls it, and doesn't zoom.** Put one finger on the bird's
   body and another beside it, and spread them. The zoom stays as it was, Left hip is dragged, and it
   becomes the Pull. A pinch zooms only if the first finger misses the figure. Should a second finger
   turn a pull into a pinch?
