# Reviews

## 2027-01-09, at 90af2e2

One small bug, and five gaps for the owner to decide. Each was seen on the built page in Chromium,
at 1280 by 800, starting from a fresh figure with nothing saved.

**Tried on the page:** Both sides with a taped or pressed twin, Undo in the middle of a drag or a
run of keys, two tabs, links that are damaged, repeated or followed by Back, a damaged save, all 49
pleats set and then reloaded and shared, and seven window sizes. **Tried without the page:** about
900 random sessions of presses, tapes and pulls, 2,500 pulls with stiffened creases, each bird
crease pressed to every second degree, and each of the bird's pairs after a reload and after Undo.
Nothing panicked, and no figure's own saved work was refused.

### Bug: one crease stops the bird's tail in cases that README.md rules out

**Input.** Choose Tail ridge, set Stiffness to 10 and Resting angle to 62, and wait four seconds.
Drag the Tail 150 pixels right in half a second, and hold it for three.

**Right answer.** The Tail moves at least 20 pixels. That's README.md's measure for "One taped or
pressed crease never freezes a figure". It lists the cases that are left with one crease, and the
only stiffened ones are the Left outer and Left inner tail folds, at 100× and the low end.

**What it did.** The Tail moved 11 pixels, where a fresh bird's moves 126. These do the same:

| The only changed crease | The Tail moves |
|-|-|
| Right front flap: 100×, pressed to −43° | 10 pixels |
| Right shoulder ridge: 50×, pressed to 67° | 13 |
| Right rear flap: 5×, pressed to −83° | 15 |
| Right rear flap: pressed to −83°, and four seconds later taped shut | 17 |

Without the page, about 20 more settings fell short, from 2× up. None did with a press alone.

### For the owner to decide

README.md allows each of these, but each could hurt a folder. The worst is first.

1. **One click in an old tab erases work that was saved since.** Open the bird in two tabs. In the
   second, tape Left wing hinge and stiffen Crown, and close it. In the first, click the middle of
   the bird, which makes Left hip the Pull, and reload. Changes is empty, with no warning and nothing
   to undo. A link that's pasted into the old tab does the same, and doesn't say "Undo brings back
   your own". Should a change of Hold or Pull alone, or a link, win over another tab's creases?
2. **A link replaces saved work at once, and only that tab's Undo has the old.** Tape a crease, open
   someone's link to the bird, and reload. The tape is gone for good. If the link opens in a new tab
   that's then closed, the first tab still shows the tape, but loses it at its next reload. Should
   the replaced work outlast the tab?
3. **With stiff leading edges, the bird stays twisted after it's let go.** With Both sides on, set
   Left leading edge to 50× or 100×. Choose Left front flap under Pull, drag it 300 right in half a
   second, and let go a second later. The trailing edges stay at 93° and 177° in place of 134°, with
   the gauge at 0.3%, though nothing is taped, pressed or pulled. Tug it for me frees it. README.md's
   1,500 sessions all reset the creases before they look at the shape. Should it spring back?
4. **Tape shut can tape a crease wider open than it's folded on a fresh figure.** On the beak, with
   Both sides on, press Left bridge to 39° and wait four seconds. Tape Notch shut. It's taped at 82°,
   where a fresh Notch rests at 114°. README.md says "as far shut as the figure allows", but doesn't
   list another crease's press among the reasons to end short. Should the squeeze beat a press?
5. **Both sides can leave the bird lopsided.** Press both rear flaps to −83°. The left rests at −60°
   and the right at −3°, which is farther apart than the 35° that the ticket complains of.

### What's called proved

In a scratch copy, `stet prove` still passed with all of these slips at once. README.md now says
that each of those parts is only tested.

- The sliders record no Undo step.
- Every step of the figure's motion empties Undo and Redo.
- Resting angle presses to half of the angle that's asked for.
- A look at another figure resets one of this figure's creases.
- Stiffness moves the pin.
- No figure ever counts as still, which leaves the caption's claims with nothing to say.
