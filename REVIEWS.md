# Reviews

The four bugs below, and Engrave on narrower phones, have since been mended. The owner has left the other five questions as they are, and README.md says what happens in each.

## 2027-01-09, after gilding

**Tried in the page, with pictures:** gilding initials and Fine strokes, late and repeated presses, Engrave in 18 window sizes, letting go over the toolbar, losing the GPU, nonsense in storage, and random clicks.

**Tried on the rules alone:** pools of 12 to 240 drops, poured in rings and lines too, and pressed early, late and off center; pressing again, and reheating, before and after gilding; and a second seal at six distances from a gilded one. Six random sessions of 500 inputs had no panic, and watching never changed the visitor's wax or gold in them. The writer worked for ten minutes in each layout without a fault.

### Bugs

Both were seen in the page at 960 by 600, on a fresh envelope. For each, hold Indigo on the middle for 4.3 seconds, which is 20 drops, and choose Press.

1. **A second press of the same signet, a few pixels off, makes a whole seal count as ruined, and Gild then spoils it.**
   - Input: with the Flower, wait 5 seconds, and hold the signet on the middle for 3.1. The page says "The wax is settling" and 95%. Half a second later, press for a second, 6 pixels to the right. Wait 2 seconds, and click Gild.
   - Right: the Flower still looks whole, with no gaps, so the share should stay near 95% and Gild should pick it out. README.md says that pressing a design again "loses nothing", and the ticket says that Gild picks out the design, ring and all.
   - Seen: "Pressed too late, so the design has gaps" and "3% of the design shows". Gild puts a few stray flecks on the Flower and a sliver beside its ring, and is then disabled.
   - On the rules alone, it also happens to a seal that's already called crisp, at 2 to 15 cells off (4 to 30 pixels), up to a second or two after the lift. The wax then still matches the Flower by 95%, and it gets no gold at all. For a seal that was held until "It has set", I saw it at a tenth of a second after the lift, and not at half a second.

2. **A late press that leaves a gap in the ring is called crisp, with "100% of the design shows".**
   - Input: cut WWW first. After dripping, wait 13.4 seconds, hold the signet on the middle for 4, and click Gild and Admire.
   - Right: a share that's below that of a whole seal, and either a whole gold ring or advice that there are gaps. SPEC.md says that pressing too late leaves gaps, and README.md says that a crisp design is gilded whole.
   - Seen: "A crisp seal" and 100%, while the gold ring is broken on the left for about the height of the letters, and is ragged along the top. The same pool, pressed on time, has a whole ring and gets only 94%.
   - On the rules alone, a Blank that's pressed 13 seconds after 17 drops is crisp at 100%, with gold on 60% of its ring. The Flower and the Bee are called crisp with as little.

### For the owner to decide

- **Should Engrave fit narrower phones?** README.md promises only three sizes, and 390 by 664 is fine. At 375 or 360 wide, the controls take another row and lie over the foot of the brass, which can't be engraved there. They cover 21 pixels of it at 375 by 667, 32 at 360 by 640, and 70 of its 171 at 375 by 553. At 360 by 780, the advice covers 26.
- **Should letting go count as taking over?** Hold the signet down with the mouse, and choose "Watch the writer" by keyboard. The writer starts, and stops as soon as the mouse's button is let go. Nothing is lost.

## 2027-01-09, a second look

This looked mostly at designs of the visitor's own, at reheating, and at the built page in a real browser. The bugs above weren't tried again.

**Tried in the built page, in Chromium, with pictures:** strokes that cross the ring or follow it, hatching, and a letter that's burnished out of a cut face. Also two fingers, a canceled touch, turning a phone during a press, two mouse buttons at once, the keys after the focused button is disabled, two tabs, storage that's really full, and watching while the signet is down. After 1,010 strokes, Undo went back 1,000, each to the right design. The page went on working through 300 sent letters, 200 changes of hands, and 34 minutes of the writer. Its Wasm memory leveled off at 102 MB in the first two, and at 20 MB in the last.

**Tried on the rules alone:** the seven ready-made designs, twelve sets of initials, eight drawn designs and nine borders. Also pools at the envelope's edges, of up to six whole sticks, of slow single drops, and on top of the opening seal, and melting a crisp, slumped or gapped seal to press it again. All 177 random topped-up pools that were called ready sealed crisply.

### Bugs

Both were seen in the page at 960 by 600, on a fresh envelope. For each, engrave as it says, and hold Crimson on the middle for 4.3 seconds. Choose Press, wait 5 seconds for "Now!", and hold the signet on the middle until a second after "It has set".

1. **Some designs are never called crisp, and the advice blames the wax.**
   - Input: choose Blank. With the Medium graver and Mirror, as they are at first, draw a half circle along the ring's outer edge, from top to bottom. That's 164 pixels from the middle of the brass, which is at (480, 276).
   - Right: "A crisp seal", since it was pressed just as the advice said, and the whole ring shows. The wax fills 81% of these grooves' depth, and 80% of a plain Blank's, which is called crisp at 94%.
   - Seen: "The wax didn't reach all of the grooves" and "87% of the design shows", though there's no gap, and Gild makes the ring gold all the way round.
   - Nothing that I tried mends it. On the rules alone, 17, 20, 30 and 40 drops all gave 87%, whether they were pressed early, midway or late in the gauge's band. With initials inside that border, it's only just crisp, at 88% or 89%.
   - A Blank that's shaded from side to side with Fine upright lines, 8 pixels apart, gets the same advice and share in the page. On the rules alone, so does a face that's cut away all over, at 81% to 87%.

2. **A stroke that reaches the ring's outer edge gets a stepped edge, which the gold shows plainly.**
   - Input: on the Flower, with the Broad graver and Mirror, draw the same half circle 158 pixels from the middle. Press it, and click Gild and Admire.
   - Right: a round ring. The stroke is a smooth curve, and the ticket says that the gold is "smooth, with clean edges".
   - Seen: "A crisp seal", but the gold ring's outer edge is notched all the way round, like a bottle cap's, with flats at the top, foot and sides. Its inner edge and the petals are smooth. The first bug's ring has the same notches, on the brass too.

### For the owner to decide

- **Should a stroke in an old tab replace a newer design?** README.md says that the last change is what's kept. Open two tabs, and draw a new design on signet 1 in the first. One stroke in the second, which still shows the Flower, replaces what's kept with no warning, and Undo there keeps the Flower. The new design is then only in the first tab, until that's reloaded.
- **Should a double click on Send send a letter that was put aside?** While the writer works, the first click brings the visitor's letter back, and the second, a tenth of a second later, sends it. Only its keepsake is left, even if it was never pressed.
- **Should the advice say when the taper has done its work?** Drip for 3.7 seconds, which is called ready, lift the signet too early, and move the flame over the whole seal. After 30 seconds the bead is at the hot end, and it still says "Hold the flame over the wax to melt it". With Press in hand, it then says to keep dripping, though a press makes a crisp seal. With 20 drops, it says that the wax is runny after 7 seconds.
- **Should the visitor keep their color when no letter was put aside?** Choose Plum on a fresh envelope, watch for five seconds, and take over. The hand has the writer's Indigo. README.md's "the stick that the visitor last chose" can be read either way.
