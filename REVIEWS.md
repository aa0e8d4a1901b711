# Reviews

## 2027-01-09, after gilding

**Tried in the page, with pictures:** gilding initials and Fine strokes, late and repeated presses, Engrave in 18 window sizes, letting go over the toolbar, losing the GPU, nonsense in storage, and random clicks.

**Tried on the rules alone:** pools of 12 to 240 drops, poured in rings and lines too, and pressed early, late and off center; pressing again, and reheating, before and after gilding; and a second seal at six distances from a gilded one. Six random sessions of 500 inputs had no panic, and watching never changed the visitor's wax or gold in them. The writer worked for ten minutes in each layout without a fault.

### Bugs

Both were seen in the page at 960 by 600, on a fresh envelope. For each, hold Indigo on the middle for 4.3 seconds, which is 20 drops, and choose Press.

1. **A second press of the same signet, a few pixels off, makes a whole seal count as ruined, and Gild then spoils it.**
   - Input: with the Flower, wait 5 seconds, and hold the signet on the middle for 3.1. The page says "The wax is settling" and 95%. Half a second later, press for a second, 6 pixels to the right. Wait 2 seconds, and click Gild.
   - Right: the Flower still looks whole, with no gaps, so the share should stay near 95% and Gild should pick it out. README.md says that pressing a design again "loses nothing", and the ticket says that Gild picks out the design, ring and all.
   - Seen: "Pressed too late, so the design has gaps" and "3% of the design shows". Gild puts a few stray flecks on the Flower and a sliver beside its ring, and is then disabled.
   - On the rules alone, it also happens to a seal that's already called crisp, at 2 to 15 cells off (4 to 30 pixels), up to a second or two after the lift. The wax then still matches the Flower by 95%, and it gets no gold at all. For a seal that was held until "It has set", I saw it at a tenth of a second after the lift, and not at half a second.

2. **A late press that leaves a gap in the ring is called crisp, with "100% of the design shows".**
   - Input: cut WWW first. After dripping, wait 13.4 seconds, hold the signet on the middle for 4, and click Gild and Admire.
   - Right: a share that's below that of a whole seal, and either a whole gold ring or advice that there are gaps. SPEC.md says that pressing too late leaves gaps, and README.md says that a crisp design is gilded whole.
   - Seen: "A crisp seal" and 100%, while the gold ring is broken on the left for about the height of the letters, and is ragged along the top. The same pool, pressed on time, has a whole ring and gets only 94%.
   - On the rules alone, a Blank that's pressed 13 seconds after 17 drops is crisp at 100%, with gold on 60% of its ring. The Flower and the Bee are called crisp with as little.

### For the owner to decide

- **Should Engrave fit narrower phones?** README.md promises only three sizes, and 390 by 664 is fine. At 375 or 360 wide, the controls take another row and lie over the foot of the brass, which can't be engraved there. They cover 21 pixels of it at 375 by 667, 32 at 360 by 640, and 70 of its 171 at 375 by 553. At 360 by 780, the advice covers 26.
- **Should letting go count as taking over?** Hold the signet down with the mouse, and choose "Watch the writer" by keyboard. The writer starts, and stops as soon as the mouse's button is let go. Nothing is lost.
