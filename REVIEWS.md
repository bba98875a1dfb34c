# Reviews

## 2027-01-09, at 97860eb

One small bug. Nothing was wrong in the singing, the rules of the sound check or the saving. A code
such as `6-2k622` is opened as `/?career=6-2k622`.

### Bugs

1. **A download stalls for minutes if you switch tabs while it's recording.**
   - Input: open `6-2k622` in Chromium, with nothing playing. Press **Download this performance**,
     and half a second later switch to another tab.
   - Right answer: the file arrives in a few seconds. It takes 1.2 seconds if you stay, and people
     expect a download to go on without them.
   - What it did: after seven minutes there was no file, and the button still said "Recording…". The
     file came 0.2 seconds after going back to the tab. Runs of 30 seconds and of four minutes gave
     no file either. Nothing is lost, and the switch has to come while it's recording.

### For the owner to decide

Each of these follows the README, but could hurt a player.

1. **A copied link may not hold the whole career, though starting again relies on it.** Finish a
   career, press **Hear them in 1962**, and then **Copy a link**. It's `6-2`, with one decision of the
   eleven. **New group, new song** says that the group "will be forgotten, unless you've copied a
   link to them", and the other ten decisions are then gone for good.
2. **Same as last time can wipe a sound check and repeat nothing.** In `2700-1k722ma` it says only
   "Can't repeat the key". A press takes Desmond off the middle harmony, and there's no undo.
   **Decide again** on the latest performance also drops its sound check without asking
   (`6-2k62221k65ha`).
3. **A key can be refused by the name of the key that they're in.** `2414-4hbld0k45hb11k521` is in E,
   and says "Can't repeat the key: that E is too low for Bernice." Nothing mentions the octave.
4. **"Close harmony" can be two octaves wide.** In `376-1011` the note says that Desmond "moves in
   close harmony with Gloria". In the hook he's 12 to 27 semitones below her. About one
   performance in forty has a line in which a friend never comes within an octave.
5. **A link that's cut off inside a sound check loses all of its career.** `6-2k62221k6` opens the
   listener's own group, under a notice, although its four decisions are whole.

### What was tried

- Every choice along 60,000 generated careers, half of them with sound checks picked to cost hearts
  and voices. There was no panic, no unheard choice in 1967, no two choices that sounded alike, and
  no place in a performance for someone who walks out. In 12,000 more, every note was in key and in
  range.
- 80 whole careers in Chromium, with sound checks, Decide again and 583 presses of Same as last
  time. The drawn notes kept to the cards' ranges, one at a time, with the same melody. Each press
  cost what it showed and repeated what it should, a second changed nothing, and hearts changed as
  announced.
- Real audio through 300 restarts, pauses, and a change to the sound check in a paused comparison.
- Double clicks and taps at four window sizes, the keyboard, Back and Forward, two tabs, blocked
  storage, the largest seed, and damaged links.
- Not tried: listening by ear, or any browser but Chromium.
