# Reviews

## 2027-01-09, at 73ece03

I found one small bug, which is only in where the ants are seen. No count, estimate or vote was wrong.

**What I tried**, in the world itself and on the page in Chromium:

- 2,000 random strokes, undos, picks, sendings and moves of the slider, checking each new line against its scouts and mats. Random clicks and keys on the page.
- The slider by mouse and by keys, up and down, and between the walks. The followed scout's sum against the formula.
- Odd names, shortcuts inside dialogs, a double click on Save, a drag that ends off the board, and a phone's width.
- Links with one character changed, the same link twice, and Back and Forward after a link.
- Two tabs, 125 strokes and then a reload and 100 Undos, and a notebook of 360 lines, sorted and downloaded.

I had only a software GPU, and no other browser.

### Bug: ants who are jammed in a tunnel that moves go home through the rock

**Input.** On Bare rock, click Dig at (30.5, 20.5). Drag Lift floor from (20.5, y) to (40.5, y) for y = 18.5 and 23.5, and send Foxglove. When the card says "Foxglove has moved in.", 256 ants are jammed in the tunnel. Click Dig at (70.5, 35.5), which makes room B and gives A another tunnel to the same door.

**The right answer.** They leave by the tunnel that they're in. README.md says that each ant is always on her room's floor, in its tunnel or in the plaza, and that if you move a tunnel, the ants who are there finish their run by the old one.

**What it did.** The jam stays put until the household leaves, with 90 ants under solid rock and its red glow on the stone. Then they run straight across to the new tunnel. On the way, 150 ants are in rock where neither tunnel ever was, by up to 9.7 mm.

### For the owner to decide

README.md names each of these, so they aren't bugs, but they could hurt a user.

1. **A second tab loses notebook lines, with no warning.** One tab had 23 lines and was paused. Another, opened earlier, ran until it had 8. A reload of the first gave those 8. Nobody has to touch the second tab, since its surveys go on while it's in view. It also undoes Clear: I cleared the first tab's notebook, and a reload gave 14 lines.
2. **A second tab loses an unsaved drawing too.** Draw in one tab, pick a plan in another that was already open, and reload the first. The browser doesn't ask, and the drawing isn't on the board or in Undo.
3. **The slider often can't reach a survey, and the card doesn't say so.** This is README.md's open question. On a first visit I moved it to 300 at once, and the selected room's line said 200. Over an hour of Honest and crooked, 48% of the time spent on surveys was on the second walk, where the slider does nothing. A cut gives each room its own length: one move to 40 gave seven lines from 102 to 116.
4. **The notebook drops its oldest lines without a word.** Left running on Honest and crooked, it passes 500 lines in 66 minutes, or about 16 at Fast. So a student's first trials can be gone before she downloads them.
5. **Short walks misjudge even a plain room.** A box of 1,100 mm² seemed 509 with walks of 40 mm, 763 with 60 and 814 with 80. With 40, Magic carpets' A, C and D could all seem 509, though their mats are 0%, 21% and 36%. README.md's "within 15%" is tested only with walks of 200 mm.
