# Reviews

## 2027-01-09, at 73ece03

I found one small bug, which is only in where the ants are seen. No count, estimate or vote was wrong.

**What I tried**, in the world itself and on the page in Chromium:

- 2,000 random strokes, undos, picks, sendings and moves of the slider, checking each new line against its scouts and mats. Random clicks and keys on the page.
- The slider by mouse and by keys, up and down, and between the walks. The followed scout's sum against the formula.
- Odd names, shortcuts inside dialogs, a double click on Save, a drag that ends off the board, and a phone's width.
- Links with one character changed, the same link twice, and Back and Forward after a link.
- Two tabs, 125 strokes and then a reload and 100 Undos, and a notebook of 360 lines, sorted and downloaded.

I had only a software GPU, and no other browser.

### Bug: ants who are jammed in a tunnel that moves go home through the rock

**Input.** On Bare rock, click Dig at (30.5, 20.5). Drag Lift floor from (20.5, y) to (40.5, y) for y = 18.5 and 23.5, and send Foxglove. When the card says "Foxglove has moved in.", 256 ants are jammed in the tunnel. Click Dig at (70.5, 35.5), which makes room B and gives A another tunnel to the same door.

**The right answer.** They leave by the tunnel that they're in. README.md says that each ant is always on her room's floor, in its tunnel or in the plaza, and that if you move a tunnel, the ants who are there finish their run by the old one.

**What it did.** The jam stays put until the household leaves, with 90 ants under solid rock and its red glow on the stone. Then they run straight across to the new tunnel. On the way, 150 ants are in rock where neither tunnel ever was, by up to 9.7 mm.

### For the owner to decide

README.md names each of these, so they aren't bugs, but they could hurt a user.

1. **A second tab loses notebook lines, with no warning.** One tab had 23 lines and was paused. Another, opened earlier, ran until it had 8. A reload of the first gave those 8. Nobody has to touch the second tab, since its surveys go on while it's in view. It also undoes Clear: I cleared the first tab's notebook, and a reload gave 14 lines.
2. **A second tab loses an unsaved drawing too.** Draw in one tab, pick a plan in another that was already open, and reload the first. The browser doesn't ask, and the drawing isn't on the board or in Undo.
3. **The slider often can't reach a survey, and the card doesn't say so.** This is README.md's open question. On a first visit I moved it to 300 at once, and the selected room's line said 200. Over an hour of Honest and crooked, 48% of the time spent on surveys was on the second walk, where the slider does nothing. A cut gives each room its own length: one move to 40 gave seven lines from 102 to 116.
4. **The notebook drops its oldest lines without a word.** Left running on Honest and crooked, it passes 500 lines in 66 minutes, or about 16 at Fast. So a student's first trials can be gone before she downloads them.
5. **Short walks misjudge even a plain room.** A box of 1,100 mm² seemed 509 with walks of 40 mm, 763 with 60 and 814 with 80. With 40, Magic carpets' A, C and D could all seem 509, though their mats are 0%, 21% and 36%. README.md's "within 15%" is tested only with walks of 200 mm.

## 2027-01-09, a second look, at 0f30524

I looked where the first review didn't, and found three bugs. None is in the scouts' counts or sums. The first review's bug and its five questions are still open.

**What I tried**, in the world itself and on the page in Chromium:

- The picture against the plan: thin walls and mats, and a room inside a room.
- 60 ragged plans for two minutes each, with random sendings and moves of the slider. No ant left her floor, her tunnel or the plaza, and every line's median was its scouts'. Scouts got in at every door of 300 more plans.
- Plain boxes of 210 to 1,100 mm² all over the slab, which were all within 6%. Mats near the door and far from it. The four ready-made plans with walks of 200 and 300 mm.
- One room that fills the slab, and 105 strokes in it, through a reload, a link of 5,621 characters and the download.
- Storage that's full or blocked, two fingers, a canceled touch, two mouse buttons, a plan picked in the middle of a stroke, and windows as small as 800 by 100.

I had only a software GPU, no other browser and no spreadsheet.

### Bug 1: a partition or a mat that's 1 mm wide can't be seen

**Input.** On Bare rock, drag Dig through (20.5, 20.5), (60.5, 20.5), (60.5, 29.5) and (20.5, 29.5). Drag Partition from (40, 10) to (40, 40). Then drag Dig from (34.5, 20.5) to (34.5, 29.5), which shaves the partition, and look closer.

**The right answer.** The wall is drawn, since it still parts A from B. README.md says that the picture has the partitions and mats where they should be.

**What it did.** The closer look shows two stubs with a gap of 12 mm between them, and scouts turn back at what looks like open floor. With the whole board in view there's only a dim gray hairline.

**The same for mats.** On Bare rock, drag Dig from (20.5, 20.5) to (60.5, 20.5). Drag Lift floor from (20.5, y) to (60.5, y) for y = 11.3 and 29.7. A closer look shows no mat at all, but the room's line says that 16% of it is mats.

### Bug 2: a reload loses what's being drawn with the keyboard, without asking

**Input.** On Bare rock, give the board the focus, and press Shift+Left and Space. Then press Left, Left, Down, Down and Right, each with Shift. A chamber is on the board, and the list says "Your own". Reload without pressing Space again. This brush stays down with no key held, so a whole drawing can be one stroke.

**The right answer.** The drawing comes back, or the browser asks first. README.md says that a reload gives back the board, and that the browser asks if something couldn't be stored.

**What it did.** It didn't ask, and gave Bare rock. The drawing wasn't in Undo either.

### Bug 3: the card gives the result of a vote that hasn't been held

**Input.** On Bare rock, drag Dig from (20.5, 20.5) to (60.5, 20.5), and reload. Pause as soon as the last estimate is in, while the scouts are running back to camp. Then send Iris.

**The right answer.** Until the vote, the card says "So far, 315 of 321 believe that Clover will fit." README.md says that a line is written as the vote begins, so any vote that the card reports should be in the notebook.

**What it did.** The card said both "Clover's scouts are on their second walk, counting crossings" and "In the last vote, 315 of 321 believed that Clover would fit. They were right." The room had never been voted on. Once Iris was sent, the notebook had no line for that vote.

### For the owner to decide

1. **Half of the floor doesn't always mean double.** README.md and How it works both say so with no condition, and it's tested only with stripes. In Partitions' room A, of 1,176 mm², I lifted the half by the door, with walks of 200 mm. It seemed 4,244 to 5,092 in three surveys, or about four times its size. With the other half lifted it seemed 1,818 to 2,122. The notebook says 50% for both. The scouts are counting properly, but a student who tries that sentence may find it false.
2. **Scouts walk through a partition into a room that it encloses.** In the same room, drag Partition through (22, 20), (44, 20), (44, 34), (22, 34) and (22, 20). The new room's scouts cross A's floor and pass through a wall that shows no door. Their tunnel looks like a second door of A.
3. **The download's guard against formulas holds only where commas part the cells.** A lesson named `x;=1+1;` gives the row `49,x;=1+1;,M,…`. A spreadsheet that parts cells at semicolons, as is usual in much of Europe, would have `=1+1` as a cell, and such a name can come in someone else's link. I saw the row, but couldn't open it in a spreadsheet.
4. **Two saved lessons can look the same.** "Room 1", and the same name with two spaces, are saved apart without asking, and the list shows both as "Room 1".
