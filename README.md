# Ants Who Measure Rooms

A scout ant measures a dark room by wandering through it twice, and counting how often her second walk crosses the scent of her first. With walks of lengths S and L, and N crossings, she takes the area to be 2SL / πN. That's Buffon's needle.

Here seven households send 2,247 scouts into rooms in a slab of sandstone. They fill the rooms with colored scribbles, vote, and lead their households into the ones that they believe will fit. You're shown each room's true area, and they aren't.

    stet run     # serves it at http://127.0.0.1:8080, for a browser that has WebGPU
    stet test    # runs the tests. Those that look at the picture take a few minutes

## What you can do

- **Dig** rooms of any shape, and **fill** them in. Each gets a tunnel, and scouts soon come.
- **Lift the floor.** Its scent floats away, so the room seems larger, and a household may move in and be left jammed in the tunnel. The mat that you leave is lifted again between the walks of every later survey.
- **Add partitions.** A maze keeps scouts near the door, so a roomy house is turned down.
- **Click a room,** or its tag, for a histogram of its scouts' estimates, and **look closer** to watch one scout count her crossings and do her sum. A press is a click until it has moved six pixels, and a drag that begins on a tag draws, like any other.
- **Draw with the keyboard.** Tab to the board, move the brush with the arrow keys, and put it down or lift it with Space.
- **Change how long the walks are,** even while the scouts are out or the world is paused. In every room they carry on from where they are, and stop at the new length, unless it's too late (see below). A survey that has come to its vote is over.
- Send a household to a room, or start from a ready-made lesson. The **notebook** lists the last 500 surveys, each with the plan that the list showed then. A browser has one notebook, which all of its tabs show without a reload, though each has its own board and surveys. **Clear** empties it in every tab, after asking, and **Download** gives it as ant-surveys.csv.
- **Save a lesson,** which is a floor plan, its rooms' letters, a walk's length, a name of 1 to 30 characters and a question of up to 100. It then follows the ready-made ones in the Floor plan list. Replacing or deleting one asks first. Picking one starts its surveys afresh and sets the walk's length, and drawing on it makes the board "Your own".
- **Copy a link** that holds the whole lesson on the board, and needs no server. Opening it is like picking its lesson, and one Undo brings back what was there.
- **Reload,** and have back the board, its steps of Undo and Redo, the walk's length and the notebook. The browser asks before leaving only if something couldn't be stored, or a brush is down and has changed the board. If you leave anyway, the board is as of the last finished change.

## The rules

### When the slider comes too late

A scout's two walks are always of the same length, what she has drawn stays, and a line's "Walk mm" is what was really walked. So:

- **A household stops at its longest trail,** if the walks are cut to less than some scout has already walked. Its line may then say 146.
- **It keeps its length once the second walk has begun,** and the next survey has the new length.

### Limits

- Lifting half of the floor doubles the estimate only if the mats are spread evenly. The half by the door counts for more.
- An unsaved drawing isn't kept once another tab changes its board.
- A room inside another is reached under the partition, with no door shown.
- The download's guard against formulas holds where commas part the cells.
- Names that differ only in doubled spaces are different lessons.

### Proved

A scout walks in *strides*, and each stride of her first walk leaves a scented *mark*. Each rule says where its proof stops. No proof says what the page or the picture shows, or that the program never hangs or crashes.

- **A scout counts only crossings of her own trail.** Each of her walks is one unbroken line of her own strides. A stride of the second walk adds just the scented marks that it crosses, and what she has counted stays counted. Where a walk begins, and that it roams and doesn't just go to and fro, are only tested.
- **Each crossing counts once.** She misses no scented mark that she crosses, and never counts the same stride over the same mark twice. Her two walks never merely touch or run along each other, so every crossing is a clear one.
- **Her estimate is 2SL / πN,** from her own two walks and her own count. It's rounded down, π is 355/113, and no crossings count as half of one. For equal walks, more crossings never give a larger estimate, or turn her no into a yes.
- **Her choice uses her estimate.** She votes yes just when it's at least what her household needs. The median is the middle estimate, and reaches that need just when there are more yeses than noes.
- **A household moves just when its vote passes,** whatever the true area. All 321 scouts first finish two walks of the same length, and nobody moves in before the vote. Unless it's called away, it votes for two seconds, and then moves in or leaves. That the walks come to an end, and that the ants then get to their places in the room, are only tested.
- **Changing a survey's length loses no stride, scent or count.** Until the second walk, the survey takes the new length, or that of its longest trail if that's more. After that it doesn't change at all. Moving the slider changes no room, mat or step of Undo. That the new length reaches every survey, and that a scout who had finished runs back to the end of her trail, are only tested.
- **One line is written as each vote begins, and its "Walk mm" is what each of its scouts really walked,** both times, at 2 mm to a stride. The line's other figures, and that it reaches the notebook, are only tested.
- **No two households hold the same room,** though one may still be leaving as the next comes in. The proof knows a room by its letter. That each room has its own letter and its own floor is only tested.
- **Strides are 2 mm long,** to within 1/32 mm, **and touch nothing but the room's floor,** not even a corner. That this floor is the one that you drew is only tested, and a wall counts from when you let go of the brush. Runs to and from camp aren't strides, and are only tested.
- **Lifting mats takes the scent from just the marks whose middles are on them,** and changes no walk and nothing that's been counted. Laying a mat never adds floor or takes it away. Which mats are lifted and when, and that nothing else takes scent away, are only tested.
- **The histogram's scale runs from 75 to 9,600 mm²,** so that ordinary rooms can be compared. An end moves out by the fewest whole doublings that put both the true area and the median at least one doubling inside it. The bars add up to the number of estimates, and the bar beyond each end has just as many as are beyond it. That the others are in the right bars, and the bars' colors, are only tested.
- **Each room has one tag,** which is shown whole or shrunk to its letter. No two whole tags overlap. The selected room's is always whole, and no other whole tag covers a letter. Measuring the tags, and that they're whole wherever there's space, are only tested.
- **A link gives back just the lesson that was put in it,** and is refused if any one character of that lesson is changed. That it's the board's lesson that goes in, and that a link that's cut short is refused, are only tested.
- **A plan in a link or in storage opens with every cell as it was, or not at all.** It does open if it leaves the rock around the slab's edge and the plaza, and has a letter for each room. That last part is proved for standard (IEEE) floating-point numbers, which a browser doesn't promise. That its rooms get the same letters and doors is only tested.
- **Stored steps of Undo and Redo come back unchanged, or not at all.** If one of them doesn't open, none is used. That it's the board's steps that are stored, and that they do come back, are only tested.
- **Undo and Redo never change the walk's length,** and giving the board a saved lesson's name changes no room or survey.
- **Delete lesson and Clear do nothing until you've said yes,** and nor does saving when the page finds a lesson to replace. That the right lesson is found or deleted is only tested. The notebook keeps only 500 lines, and loses older ones without asking.
- **A tab holds no notebook line that's dated before the last Clear that it has heard of,** whatever is in the storage, and its own Clear leaves it none. That the other tabs hear of it, and that later lines are all kept, are only tested.
- **No cell that's made from a notebook line for the download begins with =, +, - or @,** so a spreadsheet that parts the cells at commas won't run it. That the cells otherwise match the line is only tested.

### Checked as it runs

- A scout looks for a place in the doorway that she can stride from, and panics if 4,096 tries fail. In the tightest doorway, about one try in 60 works.
- When a room's tunnel moves, its household checks that the floor and the door are the ones that it has been using.

### Only tested

- In a crowded room, every count agrees with a textbook formula. The notebook's figures and outcomes agree with the scouts' counts.
- Every vote that the card reports was held, and wrote a line. Until the vote begins, the card says how many believe so far.
- Each estimate is in one bar of the histogram, which is at its true place or else set apart and labeled, as "over 38,400" or "under 75". There's no such bar while it would be empty. The true area and the need are marked at their true places, and the labels and figures keep clear of each other on every scale.
- At 1280 by 720 the room's whole card is in view without scrolling, whatever it says, and under any name and question. With the tests' font it has a line to spare.
- A lesson opens exactly as it was saved or sent, down to every cell, letter and door, or else is refused whole, with a message. Whatever a link or the browser's storage holds, the page still opens, and the other rules still hold.
- Undo and Redo bring back each plan's letters, name and question. A plan whose lesson has since been replaced or deleted is "Your own".
- Saving or deleting a lesson disturbs no room or survey, and opening a link changes no saved lesson.
- Moving the slider changes no room, mat, saved lesson or step of Undo, and no line that's already in the notebook. A survey whose length was changed ends with the same strides, counts and line as one that had that length all along, and all of its marks are drawn.
- Open tabs never change each other's boards or surveys. A reload gives the board that was changed last, and lessons saved in any tab are all kept.
- A notebook line is lost only by Clear, by 500 newer lines, or after a warning that it couldn't be stored. No line appears twice, and none comes back after Clear, even if the storage is full. A line from any tab takes the next number, even when two tabs finish together. An earlier release's notebook still opens.
- A link to a plan as plain as the ready-made ones takes at most 2,000 characters, whatever its name and question, if the site's own address has at most 149.
- In the notebook's file, a name that begins with =, +, - or @ has an apostrophe before it, and its numbers have no commas.
- Each room is one whole chamber of the plan, and its true area is its number of cells. A household's room is the one that's drawn, whatever you draw, undo or load.
- With walks of 200 mm, the median estimate of a plain room of 200 to 1,100 mm² is within 15% of the truth. With half of the floor lifted evenly it's about double, and in a long passage it's too small. Shorter walks can misjudge even a plain room.
- A household is led in by scouts who voted yes, and those who don't fit are left in the tunnel.
- After every beat, each ant is on her room's floor, in its tunnel or in the plaza, even if she's called away. The picture moves her straight from one beat to the next, which may shave a corner. If you move a wall or a tunnel, the ants who are there finish their run by the old one, and those who are jammed go home by the tunnel that they were jammed in.
- A mat takes its scent as soon as it's laid, or brought back by Undo or Redo. From the end of the first walk, the scent is gone from the room's mats and from nowhere else.
- If a new mat is laid once the second walk has begun, the survey goes on, and what's been counted stays counted. Its line says "Lifted late", and so does the room's card while it shows that result.
- Taking a mat out of a room, by any brush or by Undo or Redo, starts its survey over at once. The dropped survey writes no line and leaves no "seems". Changing the mats after the vote has the room surveyed afresh.
- Changing a room's mats never disturbs another room's survey. If the room is empty and every household is busy, the first to be free goes there.
- Both of a scout's walks begin at the room's door. If digging elsewhere moves that, the survey starts over and the room loses its "seems". A tunnel that finds another way to the same door disturbs nothing.
- One step of Undo or Redo brings back any plan that was taken off the board, even in the middle of a stroke.
- Small rooms keep their households' colors and still sparkle, and nothing that's dug spills into the margin around the slab.
- At 1280 by 720, a closer look at a one-click room has a ring for each of the followed scout's crossings, at most 12 pixels across, and her walks are at most 3 pixels wide. Her own body hides what's under it.
- Every partition and mat is seen, however thin, on the whole board and in a closer look. So is a wall of rock, and a gap of 1 mm looks open. Cells of a wall that meet only at a corner are drawn joined.
- The picture has the rock, rooms, tunnels, mats, partitions, trails, glints, ants and the followed scout's walks where they should be, and the page's figures are the world's. That's been seen only on Chromium's software GPU.

### Choices where the brief was silent

- A household has 321 scouts, and goes by their majority. It stays for a few seconds, and then tries the room that has been empty for longest.
- A notebook line is written as the vote begins, and stays even if the household is then called away. So its outcome speaks of the choice: "Rightly chose it", "Rightly refused it", "Fooled into it" or "Fooled out of it".
- If the walks are made longer once a scout has finished her first, she runs back to the end of her trail and carries on. So do all of them if they're in camp between the walks, and then the mats are lifted again.
- A household heeds the slider at its next beat, so settings that it only passes through during a pause leave no trace.
- A scout who never crosses her trail counts half a crossing, so that her estimate is finite.
- A scout who turns right around may lay one mark exactly on another. To cross both is two crossings, since both are part of the length that she walked.
- The histogram has six bars to each doubling, and says under its axis where its scale begins and ends. An estimate that's exactly at an end is on the scale. The scale follows the median while the estimates are coming in.
- A mark is one stride long, and loses its scent if its middle is on a mat that's lifted.
- A room's true area leaves out its partitions. A partition with no gap makes two rooms.
- Changing a room's walls starts its survey over. A new room, or an empty one with new walls, calls the household with least to lose, even from another survey. Only changes to mats promise to leave other surveys alone.
- A room's door may move when you dig elsewhere, which starts its survey over. Chambers under 24 mm² get no tunnel, and nor do any beyond the 26 largest.
- A room under 400 mm² has too many crossings to show, so only a sample of them glint, more boldly. The followed scout's walks are fainter there too, until you look closer, and then they and her rings are finer the smaller the room is. Every crossing is still counted.
- Tags take their places in the order of their letters, above or below their rooms, and slide sideways to keep clear of each other. One that's near another room has a stem to its own. A tag that finds no place shrinks to its letter, in the middle of its room. The selected room's tag is always whole, and may cover a letter if it must.
- So the limit is two rows of tags to a row of rooms. At 1280 by 720, a lone row of one-click rooms has all its tags whole if their middles are 15 mm apart, and not if they're 12. Letters stay in the middles of their rooms, even where those are so near that they overlap. A click in the room, or Tab, still selects it.
- The verdict's "64 ants had no room" is true of the room, so it stays even if the household is called away.
- Undo goes back 100 steps. Saving a lesson isn't one of them.
- A name's and a question's characters are Unicode code points, so 🐜 is one and a flag is two. Names are in alphabetical order whatever their capitals and accents, with "Room 2" before "Room 10".
- A lesson with no question shows none. In a window up to 780 pixels high, a question of over two lines takes the introduction's place. One of over five lines scrolls.
- Delete lesson deletes the saved lesson that's on the board. The list follows other tabs at once, so a plan is "Your own" in every tab once its lesson is replaced or deleted in any. A lesson that's saved again exactly as it was counts as the same one.
- The lesson in a link is taken out of the address once it's opened. Anything else after a # counts as a damaged link.
- The walk's length is stored apart from the board, so moving the slider in one tab doesn't make that tab's board the one that was changed last.
- A notebook line that couldn't be stored is shown last in its own tab, and is tried again at each later change there and whenever another tab changes the notebook. It takes the next number when it's stored, so its number may change. So may that of one of two lines that are written together, in the moment before their tabs hear of each other.
- A board or a walk's length that couldn't be stored is tried again at each later change, unless another tab has stored its own since. A lesson that couldn't be stored isn't, and its dialog stays open.
- A stored board, with its steps, or a stored notebook line that's damaged is left out, with a message, and the next change replaces it. The other lines keep their numbers. A damaged lesson stays in storage, and is spoken of at each visit until another is saved under its name.
- The notebook's file is UTF-8 with no byte-order mark, so that it begins with its headings. Excel shows accents in it properly only if it's imported as UTF-8.

## The code

It's all in site/src. The rules come first: geometry.stet, survey.stet, estimate.stet and report.stet, in whole numbers. plan.stet, rooms.stet and tunnels.stet make the board. wander.stet, scout.stet, household.stet and colony.stet move the ants, footing.stet checks their strides, and world.stet ties those together. tags.stet places the rooms' tags, and histogram.stet sorts the estimates into bars. layout.stet packs a plan, lesson.stet and sheet.stet say what a lesson and a step of Undo are, and packing.stet and link.stet turn those into text. notebook.stet says what a line of the notebook is, and ledger.stet how tabs share those. Their types are saved ones, which saved/ records. The shaders are in drawing/, and the controls in page/.

The page uses Stet's look, icons, dialog, tooltips, shortcuts, toasts, data_table, text_order and undo. It leaves out zoomable and gestures, since a drag on the board has to draw and not pan, and storage's slot and records, since a slot is the same in every tab and may lose one of two saves that come together, and a record is listed before it's known to be stored. Verdicts aren't toasts, since one comes every few seconds and they would cover the rooms.
