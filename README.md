# Ants Who Measure Rooms

This is a page for a math teacher or student, on which ants estimate the areas of rooms and you draw rooms that fool them.

A scout ant measures a dark room by wandering through it twice, and counting how often her second walk crosses the scent of her first. With walks of lengths S and L, and N crossings, she takes the area to be 2SL / πN. That's Buffon's needle. Seven households each send 321 scouts into rooms in a slab of sandstone, vote, and move into the ones that they believe will fit. You're shown each room's true area, and they aren't.

    stet run     # serves it at http://127.0.0.1:8080, for a browser that has WebGPU
    stet test    # runs the tests, which can take half an hour
    stet prove   # proves the claims

## Fool a household

Leave the slider at "Walks: 200 mm". The keyboard draws exactly, and each reload gives the scouts the same random numbers, so you'll see these very figures.

1. **Dig a room.** Pick "Bare rock" in the Floor plan list. Press Tab until the hint under the board says "Arrows move the brush". Press Shift+Left twice, then Space, Shift+Left and Space. You have dug room A, of 208 mm².
2. **Have it measured.** Reload the page. The household called Clover, which needs 240 mm², sends its scouts. In under a minute the room's card gives their median estimate as **203 mm²**, and says "In the last vote, 14 of 321 believed that Clover would fit. The rest were right."
3. **Lift some of its floor.** Tab to the board again, and press L to choose Lift floor. Press Shift+Left three times, and then Space twice. A mat now covers 29% of the room. It's lifted between the two walks, and takes its share of the scent away.
4. **Watch Clover be fooled.** Reload again. The scouts walk just as before, but cross less scent, so the median is **299 mm²**. Clover moves in, and the card says "In the last vote, 266 of 321 believed that Clover would fit. They were wrong, and 8 ants had no room."

Open the Notebook to compare Clover's two lines. The first says "Rightly refused it", and the second says "Fooled into it".

You can also dig and fill by dragging, add partitions that make a room seem smaller, and send any household to a room. Click a room or its tag for a histogram of its estimates, and look closer to watch one scout do her sum.

## What is proved, and what is only tested

It's proved that each scout counts each crossing of her own trail once, that her estimate is 2SL / πN, that she votes by it, and that her household moves just when its vote passes. No proof says what the page or the picture shows, that the estimates come near the truth, or that the program never hangs or crashes. The picture has been seen only on Chromium's software GPU.

Below, each rule that's proved is marked so, and says where its proof stops. Two are checked as the program runs, and the rest are only tested.

## Five limits

- Lifting half of the floor doubles the estimate only if the mats are spread evenly. The half by the door counts for more.
- An unsaved drawing isn't kept once another tab changes its board.
- A room inside another is reached under the partition, with no door shown.
- The download's guard against formulas holds where commas part the cells.
- Names that differ only in doubled spaces are different lessons.

## The rules

### Counting

A scout walks in *strides*, and each stride of her first walk leaves a scented *mark*.

- **Proved: a scout counts only crossings of her own trail.** Each of her walks is one unbroken line of her own strides. A stride of the second walk adds just the scented marks that it crosses, and what she has counted stays counted. That both walks begin at the door, and that they roam, are only tested.
- **Proved: each crossing counts once.** She misses no scented mark that she crosses, and never counts the same stride over the same mark twice. Her two walks never merely touch or run along each other. If she has laid one mark exactly on another, to cross both is two crossings.
- **Proved: her estimate is 2SL / πN,** from her own two walks and her own count. It's rounded down, π is 355/113, and no crossings count as half of one. For equal walks, more crossings never give a larger estimate, or turn her no into a yes.
- **Proved: strides are 2 mm long,** to within 1/32 mm, **and touch nothing but the room's floor,** not even a corner. That this floor is the one that you drew is only tested.
- **Checked as it runs:** a scout looks for a place in the doorway that she can stride from, and panics if 4,096 tries fail. In the tightest doorway, about one try in 60 works.
- In a crowded room, every count agrees with a textbook formula. With walks of 200 mm, the median estimate of a plain room of 200 to 1,100 mm² is within 15% of the truth. With half of the floor lifted evenly it's about double, and in a long passage it's too small. Shorter walks can misjudge even a plain room.

### Voting and moving

- **Proved: a scout votes yes just when her estimate is at least what her household needs.** The median is the middle estimate, and reaches that need just when there are more yeses than noes.
- **Proved: a household moves just when its vote passes,** whatever the true area. All 321 scouts first finish two walks of the same length, and nobody moves in before the vote. Unless it's called away, it votes for two seconds, and then moves in or leaves. That the walks come to an end, and that the ants get to their places, are only tested.
- **Proved: no two households hold the same room,** though one may still be leaving as the next comes in. The proof knows a room by its letter. That each room has its own letter and floor is only tested.
- Scouts who voted yes lead the household in, and members who don't fit are jammed in the tunnel. The household stays for a few seconds, and then tries the room that has been empty for longest.
- Until the vote begins, the card says how many believe so far. Every vote that it reports was held, and wrote a line. Its count of ants who had no room stays even if the household is called away.
- After every beat, each ant is on her room's floor, in its tunnel or in the plaza, even if she's called away. If you move a wall or a tunnel, the ants who are there finish their run by the old one, and those who are jammed go home by the tunnel that they were jammed in. The picture moves an ant straight from one beat to the next, which may shave a corner.

### Rooms

- Each room is one whole chamber of the plan. Its true area is its number of cells, without its partitions, and a partition with no gap makes two rooms. Chambers under 24 mm² get no tunnel, and nor do any beyond the 26 largest.
- A household's room is the one that's drawn, whatever you draw, undo or load. A wall counts from when you let go of the brush, and changing one starts the room's survey over. A new room, or an empty one with new walls, calls the household with least to lose, even from another survey.
- Digging elsewhere may move a room's door. Its survey then starts over, and its tag loses its "seems". A tunnel that finds another way to the same door disturbs nothing.
- **Checked as it runs:** when a room's tunnel moves, its household checks that the floor and the door are the ones that it has been using.
- A press is a click until it has moved six pixels, and a drag that begins on a tag draws like any other. The arrow keys move the brush, and Space puts it down or lifts it.

### Mats

- **Proved: lifting mats takes the scent from just the marks whose middles are on them,** and changes no walk and nothing that's been counted. Laying a mat never adds floor or takes it away. Which mats are lifted and when, and that nothing else takes scent away, are only tested.
- A mat takes its scent as soon as it's laid, gone over again, or brought back by Undo or Redo. It's lifted again between the walks of every survey, so from then on the scent is gone from the room's mats and from nowhere else.
- If a new mat is laid once the second walk has begun, the survey goes on. Its line says "Lifted late", and so does the card while it shows that result.
- Taking a mat out of a room, by any brush or by Undo or Redo, starts its survey over at once. The dropped survey writes no line and leaves no "seems". Changing the mats after the vote has the room surveyed afresh.
- Changing a room's mats never disturbs another room's survey. If the room is empty and every household is busy, the first to be free goes there.

### The slider

The slider sets the length of a walk in every room, even while the scouts are out or the world is paused.

- **Proved: until its second walk, a survey takes the new length, or that of its longest trail if that's more.** So a cut to 60 may give a line that says 146. Once the second walk has begun it keeps its length, and the new one waits for the next survey. A scout's two walks stay equally long, and no stride, scent or count is lost. That the new length reaches every survey is only tested.
- **Proved: moving the slider changes no room, mat or step of Undo, and neither writes a notebook line nor clears one.** Like any change, it retries a line that couldn't be stored. That retry is proved to add no line, to make no Clear, and to leave the tab holding every line that no Clear has taken. The proof stops there. That stored lines are read rightly and keep their numbers, that the retry removes only what's cleared, damaged or beyond the last 500, and that no saved lesson changes, are only tested.
- Scouts carry on from where they are. One who had finished her first walk runs back to the end of her trail. So do all of them if they're in camp between the walks, and then the mats are lifted again. The survey ends with the same strides, counts and line as one that had that length all along, and all of its marks are drawn.
- A household heeds the slider at its next beat, so settings that it only passes through during a pause leave no trace.

### The notebook

The notebook lists the last 500 surveys, each with the plan that the list showed then, and drops older ones without asking. A browser has one notebook, which all of its tabs show without a reload.

- **Proved: one line is written as each vote begins, and its "Walk mm" is what each of its scouts really walked,** both times. That its other figures and its outcome agree with the scouts' counts, and that it reaches the notebook, are only tested.
- A line stays even if the household is then called away. So its outcome speaks of the choice: "Rightly chose it", "Rightly refused it", "Fooled into it" or "Fooled out of it".
- A line is lost only by Clear, by 500 newer lines, or after a warning that it couldn't be stored. No line appears twice or comes back after Clear, and an earlier release's notebook still opens.
- A line from any tab takes the next number when it's stored. So its number may change if it has had to wait, or if two tabs write together and have yet to hear of each other.
- A line that couldn't be stored is shown as the newest in its own tab. It's tried again at each later change there, and whenever another tab changes the notebook.
- **Proved: Clear does nothing until you've said yes, and then leaves its tab no line.** A tab holds no line that's dated before the last Clear that it has heard of, whatever is in the storage. That every tab hears of it, even if the storage is full, and that later lines are all kept, are only tested.
- **Proved: no cell that's made from a line for the download begins with =, +, - or @,** so a spreadsheet won't run it. That such a name gets an apostrophe before it, that the cells otherwise match the line, and that numbers have no commas, are only tested.
- The download is ant-surveys.csv. It begins with its headings and no byte-order mark, so Excel shows its accents only if it's imported as UTF-8.

### Lessons and links

A lesson is a floor plan, its rooms' letters, a walk's length, a name of 1 to 30 characters and a question of up to 100. Those are Unicode code points, so 🐜 is one and a flag is two.

- Saved lessons follow the ready-made ones in the Floor plan list. They're in alphabetical order whatever their capitals and accents, with "Room 2" before "Room 10". Picking one starts its surveys afresh and sets the walk's length, and drawing on it makes the board "Your own".
- **Proved: Delete lesson does nothing until you've said yes, and nor does saving when the page finds a lesson to replace.** Giving the board a saved lesson's name changes no room or survey. That the right lesson is found, that Delete takes the one on the board, and that neither disturbs a survey, are only tested.
- Lessons saved in any tab are all kept, and every tab's list follows at once. So a plan is "Your own" in every tab, and in Undo, once its lesson is replaced or deleted in any. A lesson that's saved again exactly as it was counts as the same one.
- A link holds the whole lesson on the board, and needs no server. Opening it is like picking its lesson, and changes no saved one. One Undo brings back what was there. The lesson is then taken out of the address, and anything else after a # counts as a damaged link.
- **Proved: a link gives back just the lesson that was put in it,** and is refused if any one character of that lesson is changed. That it's the board's lesson that goes in, and that a link that's cut short is refused, are only tested.
- **Proved: a plan in a link or in storage opens with every cell as it was, or not at all.** It does open if it leaves the rock around the slab's edge and the plaza, and has a letter for each room. That last part is proved for standard (IEEE) floating-point numbers, which a browser doesn't promise. That its rooms get the same letters and doors, and that a refusal comes with a message, are only tested.
- A link to a plan as plain as the ready-made ones takes at most 2,000 characters, whatever its name and question, if the site's own address has at most 149.

### Undo, reloading and tabs

- Undo goes back 100 steps, and saving a lesson isn't one of them. One step of Undo or Redo brings back any plan that was taken off the board, even in the middle of a stroke, with its letters, name and question.
- **Proved: Undo and Redo never change the walk's length.**
- A reload brings back the board, its steps of Undo and Redo, the walk's length and the notebook. The households set out from camp, and have a head start only if nothing was kept.
- **Proved: stored steps come back unchanged, or not at all.** If one doesn't open, none is used. That it's the board's steps that are stored, and that they do come back, are only tested.
- Each tab has its own board and surveys, which no other tab changes. A reload gives the board that was changed last, and moving the slider doesn't count as changing it.
- A board or a walk's length that couldn't be stored is tried again at each later change, unless another tab has stored its own since. A lesson isn't, and its dialog stays open.
- The browser asks before leaving only if something couldn't be stored, or a brush is down and has changed the board. For a lesson that was refused, it asks until a later board, walk's length, line or lesson is stored. If you leave anyway, the board is as of the last finished change.
- The page opens whatever a link or the storage holds. A stored board, walk's length or line that's damaged is left out with a message, and the next change replaces it. The other lines keep their numbers. A damaged lesson stays in storage, and is spoken of at each visit until another is saved under its name.

### The histogram and the card

- **Proved: the histogram's scale runs from 75 to 9,600 mm²,** so that ordinary rooms can be compared. An end moves out by the fewest whole doublings that put both the true area and the median at least one doubling inside it. The bars add up to the number of estimates, and the bar beyond each end has just as many as are beyond it. That the others are in the right bars, and the bars' colors, are only tested.
- There are six bars to each doubling, and an estimate that's exactly at an end is on the scale. A bar beyond an end is set apart and labeled, as "over 38,400" or "under 75", and isn't shown while it would be empty.
- The scale follows the median while the estimates are coming in, and says under its axis where it begins and ends. The bars, the true area and the need are at their true places, and the labels and figures keep clear of each other.
- At 1280 by 720 the whole card is in view without scrolling, whatever it says, and under any name and question. With the tests' font it has a line to spare.
- A lesson with no question shows none. In a window up to 780 pixels high, a question of over two lines takes the introduction's place. One of over five lines scrolls.

### The picture and the tags

- The picture has the rock, rooms, tunnels, mats, partitions, trails, glints, ants and the followed scout's walks where they should be, and the page's figures are the world's. Nothing that's dug spills into the margin around the slab.
- Every partition, mat and wall of rock is seen, however thin, on the whole board and in a closer look. A gap of 1 mm looks open, and cells of a wall that meet only at a corner are drawn joined.
- A room under 400 mm² keeps its household's color and sparkles, because only a sample of its crossings glint, more boldly. The followed scout's walks are fainter there until you look closer, and then they and her rings are finer the smaller the room is.
- At 1280 by 720, a closer look at a one-click room has a ring for each of her crossings, at most 12 pixels across, and her walks are at most 3 pixels wide. Her own body hides what's under it.
- **Proved: each room has one tag,** which is shown whole or shrunk to its letter. No two whole tags overlap. The selected room's is always whole, and no other whole tag covers a letter. Measuring the tags, and that they're whole wherever there's space, are only tested.
- Tags take their places in the order of their letters, above or below their rooms, and slide sideways to keep clear of each other. One that's near another room has a stem to its own. So a row of rooms has at most two rows of tags. At 1280 by 720, a lone row of one-click rooms has all its tags whole if their middles are 15 mm apart, and not if they're 12.
- A tag that finds no place shrinks to its letter, which stays in the middle of its room even if it overlaps another, or the selected tag must cover it. A click in the room, or Tab, selects it.

## The code

It's all in site/src, and these names are of .stet files.

- **Counting** begins in geometry, and goes on in survey, estimate and report. touching is for lines that merely touch, which no scout meets.
- **The ants** are moved by wander, ant, scout, household, moving and colony, and footing checks their strides.
- **The board** is made by board, plan, rooms and tunnels, and scenes has the ready-made plans. world ties the ants to it, and opening sets that up.
- **A notebook line** begins as a finding, is written by notebook, is numbered and shared by ledger, and is downloaded by spreadsheet. old_notebook reads an earlier release's.
- **Lessons and steps of Undo** are in layout, lesson and sheet, and packing and link turn them into text.
- **What's shown** is worked out by readout, histogram, tags and framing.
- **The shaders** are in drawing/, where picture draws a frame. relief, shares and thin_cells turn the plan into a texture for stone.
- **The controls** are in page/, where play holds the world. keeping joins stored_board, stored_notebook and stored_lessons, and warnings reports damage and guards against leaving.
- **The tests** are in the .tests files, and share helpers/. readme.tests runs the example above.

saved/ records the types that are stored. Keep claims, spec functions and the tests' models apart from the code that they check, or one slip would change both.

The page uses Stet's look, icons, dialog, tooltips, shortcuts, toasts, data_table, text_order and undo. It leaves out zoomable and gestures, since a drag on the board has to draw and not pan. It leaves out storage's slot and records, since a slot is the same in every tab and may lose one of two saves that come together, and a record is listed before it's known to be stored. Verdicts aren't toasts, since one comes every few seconds and they would cover the rooms.
