# Reviews

## 2027-01-08, at 64942ca

Three small bugs. None gives a wrong gate, distance, score or place.

**Tried,** on the built page in Chromium, mostly with its clock hurried:
- Starting over by mouse, finger and keys, with double clicks and a held Escape, in seven windows from 320 by 568 to 1366 by 650.
- All of tour 16 with a wild mouse, reloading in the air and on each round's results. Back and Forward in a jump, two tabs jumping at once, odd addresses, and random steps from four saved tours.
- Storage that's full, blocked or damaged, and a killed browser.
- Through the rules alone: whole contests on 2,000 hills, where no gate went below 8 and no rival fell; the landing cue and the coach, in about 350 flights; and the account's names against the gauges, in 225.

Not tried: any other browser, a real phone, or listening to the sound.

### Bugs, worst first

**1. One garbled best loses them all, with no notice.** It takes damaged storage, and I found no way for play to cause that.
- Input: set `records` in local storage to `{"half_meters_by_hill":[[1,248],[7,300],[9,2x0]]}`, or cut it short as `{"half_meters_by_hill":[[1,248],[7,300],[9,2`. Open `?hill=1`.
- Right: "your best 124.0 m". Only hill 9's is damaged, and README.md says "A saved best that's damaged or out of range is passed over alone". `[9,-2]` and `[9,"x"]` do work that way.
- Seen: both texts show no best, and no notice. With the short one, I then jumped untouched. The 82.0 m was called "Your best on this hill", and `records` became just `[[1,164]]`. The old text is kept as `records.unread`, which the page never shows. (records.tests expects text that isn't JSON to be unreadable as a whole, so the test and README.md disagree.)

**2. "Continue the tour" is offered for a tour that's finished.** Nothing is lost.
- Input: in one tab, reach a tour's last briefing. Open `?hill=5` in a second. Land the last jump in the first, don't go on to the tour's table, and switch to the second.
- Right: "Start a tour". README.md says that a tour is finished as its last jump lands, and that "Continue the tour" is for one that's unfinished.
- Seen: "Continue the tour", though the tour had been counted. It opens the finished tour's last results.

**3. In a desktop window 320 pixels wide, two screens don't quite fit.** With a phone's scroll bars, both do.
- Input: a window of 320 by 640 with ordinary scroll bars. Open `?hill=1`, land a jump, and scroll the results down to the chart.
- Right: nothing is cut off at the sides, as the ticket "Let me start a hill over" asks in case 6.
- Seen: the lower plot's title reads "Meters gained on the jury's trial jum". The briefings, a tour's too, are 290 pixels wide in a space of 287, and get a sideways scroll bar.

### For the owner to decide

README.md names the first two. I saw all four.

- **A killed browser undoes landed jumps.** I landed two rounds of tour 1, waited ten seconds, and killed Chromium. It came back at round 1, with no best and no notice, and those rounds could be flown again.
- **A second tab can undo jumps that couldn't be saved.** With the storage full, I landed two rounds of tour 1. I made room, and started a jump in a second tab. The first fell behind, and "Catch up" took it back to round 1 without asking, though it had said only "Keep this tab open".
- **A tab can stop saving bests, even once there's room.** With the storage full, I set a best in one tab. I made room, and set one on another hill in a second tab. The first tab's next best wasn't saved either, and was gone after a reload. It did show "Your changes couldn't be saved on this device". With no second tab, the next jump saves the best.
- **A damaged count of tours starts again from nothing.** With `finished tours` cut short after two whole wins, the podium said "1 tour finished · 0 won", and gave no notice.

## 2027-01-08, a second look, at 8f20b6a

Two more small bugs. Neither gives a wrong gate, distance, score or place, or loses anything that's saved. The code hasn't changed since the review above, so its findings stand, and I didn't repeat them.

**Tried,** on the built page in Chromium, mostly with its frames stepped by hand:
- Winning. A script that steers by the gauges flew tours 15, 75 and 9998, the first two of which have two hills of one name. A separate scorekeeper agreed with every total, place, best, distance to lead and tour target, and all 216 accounts added up to the standings. Each podium survived a reload.
- Practice, at 320 pixels and on phones held sideways. Two fingers at once, turning the phone in the air, and 30 and 144 frames a second.
- Notices and tooltips during a jump, the focus after the corner's buttons, mistyped hill numbers, and which button lies under a second click in a tour.
- High contrast, and the sound's level, which falls to nothing in a pause and when it's turned off.
- Through the rules alone: whole contests on hills 2001 to 9999. No gate went below 7, no rival fell, and a steady flight near the limit won every one.

Not tried: any other browser, a real phone, a screen reader, or listening to the sound.

### Bugs, worst first

**1. At 320 pixels, a practice's marks run off the screen.** It happens with a phone's scroll bars too.
- Input: a window of 320 by 640. Open `?hill=1`, choose "Practice with a coach", and land untouched.
- Right: "Points 130.2" and both buttons are inside the card, as a counted jump's marks are. The ticket "Let me start a hill over" says that "each screen still fits 320 pixels".
- Seen: the points read "130", under a clipped "Points", and "Practice again" ends 13 pixels past the window's edge. Nothing scrolls. At 360 pixels it all fits.

**2. Escape doesn't pause while the Sound button's tooltip is up.**
- Input: open `?hill=1`, and press Enter to jump. Tab to the Sound button, or rest the mouse on it. Once "Sound" shows, press Escape.
- Right: the jump pauses. README.md says "Escape pauses", and a jump that counts is under way.
- Seen: the jump flew on, from 9.5 m to 25.5 m in the next two seconds. A second Escape paused it. After a Tab, the tooltip was still up six seconds later.

### For the owner to decide

Nothing promises otherwise. I saw all four.

- **On a phone held sideways, the panels hide the landing.** At 844 by 340, in a practice on hill 1, the coach's ring is almost wholly behind the gauges when it's time to stand, and "Stand up to land" covers the jumper's head and shoulders.
- **The notice that a best couldn't be saved covers a phone's gauges.** With the storage full, at 390 by 844, "Your changes couldn't be saved on this device" was still there in the next jump. It has a "Dismiss" button.
- **High contrast hides things.** With forced colors, the gauges have no bars or needles. In the light theme, the chart's title and the chosen jumper's name above it are also white on white.
- **A mistyped hill doesn't stop the button that's clicked next.** On hill 1, type 10000 and click "Start a tour". The notice shows, but tour 1 starts, and has to be given up. With 0 and "Jump", a jump that counts starts on hill 1.
