# Leaning on the Air

A ski jump in slow motion, flown with the pointer. Your body and your skis are two wings, and ribbons show the air clinging to each or tearing away. The longest flights stay just short of losing lift. You jump three rounds against five computer jumpers, and a chart lays the flights together and marks where each gained or lost distance. A tour links four hills, and waits for you if you put it down.

It's a web page written in Stet, whose pages are experimental. It has been tried only in Chromium.

    stet run --watch    # serves the page, and needs Node 22.15 or later
    stet test --scripts # runs the tests, which need Chromium
    stet prove          # proves the claims

## How to fly

1. **Spring.** Click, tap or press Space as the gold ring closes on the lip.
2. **Lean.** Move right to lean forward, and down to lower the ski tips. Your path steepens as you fall, so keep easing down and to the right. A finger can slide from anywhere on the screen, and the arrow keys work too.
3. **Read the ribbons.** Blue is safe, gold and shivering is the most lift, and red has torn away. A green pocket of rising air carries you, but meets you more steeply, so ease off as you enter it.
4. **Land.** Sweep left to stand up just before the snow.

A practice jump doesn't count, and has a coach's ring to follow. One press of Escape pauses, wherever the mouse and the focus are, and whatever tooltip or notice is up. The dialog names the hill and the round. The keys scroll the results as soon as they open, and after the last round neither Enter nor Space starts a new contest until you Tab to a button. A hill's number decides its size, its pockets, its weather and the rivals' form, so a link such as `?hill=7` gives a friend the same contest. The browser keeps your longest jump on each hill, not counting falls or practice. A saved best that's damaged or out of range is passed over alone. A reload starts a single contest again.

If the browser won't save a best, the page says so, and the tab holds it. Once there's room, the tab saves it when it next starts or lands a jump, even a practice, or saves the tour, and the notice goes. Where two tabs have a best for one hill, the longer stands. The count of tours is held and saved in the same way. **A tab that's closed or reloaded before then loses what it holds.**

## The rules

- Before each round the jury sends down a careful trial jumper. While that lands past the hill's par distance, called its K point, the gate comes down a step and there's another trial. A round starts from the gate that the last one used.
- Everyone in a round gets the same gate and wind, and one jump.
- Distances are measured along the snow to where a flight first meets it, and rounded down to whole half meters. The jury goes by that recorded distance too.
- A jump earns a point for each meter, and 60 for style. The judges take off 4 for a two-footed landing, 15 for a fall, and up to 9 for time in torn air.
- Below each flight's account are its points: the distance, the 60 for style, each deduction that isn't nothing, and their sum.
- Equal totals share a place, and the places that they fill are skipped, as in 1, 1, 3.
- The briefing gives the distance to lead, and the hill has a line there. If that's more than a quarter past the K point, it's "Out of reach", and there's no line.
- In a window of 320 pixels or wider, nothing is cut off at the sides but the hill's own picture, and no cue touches a button. In the air, a rival's name that would be within reach of the ribbons is moved ahead of them, with a thin line to its light.
- In a sideways window of 568 by 320 or larger, the distance is at the top left, the cue at the top right and the gauges at the bottom left, clear of the jumper, the ribbons and the coach's ring. During a jump there, notices keep to the bottom, out of the ring's way.
- With forced colors, light or dark, the gauges' bands and the chart keep their own colors, and the chart its dark ground.
- A flight's account starts with its spring, which is marked at the lip. That's worth the recorded distance that the trial jumper would reach with the same spring, or with none, less the trial's. The trial jumper springs in the same hundredth of a second, so the pose can't change that figure. A spring that's worth nothing has no line.
- All the rest is the pose's. The chart asks, at each point of a flight, where it would have landed if the trial jumper had taken over there, with this jumper's spring. A gain or a loss is a change in that answer. It runs until its cause changes, or the answer turns back by a meter, and is marked where half of it had been made.

## Starting over

In a single contest, "Start over" is in the pause dialog, on the results of rounds 1 and 2, and in the briefings of rounds 2 and 3. It never has the focus as a screen opens.

- It opens the very contest that the hill's own link does, with the focus on "Jump" and that link in the address. The page doesn't reload, and the sound stays on or off.
- If you've landed a jump in this contest, even a fall but not a practice, it asks first, with the focus on "Keep going". Declining, or Escape, leaves you where you were, and a paused jump stays paused at its spot.
- It never loses or shortens a best, and a flight that hasn't landed sets none.
- **A tour has no "Start over",** since you get one jump a round there, and a landed jump stands.

## The tour

Tour N is hill N and the next three, with hill 1 following 9999. A single contest's first briefing offers "Start a tour" from its hill, or "Continue the tour" if one is unfinished. `?tour=7` opens tour 7, and a bad number is ignored.

- Each hill is the same contest as on that hill alone, with the same practice and bests.
- A finished hill gives 100, 80, 60, 50, 45 and 40 tour points by place, and everyone who shares a place gets that place's points. Equal tour totals share a place, whatever the jumps scored.
- The tour's table follows each hill's results, and choosing a finished hill there shows its results again. After the fourth it comes with the podium, where neither Enter nor Space starts anything until you Tab to a button.
- Before the last jump, the briefing gives the shortest jump that, with full marks for style, leaves you first in the tour, alone or level. The hill has a line there. It's "Any jump" if 0.0 m would do, and "Out of reach" if nothing up to a quarter past the K point would, and neither has a line.
- A tour is finished, and counted, as its last jump lands. A shared win is a win. Flying the same four hills again is another tour.
- Between jumps you can leave for single contests, which start on the hill that you were on and never change the tour. Or you can give the tour up, which asks first, and then it counts as neither finished nor won.
- A link to another tour asks the same, even if yours is paused in a jump. A finished tour is replaced without asking, but its own link shows its end again, as a reload does. To fly it again, start a tour from its first hill.

**Putting it down**
- The browser keeps one tour. You get one jump a round in it, and a landed jump stands, even if you never saw its marks.
- If you reload or close the page during a tour's jump, it comes back paused at that spot, with your pose and spring. A practice is dropped.
- A jump is saved as it starts, pauses, resumes and lands, as the page is hidden or closed, and every half second in between. **If the tab crashes, you can lose half a second of a jump. If the whole browser is killed, or the power fails, you can lose about the last minute,** landed jumps included, since a browser takes that long to put its saves on disk.
- A tab falls behind when another one flies the tour or moves it on. It says so, and counts nothing until you have it catch up.
- A saved tour that's damaged is set aside with a notice. Your bests and your count of tours are saved apart from it.
- If the browser won't save, the page says so, and the tour goes on in that tab, which tries again at each step. Other tabs can't know of those jumps, and if one of them saves the tour meanwhile, its version stands.

## What's proved

The claims are in site/src/rules/, and in records.stet, game.stet, progress.stet, tally.stet and app.stet. They have three limits:
- That every flight comes down is only tested. The proofs say what's true once it has.
- That the screens show these answers, and that each button runs the right code, are only tested.
- The rules marked † rest on Stet's experimental model of pages.

**The gate**
- The jury lowers the gate only from one whose trial went past the K point. It stops at a gate whose trial didn't, or at the lowest. How far a trial flies is only tested.
- A round uses the gate that the jury chose. The first round starts from the opening gate, and each later one from the gate that the last one used. So the gate never goes up during a contest, and nothing but a trial brings it down.
- The first gate and the two trials that a round keeps are those that the jury ruled on.

**A jump**
- Every jump that a round holds, and its trial, has that round's gate and wind, and each tick of a jump is flown in the conditions that it began in. The hill and the round alone decide the wind.
- A jump starts at the gate, gets its outcome at its first tick on the snow, and never changes after that. It ends on the surface, and never under it. Its distance is the one measured there, which up to a kilometer is recorded as its whole half meters, rounded down. Finding where a flight meets the snow, and measuring along it, are only tested.
- A jump's points follow from its distance, its landing and its wobbles, by the figures above. With the same style, a longer jump earns more. What counts as a wobble, a two-footed landing or a fall is only tested.
- The lines of a jump's points add up to its points. The first two are the distance and the 60, and each of the others takes something off. Their names, and how the deductions are split, are only tested.

**The contest**
- It takes the player's jump just when that's finished, has the round's conditions, and is their first in the round. The points go to the player's total alone, and a refused jump changes nothing.
- It moves on to another round just when the player has jumped and there's one left. Neither that nor a jump changes an earlier round. It's over just when all three rounds are.
- A total counts each of the jumper's own jumps once.
- The standings list each jumper once, best first. Two jumpers share a place just when their totals are equal, and a place is one more than the number of higher totals.
- The distance to lead is the shortest that, with full marks for style, would put the player ahead of every rival. It's in reach just when it's no more than a quarter past the K point.

**The chart**
- However a jump is flown, its account opens at the trial's distance and closes at the recorded one, and its gains and losses add up to the difference, the spring's included.
- The spring has one line, which is the first and ends at the lip, unless it's worth nothing. Its worth is what a computer stand-in gains on the trial, knowing nothing of the flight but where it sprang. That the stand-in is the trial jumper, and springs in the same instant, is only tested.
- Of the pose's lines, only their sum is proved. What each is worth, what it's called and where it's marked are only tested.

**Best jumps**
- A jump becomes a hill's best just when it's no fall, and is longer than the best so far. It changes no other hill's, so no jump loses or shortens a best. Saving the bests in the browser, and reading them back, are only tested.
- Joining a tab's unsaved bests to those that are saved gives each hill the longer of the two, so neither tab's is lost or shortened. That the tab does so in time, and with what was saved last, is only tested. A browser has no lock on its storage, so if two tabs save within a few milliseconds, one's best can still be lost.
- Only a jump that a contest has counted can become a best, and only on its own hill.† That a practice is never counted, and that every counted jump is tried as a best, are only tested.

**Starting over**
- It never reaches the browser's storage, so it can't lose or shorten a saved best, or change a saved tour.
- It throws a contest away only after a yes to a question, or after finding that none of the player's jumps has counted.† That it looks at the right contest, and doesn't ask needlessly, are only tested.
- Only tested: that it gives the contest that the hill's link opens, and that a tour never offers it.

**The tour**
- Its contests are on hill N and the next three, with hill 1 following 9999, and none begins before the last is over. Each is a contest like any other, so the proofs on the gate, a jump, the contest and the chart hold for it too.
- It takes the player's jump just when that's finished, has the round's conditions, and is their first in the round. Neither that nor moving on changes an earlier round or hill. It's over just when all four contests are.
- A hill gives 100, 80, 60, 50, 45 or 40 points by place. Equal scores on it get equal points, and a higher score gets more.
- A tour total is the sum of that jumper's points for the finished hills. The table lists each jumper once, best first, and two share a place just when their totals are equal. The tour is won just when it's over and nobody has more than the player.
- The distance to win the tour is given just in its last round. It's the shortest clean jump that wins, and any longer one wins too. It's "Any jump" only if 0.0 m wins, and "Out of reach" only if nothing up to a quarter past the K point does. A clean last jump then wins the tour just as was reckoned.

**Keeping a tour**
- Saving in the middle of a jump changes no result, and a round that has its jump takes no other.
- A saved jump is read back with the round's gate and wind and the points that it was saved with, or else it's refused. **That a reload or a second tab never loses, changes or repeats a jump is only tested.**
- Counting the same tour again changes nothing, and counting one changes no other's result. Only tested: that tours are told apart, that each is counted as it ends and rightly as won or not, and that the count is saved.
- A tour is given up only after a yes to a question.†
- A tab saves the tour only after finding that it isn't behind.† How it finds that out, and that it does so just before each save, are only tested. If two tabs save within a few milliseconds, one finds out just afterward.

## What's checked as it runs

- The page panics if the contest refuses the player's jump, so one can't be dropped in silence.
- It also panics sooner than start a tour over an unfinished one.
- A saved tour is read by flying its jumps again under the rules above. It's damaged if a jump doesn't land on its last tick with its saved points.
- A hill number from the address or the field, and each saved best's hill and distance, have their ranges checked as they're read.
- Indexes and sums that the compiler can't prove safe keep their guards. Nothing claims that the page never panics.

## What's only tested

- The flying itself: that flights come down, that nearer the limit is further, and what the gate, the wind and the spring do. It's a game's model, and not real aerodynamics.
- The hills and their pockets, and that each rival's jump is flown in their own way.
- The parts that are named above. Generated wild flights are measured with a second tape, scored by a second scorekeeper, have their springs repeated by a second trial jumper, and are laid out on the chart.
- What the page shows and does. Page tests play with a mouse, a finger and the keys. They read back the briefing, the marks, the accounts and the standings, scroll by key, measure the cues against the buttons, and sample the pixels of the hill and the chart. One plays a whole contest to a shared place and a shared win.
- Starting over. Page tests do it from a paused jump, a practice, the results and a briefing, decline it by Enter and by a held Escape, fly a whole contest afterward, and do it by keyboard at 320 pixels.
- Putting a tour down. Generated flights are saved at any tick and read back, and saves are cut short at every byte. Page tests fly a whole tour by keyboard, reload on the inrun, in the air and at the landing, race two tabs, fill the storage, and measure each screen at 320 pixels.
- Forced colors, which a page test can't turn on. test/forced_colors.mjs plays through every kind of screen in both themes, and measures the contrast of each word and icon, and the gauges' pixels.
- Narrow windows. test/narrow_windows.mjs measures every element and word of those screens in eight windows, with scroll bars that take room. It reads the words on the chart, but not those on the hill.
- That one Escape pauses. Page tests give the mouse, and then the focus, to each button that a jump can show, with a toast and the notices up.
- Saving bests late. Page tests fill the storage, make room, and have another tab save a longer or a shorter best, before each kind of start, landing and save.
- That saving doesn't make a flight stutter. A test checks that a save in midair writes only that jump, about twice a second. Timed by hand in Chromium, on the largest hills with the pointer never still, a frame that saved took about 4 ms, and the whole tour was 520 KB and took a quarter of a second to read. With a best on every hill, saving a held one took about 50 ms, so a tour's flight only tries that once its own save has found room.
- That the ribbons stay within their reach, and the rivals' names outside it. In nine sideways windows, the distance, the cues and the gauges are measured against that reach, and they and the notices against every place that generated flights take the coach's ring.
- That the jump on the screen has the round's gate and wind, and that the marks shown are those that the round holds. These are the two `tested claim`s in game.stet, which every page test checks as it goes.

The tests run the sound and check how its pitch changes, but nobody has listened to it. The rivals' strength was set against scripted flights, and not against people.

## The code

In site/src/, rules/ has the hill, the flight and the contest, and knows nothing of the page. picture/ draws on the canvases, views/ has the markup, and game.stet has the state. progress.stet turns a tour into text and back, tour_store.stet keeps that in the browser, and touring.stet is the only way to change it. unsaved.stet tries again to save the bests and the count. A tour is saved as the controls of its jumps, so **a change to how jumps fly or score makes saved tours unreadable.**

The two scripts in test/ drive the built page in Chromium, by way of test/lib/. A new screen belongs in its screens.mjs, so that both check it.

The page uses Stet's look, data table, dialog, tabs, toasts, tooltips and icons. It leaves out two parts that might have fitted. widgets/shortcuts runs a command for each press, while flying needs keys that are held. extra/zoomable would only enlarge the chart's pixels, and the chart is redrawn to fit its space.
