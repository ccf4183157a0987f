// Plays through every kind of screen, and calls `check` with the name of each.

// Frames are quicker to draw in a small window.
const playingSize = [160, 120]

export async function checkEveryScreen(tab, check) {
  async function look(name) {
    await check(name)
    await tab.resize(...playingSize)
  }

  await tab.visit("/?hill=1", ...playingSize)
  await look("the first briefing")
  await tab.click("Sound")
  await tab.click("Practice with a coach")
  await tab.playUntil("Lean forward and lower the tips")
  await look("a flight, with the sound on")
  await tab.click("Sound")
  await tab.click("Pause")
  await look("a practice's pause")
  await tab.click("Fly on")
  await tab.playUntil("Practice again")
  await look("a practice's marks")
  await tab.click("Back to the contest")
  for (const round of [1, 2, 3]) {
    await tab.click("Jump")

    // Lying flat to the end is a long fall, which takes the most room in the standings.
    await tab.point(0.82, 0.7)
    await tab.playUntil("Fall")
    await look(`round ${round}'s marks`)
    await tab.click("See the standings")
    await look(`round ${round}'s results`)
    if (round === 3) break
    await tab.click("Next round")
    await look(`round ${round + 1}'s briefing`)
    await tab.click("Start over")
    await look("the question before starting over")
    await tab.click("Keep going")
  }

  await tab.click("Play again")
  await tab.click("Start a tour")
  await tab.click("Give up the tour")
  await look("the question before giving up")
  await tab.click("Keep my tour")
  for (const hill of [1, 2, 3, 4]) {
    for (const round of [1, 2, 3]) {
      if (hill === 4 && round === 3) await look("a tour's last briefing")
      await tab.click("Jump")
      await tab.click("See the standings")
      if (round < 3) await tab.click("Next round")
    }

    if (hill === 1) await look("a tour's results")
    await tab.click("See the tour's table")
    if (hill >= 3) await look(`the tour's table after hill ${hill}`)
    if (hill < 4) await tab.click("Next hill")
  }

  await tab.run(() => {
    localStorage.clear()
    dispatchEvent(new Event("focus"))
  })

  await tab.playUntil("This tab is behind")
  await look("a tab that's behind")
}
