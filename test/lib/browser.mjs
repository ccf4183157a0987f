// Opens the built site in Chromium, for what a page test can't set up or see. Frames are stepped by
// hand, so a jump goes the same way on any machine.
import { spawn } from "node:child_process"
import { mkdtempSync, readFileSync, rmSync } from "node:fs"
import { createServer } from "node:http"
import { tmpdir } from "node:os"
import { extname, join } from "node:path"

const types = { ".html": "text/html", ".css": "text/css", ".js": "text/javascript" }

// This runs in the page before its own scripts.
function holdFrames() {
  let waiting = [], now = 0
  window.requestAnimationFrame = callback => waiting.push(callback)
  window.stepFrame = async () => {
    now += 200
    for (const callback of waiting.splice(0)) callback(now)
    await scheduler.postTask(() => {})
  }
}

// So does this. It keeps each word that's on the chart, and its box on that canvas.
function noteChartWords() {
  const pens = CanvasRenderingContext2D.prototype, { clearRect, fillText } = pens
  pens.clearRect = function (...area) {
    this.canvas.words = []
    clearRect.apply(this, area)
  }

  pens.fillText = function (text, x, y, ...rest) {
    const ink = this.measureText(text), squeeze = Math.min(1, (rest[0] ?? Infinity) / ink.width)
    this.canvas.words?.push({
      text,
      x: x - ink.actualBoundingBoxLeft * squeeze,
      y: y - ink.actualBoundingBoxAscent,
      width: (ink.actualBoundingBoxLeft + ink.actualBoundingBoxRight) * squeeze,
      height: ink.actualBoundingBoxAscent + ink.actualBoundingBoxDescent,
    })

    fillText.call(this, text, x, y, ...rest)
  }
}

function serve(site) {
  return createServer((request, response) => {
    const path = new URL(request.url, "http://localhost").pathname.replace(/\/$/, "/index.html")
    try {
      const body = readFileSync(join(site, path))
      response.writeHead(200, { "content-type": types[extname(path)] ?? "text/plain" }).end(body)
    } catch {
      response.writeHead(404).end()
    }
  })
}

// Returns a function that sends one of the DevTools protocol's commands, and waits for its result.
function connect(chromium) {
  const replies = new Map()
  let unread = "", lastId = 0
  chromium.stdio[4].setEncoding("utf8").on("data", text => {
    const messages = (unread + text).split("\0")
    unread = messages.pop()
    for (const message of messages.map(JSON.parse)) replies.get(message.id)?.(message)
  })

  return (method, params = {}, sessionId) => new Promise((resolve, reject) => {
    replies.set(++lastId, ({ result, error }) => error ? reject(Error(error.message)) : resolve(result))
    chromium.stdio[3].write(JSON.stringify({ id: lastId, method, params, sessionId }) + "\0")
  })
}

// Gives `use` a tab that has nothing saved, and closes everything afterward.
export async function withTab(use) {
  const server = serve(process.env.SITE)
  await new Promise(done => server.listen(0, "127.0.0.1", done))
  const profile = mkdtempSync(join(tmpdir(), "profile-"))
  const flags = ["--headless", "--remote-debugging-pipe", `--user-data-dir=${profile}`]

  // Chromium's sandbox won't start as root.
  if (process.getuid() === 0 || process.env.STET_NO_BROWSER_SANDBOX) flags.push("--no-sandbox")
  const chromium = spawn(process.env.CHROME_PATH ?? "chromium", flags, {
    stdio: ["ignore", "ignore", "ignore", "pipe", "pipe"],
    timeout: 300_000,
  })

  const exited = new Promise(done => chromium.on("exit", done))
  const command = connect(chromium)
  server.unref()
  try {
    const { targetId } = await command("Target.createTarget", { url: "about:blank" })
    const { sessionId } = await command("Target.attachToTarget", { targetId, flatten: true })
    const send = (method, params) => command(method, params, sessionId)
    await send("Page.enable")
    for (const setUp of [holdFrames, noteChartWords]) {
      await send("Page.addScriptToEvaluateOnNewDocument", { source: `(${setUp})()` })
    }

    await use(tabOf(send, `http://127.0.0.1:${server.address().port}`))
  } finally {
    command("Browser.close")
    await exited
    server.close()
    rmSync(profile, { recursive: true, force: true, maxRetries: 5 })
  }
}

function tabOf(send, origin) {
  // Calls a function in the page.
  async function run(code, ...args) {
    const expression = `(${code})(...${JSON.stringify(args)})`
    const reply = await send("Runtime.evaluate", { expression, awaitPromise: true, returnByValue: true })
    if (reply.exceptionDetails) throw Error(reply.exceptionDetails.exception.description)
    return reply.result.value
  }

  // Steps frames until the page shows this text.
  const playUntil = text => run(async text => {
    for (let frames = 0; !document.body.innerText.includes(text); frames++) {
      if (frames > 2000) throw Error(`The page never showed "${text}".`)
      await stepFrame()
    }

    await stepFrame()
  }, text)

  async function resize(width, height) {
    await send("Emulation.setDeviceMetricsOverride", { width, height, deviceScaleFactor: 1, mobile: false })

    // The browser would send this only with its own next frame.
    await run(async () => {
      dispatchEvent(new Event("resize"))
      for (let frames = 0; frames < 2; frames++) await window.stepFrame?.()
    })
  }

  async function visit(address, width, height) {
    await resize(width, height)
    await send("Page.navigate", { url: origin + address })
    await run(() => document.readyState === "complete" || new Promise(done => addEventListener("load", done)))
    await playUntil("Practice with a coach")
  }

  // Steps frames until there's a button with this label, and clicks it.
  const click = label => run(async label => {
    const find = () => [...document.querySelectorAll("button")].findLast(it => (it.ariaLabel ?? it.innerText) === label)
    for (let frames = 0; !find(); frames++) {
      if (frames > 2000) throw Error(`The page never had a button "${label}".`)
      await stepFrame()
    }

    find().click()
    for (let frames = 0; frames < 2; frames++) await stepFrame()
  }, label)

  // Moves the mouse to shares of the window's width and height.
  const point = (x, y) => run((x, y) => {
    const at = { clientX: x * innerWidth, clientY: y * innerHeight, pointerType: "mouse", bubbles: true }
    document.querySelector(".stage").dispatchEvent(new PointerEvent("pointermove", at))
  }, x, y)

  const boxes = selector => run(
    selector => [...document.querySelectorAll(selector)].map(it => it.getBoundingClientRect().toJSON()),
    selector,
  )

  // Each line of text and each icon that shows, with its box. A dialog hides all else.
  const pageWords = () => run(() => {
    const top = [...document.querySelectorAll("dialog[open]")].at(-1) ?? document.body
    const texts = document.createTreeWalker(top, NodeFilter.SHOW_TEXT), words = []
    const shows = element => element.checkVisibility({ opacityProperty: true }) &&
      getComputedStyle(element).clipPath === "none" && !element.closest(".sr-only")
    while (texts.nextNode()) {
      const node = texts.currentNode, range = new Range()
      if (!/\w/.test(node.data) || !shows(node.parentElement)) continue
      range.selectNode(node)
      for (const box of range.getClientRects()) words.push({ ...box.toJSON(), text: node.data })
    }

    for (const icon of top.querySelectorAll("button svg")) {
      words.push({ ...icon.getBoundingClientRect().toJSON(), text: icon.closest("button").ariaLabel })
    }

    return words.filter(word => word.width > 0)
  })

  const chartWords = () => run(() => {
    const chart = document.querySelector("#chart"), corner = chart?.getBoundingClientRect()
    return chart?.words.map(word => ({ ...word, x: corner.x + word.x, y: corner.y + word.y })) ?? []
  })

  // Takes a picture of the window, and gives the colors in each box, as [red, green, blue].
  async function colorsIn(boxes) {
    const { data } = await send("Page.captureScreenshot")
    return run(async (data, boxes) => {
      const picture = await createImageBitmap(new Blob([Uint8Array.from(atob(data), c => c.charCodeAt(0))]))
      const pen = new OffscreenCanvas(picture.width, picture.height).getContext("2d")
      pen.drawImage(picture, 0, 0)
      return boxes.map(({ x, y, width, height }) => {
        const bytes = pen.getImageData(x, y, Math.ceil(width), Math.ceil(height)).data
        return Array.from({ length: bytes.length / 4 }, (_, i) => [...bytes.subarray(4 * i, 4 * i + 3)])
      })
    }, data, boxes)
  }

  return { send, run, playUntil, resize, visit, click, point, boxes, pageWords, chartWords, colorsIn }
}
