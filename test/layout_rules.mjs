// README.md's rules for the layout. These functions run in the page.

// Painting takes most of a frame's time, and has no bearing on the layout.
export const unpainted = "HTMLCanvasElement.prototype.getContext = () => null"

export function brokenRules() {
  const broken = []
  const box = element => element.getBoundingClientRect()
  const name = element => element.innerText?.trim().slice(0, 30) || element.className || element.id
  const isInside = (part, whole) => part.width > 0 && part.height > 0
    && part.left > whole.left - 0.5 && part.right < whole.right + 0.5
    && part.top > whole.top - 0.5 && part.bottom < whole.bottom + 0.5
  const overlap = (a, b) => Math.min(a.right, b.right) - Math.max(a.left, b.left) > 0.5
    && Math.min(a.bottom, b.bottom) - Math.max(a.top, b.top) > 0.5
  const page = document.documentElement
  const screen = new DOMRect(0, 0, page.clientWidth, page.clientHeight)

  function expectInView(selector, frames) {
    for (const element of shown(selector)) {
      const wholes = [screen, ...(frames ? shown(frames) : []).map(box)]
      if (!wholes.every(it => isInside(box(element), it))) broken.push(`${name(element)} is cut off`)
    }
  }

  function expectApart(some, others) {
    for (const [a, b] of shown(some).flatMap(a => shown(others).map(b => [a, b]))) {
      if (a != b && overlap(box(a), box(b))) broken.push(`${name(a)} overlaps ${name(b)}`)
    }
  }

  // This finds whatever is on top, even if it's not ours.
  function expectUncovered(selector) {
    for (const element of shown(selector)) {
      const tops = [...element.getClientRects()].flatMap(({ x, y, width, height }) =>
        [0.1, 0.5, 0.9].map(part => document.elementFromPoint(x + part * width, y + height / 2)))
      if (!tops.every(top => element.contains(top))) broken.push(`${name(element)} is covered`)
    }
  }

  const caption = ".captions .caption:last-child > *", controls = ".controls > :not(dialog)"
  if (shown(`#picture, ${caption}, ${controls}`).length != 8) broken.push("something is missing")
  expectInView(`#picture, .inset, ${controls}, .toast, dialog, dialog :is(header, footer) button`)
  expectInView(caption, ".captions, .booth")
  expectInView(".lobby button, .skip button, .onward button, .placing", ".stage, .results")
  expectInView(".stage .bug > *, .tip, .billing > *", ".stage")
  expectInView(".inset .bug > *", ".inset")
  if (!shown("dialog")[0]) expectUncovered(`${caption}, ${controls}, .skip button, .onward button`)
  expectApart(".inset", "#picture, .studio > header, .booth, aside")
  expectApart(".toast", `${caption}, ${controls}, .skip button, .onward button`)
  expectApart(".billing > *", ".lobby > *")
  for (const group of [controls, ".lobby button, .skip button, .onward button", ".results li button"]) {
    expectApart(group, group)
  }

  for (const element of shown(`html, ${controls}, button, aside, .leaves, .ground, article dl`)) {
    if (element.scrollWidth > element.clientWidth) broken.push(`${name(element)} spills sideways`)
  }

  // At this size, Win's writing is nearly 10 pixels high.
  if (shown(".inset canvas").map(box).some(it => it.width < 179.5 || it.height < 135.5)) {
    broken.push("the replay is too small to read")
  }

  const [nests, marker] = [shown(".nests")[0], shown(".bubble")[0]]
  if (shown(".nests small").filter(it => isInside(box(it), box(nests))).length != 4) {
    broken.push("a nest's height is cut off")
  }

  if (marker ? box(shown(".shaft")[0]).height / 6 <= 0.6 * box(marker).height : !shown(".inset")[0]) {
    broken.push("the nests don't show who leads")
  }

  return broken
}

// The size of each piece of text that's showing, by its place in the page.
export function textSizes() {
  const hasText = element => [...element.childNodes].some(node => node.data?.trim())
  return Object.fromEntries([...document.body.querySelectorAll("*")].flatMap((element, place) => {
    if (!hasText(element) || !element.checkVisibility()) return []
    const size = parseFloat(getComputedStyle(element).fontSize)
    return [[`${place} ${element.textContent.slice(0, 30)}`, size]]
  }))
}

export function captionSize() {
  return parseFloat(getComputedStyle(shown(".captions .caption:last-child")[0]).fontSize)
}
