// README.md's rules for the layout. These functions run in the page.

// Painting takes most of a frame's time, and has no bearing on the layout.
export const unpainted = "HTMLCanvasElement.prototype.getContext = () => null"

export function brokenRules() {
  const broken = []
  const box = element => element.getBoundingClientRect()
  const name = element => element.innerText?.trim().slice(0, 30) || element.className || element.id
  const isInside = (part, whole) => part.width > 0 && part.height > 0
    && part.left > whole.left - 0.5 && part.right < whole.right + 0.5
    && part.top > whole.top - 0.5 && part.bottom < whole.bottom + 0.5
  const overlap = (a, b) => Math.min(a.right, b.right) - Math.max(a.left, b.left) > 0.5
    && Math.min(a.bottom, b.bottom) - Math.max(a.top, b.top) > 0.5
  const page = document.documentElement
  const screen = new DOMRect(0, 0, page.clientWidth, page.clientHeight)

  function expectInView(selector, frames) {
    for (const element of shown(selector)) {
      const wholes = [screen, ...(frames ? shown(frames) : []).map(box)]
      if (!wholes.every(it => isInside(box(element), it))) broken.push(`${name(element)} is cut off`)
    }
  }

  function expectApart(some, others) {
    for (const [a, b] of shown(some).flatMap(a => shown(others).map(b => [a, b]))) {
      if (a != b && overlap(box(a), box(b))) broken.push(`${name(a)} overlaps ${name(b)}`)
    }
  }

  const caption = ".captions .caption:last-child > *", controls = ".controls > *"
  if (shown(`#picture, ${caption}, ${controls}`).length != 8) broken.push("something is missing")
  expectInView(`#picture, .inset, ${controls}`)
  expectInView(caption, ".captions, .booth")
  expectInView(".lobby button, .skip button, .onward button", ".stage, .results")
  expectApart(".inset", "#picture, .studio > header, .booth, aside")
  expectApart(controls, controls)
  for (const element of shown(`html, ${controls}`)) {
    if (element.scrollWidth > element.clientWidth) broken.push(`${name(element)} spills sideways`)
  }

  return broken
}

export function captionSize() {
  return parseFloat(getComputedStyle(shown(".captions .caption:last-child")[0]).fontSize)
}
