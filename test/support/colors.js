// Works out the colors that a control is drawn in, from its styles and those of all that's under it.
window.colors = (() => {
  const pen = new OffscreenCanvas(1, 1).getContext("2d", { willReadFrequently: true })

  function over(color, under) {
    for (const layer of [`rgb(${under})`, color]) {
      pen.fillStyle = layer
      pen.fillRect(0, 0, 1, 1)
    }
    return [...pen.getImageData(0, 0, 1, 1).data.slice(0, 3)]
  }

  // Paints each element's background, from the outermost in, and then `ink`.
  function paint([element, ...inner], ink, under) {
    if (!element) return over(ink, under)
    const style = getComputedStyle(element)

    // A select's only picture is its arrow, which is beside the words.
    const hasPicture = style.backgroundImage != "none" && element.role != "combobox"
    if (hasPicture || style.filter != "none" || style.mixBlendMode != "normal") {
      throw Error(`can't tell the colors in ${element.cloneNode().outerHTML}`)
    }

    const painted = paint(inner, ink, over(style.backgroundColor, under))
    return painted.map((value, i) => under[i] + (value - under[i]) * style.opacity)
  }

  const lineage = element => (element ? [...lineage(element.parentElement), element] : [])
  const drawn = (element, ink = "transparent") => paint(lineage(element), ink, [255, 255, 255])

  // These two are WCAG's formulas.
  function luminance(color) {
    const [red, green, blue] = color
      .map(value => value / 255)
      .map(value => (value <= 0.04045 ? value / 12.92 : ((value + 0.055) / 1.055) ** 2.4))
    return 0.2126 * red + 0.7152 * green + 0.0722 * blue
  }

  function contrast(one, other) {
    const [a, b] = [luminance(one) + 0.05, luminance(other) + 0.05]
    return Math.max(a / b, b / a)
  }

  function skipTransitions() {
    for (const change of document.getAnimations()) {
      if (change.effect.getComputedTiming().endTime < Infinity) change.finish()
    }
  }

  return {
    // Each run of words in a control, with its contrast.
    words(control) {
      skipTransitions()
      return [control, ...control.querySelectorAll("*")].flatMap(element =>
        [...element.childNodes]
          .filter(node => node instanceof Text && node.data.trim())
          .map(node => [node.data.trim(), contrast(drawn(element, getComputedStyle(element).color), drawn(element))]),
      )
    },

    betweenBackgrounds(one, other) {
      skipTransitions()
      return contrast(drawn(one), drawn(other))
    },
  }
})()
