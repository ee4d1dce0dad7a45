// Reads the PDFs that Chromium writes, to tell where each character is and whether it can be read.
// Positions are in points, from the sheet's bottom left corner.
import { inflateSync } from "node:zlib"

// The characters in the order that they're drawn, without spaces. Each has its `text`, its `sheet`,
// its `box` and a `fault`, which is undefined if it can be read.
export function charactersIn(pdf) {
  const file = pdf.toString("latin1")
  const object = number => {
    const start = file.indexOf(`\n${number} 0 obj\n`)
    return file.slice(start, file.indexOf("\nendobj\n", start))
  }

  function stream(number) {
    const [, dictionary, bytes] = object(number).match(/^(.*?) stream\n(.*)\nendstream$/s)
    return dictionary.includes("/FlateDecode") ? inflateSync(Buffer.from(bytes, "latin1")).toString("latin1") : bytes
  }

  // Chromium names each font by the number of its object.
  const fonts = new Map()
  function font(name) {
    if (!fonts.has(name)) fonts.set(name, readFont(object(name.slice("/F".length)), object, stream))
    return fonts.get(name)
  }

  return [...file.matchAll(/<<\/Type \/Page\n.*?\/Contents (\d+)/gs)].flatMap(([, contents], index) => {
    const marks = marksOn(stream(contents), font).filter(mark => mark.clips.every(clip => overlap(clip.box, mark.box)))
    return marks
      .filter(mark => mark.text)
      .map(mark => ({ text: mark.text, sheet: index + 1, box: mark.box, fault: faultOf(mark, marks) }))
  })
}

function faultOf(character, marks) {
  const { left, right, bottom, top } = character.box
  const center = [(left + right) / 2, (bottom + top) / 2]
  if (!character.clips.every(clip => covers(clip, [left, bottom]) && covers(clip, [right, top]))) return "is cut off"

  let isLater = false
  for (const mark of marks) {
    if (mark === character) isLater = true
    else if (!overlap(mark.box, character.box) || !mark.clips.every(clip => covers(clip, center))) continue
    else if (mark.text) return "is printed on other text"
    else if (isLater && mark.isFilled && covers(mark, center)) return "is painted over"
    else if (mark.edges.some(edge => overlap(boxAround(edge), character.box))) return "has a line through it"
  }
}

// The characters and shapes that a sheet's drawing operators make, each with the paths that clip it.
function marksOn(contents, font) {
  const marks = [], savedStates = []
  let state = { matrix: [1, 0, 0, 1, 0, 0], clips: [] }, operands = [], outlines = [], line
  const at = (x, y) => transform(state.matrix, x, y)
  const shape = operator => ({
    box: boxAround(outlines.flat()),
    edges: outlines.flatMap(points => points.map((point, i) => [point, points[(i + 1) % points.length]])),
    isEvenOdd: operator.endsWith("*"),
    isFilled: operator.startsWith("f"),
    clips: state.clips,
  })

  function show(hex) {
    let x = 0
    for (const code of hex.match(/[0-9A-F]{4}/g).map(digits => parseInt(digits, 16))) {
      const text = state.font.texts.get(code), width = state.font.widthOf(code) * state.size

      // The box is the middle of the character, since kerning lets neighbors overlap a little.
      const corners = [[x + 0.3 * width, -0.2 * state.size], [x + 0.7 * width, 0.72 * state.size]]
      const box = boxAround(corners.map(corner => at(...transform(line, ...corner))))
      if (text.trim()) marks.push({ text, box, clips: state.clips })
      x += width
    }
  }

  for (const [token] of contents.matchAll(/<<.*?>>|\[.*?\]|\S+/gs)) {
    if (!/^[A-Za-z]/.test(token)) {
      operands.push(token)
      continue
    }

    const numbers = operands.map(Number), [x, y, width, height] = numbers
    switch (token) {
      case "q": savedStates.push({ ...state }); break
      case "Q": state = savedStates.pop(); break
      case "cm": state.matrix = multiply(numbers, state.matrix); break
      case "m": outlines.push([at(x, y)]); break
      case "l": case "c": case "y": outlines.at(-1).push(at(...numbers.slice(-2))); break
      case "re": outlines.push([at(x, y), at(x + width, y), at(x + width, y + height), at(x, y + height)]); break
      case "W": case "W*": state.clips = [...state.clips, shape(token)]; break
      case "f": case "f*": case "S": marks.push(shape(token)); outlines = []; break
      case "n": outlines = []; break
      case "Tf": state.font = font(operands[0]); state.size = numbers[1]; break
      case "Tm": line = numbers; break
      case "Td": line = multiply([1, 0, 0, 1, x, y], line); break
      case "Tj": show(operands[0]); break
      case "BT": case "ET": case "BDC": case "EMC": case "h": case "gs": case "rg": case "RG": break
      default: throw new Error(`the PDF has an operator that isn't read here: ${token}`)
    }

    operands = []
  }

  return marks
}

function readFont(dictionary, object, stream) {
  const referredTo = key => dictionary.match(new RegExp(`/${key} \\[?(\\d+)`))[1]

  // A line maps one code, or a range of them, to UTF-16.
  const texts = new Map()
  const mappings = stream(referredTo("ToUnicode")).split("endcodespacerange")[1]
  for (const [, first, last = first, units] of mappings.matchAll(/^<(\w+)> (?:<(\w+)> )?<(\w+)>$/gm)) {
    for (let offset = 0; offset <= parseInt(last, 16) - parseInt(first, 16); offset++) {
      const text = String.fromCharCode(...units.match(/.{4}/g).map(unit => parseInt(unit, 16) + offset))
      texts.set(parseInt(first, 16) + offset, text)
    }
  }

  // An entry is a first code and a list of widths, or a range of codes and their one width.
  const widths = new Map()
  const [, entries = "", usual] = object(referredTo("DescendantFonts")).match(/(?:\/W \[(.*)\]\n)?\/DW ([\d.]+)/)
  for (const [, first, list, last, width] of entries.matchAll(/(\d+) (?:\[(.*?)\]|(\d+) ([\d.]+))/g)) {
    const run = list?.split(" ") ?? Array(last - first + 1).fill(width)
    run.forEach((width, offset) => widths.set(Number(first) + offset, width))
  }

  return { texts, widthOf: code => (widths.get(code) ?? usual) / 1000 }
}

const transform = ([a, b, c, d, e, f], x, y) => [a * x + c * y + e, b * x + d * y + f]

function multiply([a, b, c, d, e, f], outer) {
  const unmoved = [...outer.slice(0, 4), 0, 0]
  return [...transform(unmoved, a, b), ...transform(unmoved, c, d), ...transform(outer, e, f)]
}

function boxAround(points) {
  const xs = points.map(([x]) => x), ys = points.map(([, y]) => y)
  return { left: Math.min(...xs), right: Math.max(...xs), bottom: Math.min(...ys), top: Math.max(...ys) }
}

const overlap = (a, b) => a.bottom < b.top && b.bottom < a.top && a.left < b.right && b.left < a.right

// Whether a point is inside a shape, going by how often its edges wind round the point.
function covers(shape, [x, y]) {
  let turns = 0
  for (const [[x0, y0], [x1, y1]] of shape.edges) {
    const passesToTheRight = (y0 <= y) !== (y1 <= y) && x < x0 + ((y - y0) * (x1 - x0)) / (y1 - y0)
    if (passesToTheRight) turns += Math.sign(y1 - y0)
  }

  return (shape.isEvenOdd ? turns % 2 : turns) !== 0
}
