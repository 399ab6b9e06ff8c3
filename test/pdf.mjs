// Reads the text back from a PDF that Chromium made. It knows only as much of the format as Chromium
// uses for a run sheet, so that nothing has to be installed.
import { inflateSync } from "node:zlib";

// Each object by its number, with its stream unpacked.
function objectsIn(pdf) {
  const objects = new Map();
  for (const [, number, body] of pdf.toString("latin1").matchAll(/(\d+) 0 obj\n(.*?)\nendobj/gs)) {
    const [, head = body, packed] = body.match(/^(.*?FlateDecode.*?) stream\n(.*)$/s) ?? [];
    const stream = packed && inflateSync(Buffer.from(packed, "latin1")).toString("latin1");
    objects.set(number, { head, stream });
  }

  return objects;
}

const hex = (digits) => parseInt(digits, 16);

// The text and the width of each glyph, where the type's size is 1.
function fontFrom(head, objects) {
  const linked = (name) => objects.get(head.match(`/${name} \\[?(\\d+) 0 R`)[1]);
  const texts = new Map();
  const entries = linked("ToUnicode").stream.split("endcodespacerange")[1];
  for (const [, first, last = first, units] of entries.matchAll(/^<(\w+)>(?: <(\w+)>)? <(\w+)>$/gm)) {
    for (let step = 0; step <= hex(last) - hex(first); step++) {
      texts.set(hex(first) + step, String.fromCharCode(...units.match(/.{4}/g).map((it) => hex(it) + step)));
    }
  }

  const widths = new Map();
  const [, listed = "", usual] = linked("DescendantFonts").head.match(/(?:\/W \[(.*)\]\n)?\/DW (\d+)/);
  for (const [, first, each, last, shared] of listed.matchAll(/(\d+) (?:\[(.*?)\]|(\d+) ([\d.]+))/g)) {
    const stretch = each?.split(" ") ?? Array(last - first + 1).fill(shared);
    stretch.forEach((width, step) => widths.set(Number(first) + step, width));
  }

  return (glyph) => ({ text: texts.get(glyph), width: (widths.get(glyph) ?? usual) / 1000 });
}

// Nothing is drawn at a slant, so a matrix only scales and moves.
const place = ([a, , , d, e, f], x, y) => [a * x + e, d * y + f];
const times = (outer, [a, , , d, e, f]) => [outer[0] * a, 0, 0, outer[3] * d, ...place(outer, e, f)];

function boundsOf(points) {
  const [xs, ys] = [points.map(([x]) => x), points.map(([, y]) => y)];
  return [Math.min(...xs), Math.min(...ys), Math.max(...xs), Math.max(...ys)];
}

const isWithin = ([left, bottom, right, top], [x, y]) => {
  return left - 0.5 <= x && x <= right + 0.5 && bottom - 0.5 <= y && y <= top + 0.5;
};

// The glyphs in the order that they're drawn, measured in points. One that's cut off is left out.
function glyphsIn(stream, fontNamed) {
  const [glyphs, saved] = [[], []];
  let state = { matrix: [1, 0, 0, 1, 0, 0], clips: [] };
  let [path, font, size, line] = [[]];
  for (const words of stream.split("\n").map((it) => it.split(" "))) {
    const operator = words.pop();
    const numbers = words.map(Number);
    if (operator === "q") saved.push(state);
    if (operator === "Q") state = saved.pop();
    if (operator === "cm") state = { ...state, matrix: times(state.matrix, numbers) };
    if (["m", "l", "c"].includes(operator)) path.push(place(state.matrix, ...numbers.slice(-2)));
    if (operator === "re") {
      const [x, y, width, height] = numbers;
      path.push(place(state.matrix, x, y), place(state.matrix, x + width, y + height));
    }

    if (words[0]?.startsWith("W")) state = { ...state, clips: [...state.clips, boundsOf(path)] };
    if (["n", "f", "f*", "S"].includes(operator)) path = [];
    if (operator === "Tf") [font, size] = [fontNamed(words[0]), numbers[1]];
    if (operator === "Tm") line = times(state.matrix, numbers.slice(-6));
    if (words[2] === "Td") line = times(line, [1, 0, 0, 1, ...numbers]);
    if (operator !== "Tj") continue;

    let along = 0;
    for (const code of words.at(-1).match(/\w{4}/g)) {
      const { text, width } = font(hex(code));
      const [from, to] = [place(line, along, 0), place(line, along + width * size, 0.7 * size)];
      along += width * size;
      if (state.clips.every((clip) => isWithin(clip, from) && isWithin(clip, to))) {
        glyphs.push({ text, size: size * line[0], left: from[0], right: to[0], baseline: from[1] });
      }
    }
  }

  return glyphs;
}

// The glyphs on each page, apart from spaces.
export function pagesOf(pdf) {
  const objects = objectsIn(pdf);
  const pages = [...objects.values()].filter(({ head }) => head.startsWith("<</Type /Page\n"));
  return pages.map(({ head }) => {
    const linked = (name) => objects.get(head.match(`${name} (\\d+) 0 R`)[1]);
    const fonts = new Map();
    const fontNamed = (name) => {
      if (!fonts.has(name)) fonts.set(name, fontFrom(linked(name).head, objects));
      return fonts.get(name);
    };
    return glyphsIn(linked("/Contents").stream, fontNamed).filter(({ text }) => text.trim() !== "");
  });
}
