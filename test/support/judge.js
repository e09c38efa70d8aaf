// Runs in the page. It paints the picture in the plainest way, with none of the page's styles or
// code, and compares a screenshot with that. It knows no colors, so the picture can be recolored.
globalThis.judge = (() => {
  // In the room's units, ink may spread this far from its edge. A hunt's colored ink is the widest,
  // at 21, and its dashes are rounded.
  const inkSpread = 25;

  // This close to a visible edge, there has to be ink.
  const inkCore = 3;

  // Out of 255, the wallpaper's pattern and the floor's shading are no stronger than this.
  const faint = 30;

  // Ink stands out by more than this from the washes on both sides, even after three squints.
  const palestInk = 15;

  // A piece's wash is one flat color, or else what's behind it shows through.
  const flat = 2;

  // The rim of a round wash is soft, for up to two pixels.
  const blur = [-2, -1, 0, 1, 2];

  // The frame cuts off the picture's corners by no more than this many CSS pixels.
  const cornerRadius = 10;

  const [bare, mayBeInk, mustBeInk] = [0, 1, 2];
  const tones = ["line", "paper", "wood", "leaf", "rose", "sky", "gold"];

  // A pixel's region is the nearest tone that covers it, or else the wall or the floor, plus a bit
  // for each wash that's laid over it.
  const [wall, floor, firstWash] = [0, 7, 8];

  function pointsOf(path) {
    return path.getAttribute("d").slice(1).split("L").map(pair => pair.split(" ").map(Number));
  }

  function outlineOf(element) {
    if (element.tagName == "path") return pointsOf(element);
    const [x, y, radius] = ["cx", "cy", "r"].map(name => Number(element.getAttribute(name)));
    return Array.from({ length: 64 }, (_, step) => [
      x + radius * Math.cos(step * Math.PI / 32),
      y + radius * Math.sin(step * Math.PI / 32),
    ]);
  }

  // The page tests show that these are the shapes which are scored, in the same order.
  function furniture(pieces = ".piece") {
    return [...document.querySelectorAll(`.room ${pieces} .ink`)].map(path => ({
      tone: tones.findIndex(tone => path.classList.contains(`tone-${tone}`)),
      points: pointsOf(path),
    }));
  }

  // The first row or column whose middle is in this range, and the one after the last.
  function pixelsBetween(low, high, count) {
    return [Math.max(Math.ceil(low - 0.5), 0), Math.min(Math.ceil(high - 0.5), count)];
  }

  // What each pixel of a screenshot should show. `place` takes the room's units to its pixels.
  class Painting {
    constructor(width, height, place, scale) {
      Object.assign(this, { width, height, place, scale });
      this.regions = new Uint16Array(width * height).fill(wall);
      this.inks = new Uint8Array(width * height).fill(bare);
    }

    // Visits the pixels from which a ray crosses the outline an odd number of times.
    inside(outline, visit) {
      const points = [...outline, outline[0]].map(this.place), ys = points.map(point => point[1]);
      const [top, bottom] = pixelsBetween(Math.min(...ys), Math.max(...ys), this.height);
      for (let row = top; row < bottom; row++) {
        const y = row + 0.5, crossings = [];
        for (let index = 1; index < points.length; index++) {
          const [[x1, y1], [x2, y2]] = [points[index - 1], points[index]];
          if (y1 > y != y2 > y) crossings.push(x1 + (y - y1) * (x2 - x1) / (y2 - y1));
        }

        crossings.sort((a, b) => a - b);
        for (let index = 1; index < crossings.length; index += 2) {
          const [left, right] = pixelsBetween(crossings[index - 1], crossings[index], this.width);
          for (let column = left; column < right; column++) visit(row * this.width + column);
        }
      }
    }

    drawEdge([x1, y1], [x2, y2]) {
      const spread = inkSpread * this.scale + 1, [dx, dy] = [x2 - x1, y2 - y1];
      const span = (a, b, count) =>
        pixelsBetween(Math.min(a, b) - spread, Math.max(a, b) + spread, count);
      const [[top, bottom], [left, right]] = [span(y1, y2, this.height), span(x1, x2, this.width)];
      for (let row = top; row < bottom; row++) {
        for (let column = left; column < right; column++) {
          const x = column + 0.5 - x1, y = row + 0.5 - y1, at = row * this.width + column;
          const along = Math.min(Math.max((x * dx + y * dy) / (dx * dx + dy * dy || 1), 0), 1);
          const gap = Math.hypot(x - along * dx, y - along * dy);
          if (gap <= inkCore * this.scale) this.inks[at] = mustBeInk;
          else if (gap <= spread && this.inks[at] == bare) this.inks[at] = mayBeInk;
        }
      }
    }

    drawShape({ tone, points }) {
      if (tones[tone] != "line") {
        this.inside(points, at => { this.regions[at] = tone; this.inks[at] = bare; });
      }

      const placed = points.map(this.place);
      placed.slice(1).forEach((point, index) => this.drawEdge(placed[index], point));
    }
  }

  function paint(svg, shapes, { width, height }) {
    // Chromium draws a picture from the nearest whole CSS pixel.
    const box = svg.getScreenCTM(), ratio = devicePixelRatio;
    const [left, top] = [Math.round(box.e), Math.round(box.f)];
    const place = ([x, y]) => [(left + x * box.a) * ratio, (top + y * box.d) * ratio];
    const painting = new Painting(width, height, place, box.a * ratio);
    const boards = [[0, 4400], [9600, 4400], [9600, 6400], [0, 6400]];
    painting.inside(boards, at => { painting.regions[at] = floor; });
    for (const shape of shapes) painting.drawShape(shape);
    svg.querySelectorAll(".silhouette > *, .miss, .lens").forEach((wash, index) => {
      if (getComputedStyle(wash).display == "none") return;

      // The eye is solid, so it's one region. Cut up by what's behind it, it could leave a sliver
      // with no pixel clear of ink, whose color would then be unknown.
      const isSolid = wash.matches(".silhouette circle");
      painting.inside(outlineOf(wash), at => {
        if (isSolid) painting.regions[at] = tones.indexOf("paper");
        painting.regions[at] |= firstWash << index;
      });
    });

    return painting;
  }

  // Visits the pixels of the picture, apart from its very rim and its corners.
  function eachPixel({ place, width, height }, visit) {
    const [left, top] = place([0, 0]).map(it => Math.ceil(it) + 1);
    const [right, bottom] = place([9600, 6400]).map(it => Math.floor(it) - 1);
    if (left < 0 || top < 0 || right > width || bottom > height || right - left < 900) {
      throw Error("the picture is cut off, or too small to judge");
    }

    const corner = cornerRadius * devicePixelRatio;
    for (let row = top; row < bottom; row++) {
      const inset = row < top + corner || row >= bottom - corner ? corner : 0;
      for (let column = left + inset; column < right - inset; column++) visit(row * width + column);
    }
  }

  // The median red, green and blue of each region, away from its ink. A tiny region is mostly rim,
  // where colors blend, so its inner pixels count for more.
  function usualColors(painting, pixels) {
    const { regions, width } = painting, tallies = [];
    eachPixel(painting, at => {
      if (painting.inks[at] != bare) return;
      const isInner = [-1, 1, -width, width].every(step => regions[at + step] == regions[at]);
      const tally = tallies[regions[at]] ??= [0, 1, 2].map(() => new Uint32Array(256));
      for (let channel = 0; channel < 3; channel++) {
        tally[channel][pixels[at * 4 + channel]] += isInner ? 100 : 1;
      }
    });

    return tallies.map(tally => tally.map(counts => {
      let left = counts.reduce((sum, count) => sum + count) / 2;
      return counts.findIndex(count => (left -= count) <= 0);
    }));
  }

  // How far a pixel is from any blend of these colors.
  function distance(pixels, at, colors) {
    let farthest = 0;
    for (let channel = 0; channel < 3; channel++) {
      let low = 255, high = 0;
      for (const color of colors) {
        low = Math.min(low, color[channel]);
        high = Math.max(high, color[channel]);
      }

      const level = pixels[at * 4 + channel];
      farthest = Math.max(farthest, low - level, level - high);
    }

    return farthest;
  }

  function faultAt(at, { regions, inks, width }, pixels, usual) {
    const region = regions[at], ground = region % firstWash;
    if (inks[at] == mayBeInk || !usual[region]) return;
    const allowed = ground == wall || ground == floor ? faint : flat;
    if (inks[at] == bare && distance(pixels, at, [usual[region]]) <= allowed) return;

    // Where two washes meet, a pixel may be a blend of them. A line would stand out from both.
    const around = blur.flatMap(down => blur.map(across => at + down * width + across));
    const colors = around.map(near => usual[regions[near]]).filter(Boolean);
    const contrast = distance(pixels, at, colors);
    if (inks[at] == bare) return contrast > allowed && "stray ink";

    // A wash may cover ink, as the elephant's eye does.
    const isInTheOpen = around.every(near => regions[near] < firstWash);
    return isInTheOpen && contrast <= palestInk && "missing ink";
  }

  async function decode(png) {
    const bytes = Uint8Array.from(atob(png), letter => letter.charCodeAt(0));
    const image = await createImageBitmap(new Blob([bytes]));
    const canvas = new OffscreenCanvas(image.width, image.height).getContext("2d");
    canvas.drawImage(image, 0, 0);
    return canvas.getImageData(0, 0, image.width, image.height);
  }

  // An outline that's as faint as the wallpaper would pass for it in a screenshot.
  function outlinedWashes(svg) {
    return [...svg.querySelectorAll("*")]
      .filter(it => it instanceof SVGGeometryElement && getComputedStyle(it).stroke != "none")
      .filter(it => !it.matches(".ink, .telltales path, :root > g > path"))
      .map(it => it.tagName);
  }

  // What's wrong with the picture. For each kind of fault in the screenshot, it says how many
  // pixels have it and where the first one is.
  async function faults(selector, shapes, png) {
    const svg = document.querySelector(selector), image = await decode(png);
    const painting = paint(svg, shapes, image);
    const usual = usualColors(painting, image.data), [left, top] = painting.place([0, 0]);
    const found = {};
    eachPixel(painting, at => {
      const fault = faultAt(at, painting, image.data, usual);
      if (!fault) return;
      const offset = [at % image.width - left, Math.floor(at / image.width) - top];
      found[fault] ??= { pixels: 0, first: offset.map(it => Math.round(it / painting.scale)) };
      found[fault].pixels++;
    });

    const outlined = outlinedWashes(svg);
    return outlined.length > 0 ? { ...found, "outlined wash": outlined } : found;
  }

  // How many pixels differ between two screenshots, from 2 to 10 CSS pixels outside the picture.
  async function changesAround(selector, ...pngs) {
    const [{ width, height, data }, other] = await Promise.all(pngs.map(decode));
    const { a: scale, e: left, f: top } = document.querySelector(selector).getScreenCTM();
    const ratio = devicePixelRatio;
    let count = 0;
    for (let row = 0; row < height; row++) {
      for (let column = 0; column < width; column++) {
        const x = column / ratio - left, y = row / ratio - top, at = row * width + column;
        const gap = Math.max(-x, -y, x - 9600 * scale, y - 6400 * scale);
        if (gap < 2 || gap > 10) continue;
        if (distance(data, at, [other.data.subarray(at * 4)]) > flat) count++;
      }
    }

    return count;
  }

  return { furniture, faults, changesAround };
})();
