// This runs in the page, before the game does. It steps the frames by hand, and loses and restores
// canvases as Chromium does when its GPU process ends: each is wiped, can't be drawn on or from
// until it's restored, and comes back blank, with its pen reset.
const pens = new Set();
const lost = new Set();

const { getContext } = HTMLCanvasElement.prototype;
HTMLCanvasElement.prototype.getContext = function (...options) {
  const pen = getContext.apply(this, options);
  pens.add(pen);
  return pen;
};

const { drawImage } = CanvasRenderingContext2D.prototype;
Object.assign(CanvasRenderingContext2D.prototype, {
  isContextLost() {
    return lost.has(this.canvas);
  },
  drawImage(source, ...place) {
    if (!lost.has(source)) drawImage.call(this, source, ...place);
  },
});

function setLost(pen, isLost) {
  if (lost.has(pen.canvas) === isLost) return;
  if (isLost) lost.add(pen.canvas);
  else lost.delete(pen.canvas);
  pen.reset();
  pen.canvas.dispatchEvent(new Event(isLost ? "contextlost" : "contextrestored"));
}

const callbacks = [];
window.requestAnimationFrame = (callback) => callbacks.push(callback);
const settle = () => new Promise((resolve) => setTimeout(resolve));

async function fingerprint(canvas) {
  const { data } = canvas.getContext("2d").getImageData(0, 0, canvas.width, canvas.height);
  if (lost.has(canvas) || data.every((byte) => byte === 0)) return "blank";
  return new Uint8Array(await crypto.subtle.digest("SHA-1", data)).join();
}

// Plays a scene at four frames a second, and returns the picture and the words of each frame.
// Each reset in `plan` comes `at` a frame, and its `outages` are dealt round the canvases, to say
// for how many frames each is lost.
window.film = async (scene, plan) => {
  while (callbacks.length === 0) await settle();
  const frames = [];
  for (let frame = 0; frame < scene.length; frame++) {
    [...pens].forEach((pen, index) => {
      const covers = ({ at, outages }) => at <= frame && frame < at + outages[index % outages.length];
      setLost(pen, plan.some(covers));
    });

    for (const callback of callbacks.splice(0)) callback(250 * frame);
    await settle();
    frames.push({
      picture: await fingerprint(document.querySelector("canvas")),
      words: document.querySelector(".stage").textContent,
      canDraw: lost.size === 0,
    });

    for (const label of scene.presses[frame] ?? []) {
      const buttons = [...document.querySelectorAll("button")];
      buttons.find((button) => button.textContent.startsWith(label)).click();
      await settle();
    }
  }

  return frames;
};
