// A reset of the browser's graphics must leave no trace. So each scene is filmed with it and
// without, and the two are compared frame by frame. Four frames make a second.

// The first three looks, each of which has frozen after 12 s.
const eyeTest = {
  name: "the eye test",
  length: 148,
  presses: { 2: ["Eye test", "Start"], 50: ["No idea"], 98: ["No idea"] },
};

// The call comes 9.5 s after Start.
const round = {
  name: "a round",
  length: 84,
  presses: { 4: ["Start"], 42: ["Go!"], 44: ["No idea", "No idea"], 70: ["Replay"] },
};

// The scenery changes every three frames, so it also does while a canvas is lost.
const hours = ["Night", "Noon", "Eye test", "Dawn"];
const browsing = {
  name: "a look at the roads",
  length: 60,
  presses: Object.fromEntries(Array.from({ length: 20 }, (_, i) => [3 * i, [hours[i % 4]]])),
};

// A browser loses and restores each canvas by itself, so these are all the ways for three of them
// to be spared, to come back early or to come back late.
const lengths = [0, 1, 2];
const ways = lengths.flatMap((a) => lengths.flatMap((b) => lengths.map((c) => [a, b, c])));

// A reset every four frames, from frame `first`, each in the next way.
function resetsThroughout(scene, first) {
  return Array.from({ length: scene.length / 4 }, (_, i) => ({
    at: first + 4 * i,
    outages: ways[(7 * first + i) % ways.length],
  }));
}

const cases = [
  [eyeTest, [{ at: 10, outages: [2] }]],
  [round, [{ at: 2, outages: [2] }]],
  [round, [{ at: 28, outages: [2] }]],
  ...[eyeTest, round, browsing].flatMap((scene) =>
    [1, 2, 3, 4].map((first) => [scene, resetsThroughout(scene, first)]),
  ),
];

function faultIn(frames, usual) {
  for (const [index, frame] of frames.entries()) {
    if (frame.words !== usual[index].words) return `frame ${index} says "${frame.words}"`;
    if (frame.canDraw && frame.picture !== usual[index].picture) {
      return `the picture isn't back in frame ${index}`;
    }

    // Until then it may be blank or out of date, but a part of it could give a vehicle away.
    const isWhole = usual.slice(0, index + 1).some(({ picture }) => picture === frame.picture);
    if (!isWhole && frame.picture !== "blank") return `frame ${index} shows part of the picture`;
  }
}

export async function check(film) {
  const usual = new Map();
  const faults = [];
  for (const [scene, plan] of cases) {
    if (!usual.has(scene)) {
      usual.set(scene, await film(scene, []));
      const pictures = new Set(usual.get(scene).map((frame) => frame.picture));
      if (pictures.size < scene.length / 2) faults.push(`${scene.name} stands still`);
    }

    const fault = faultIn(await film(scene, plan), usual.get(scene));
    if (fault) faults.push(`In ${scene.name}, with resets from frame ${plan[0].at}, ${fault}.`);
  }

  return faults;
}
