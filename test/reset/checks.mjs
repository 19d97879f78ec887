// A reset of the browser's graphics must leave no trace. So each scene is filmed with it and
// without, and the two are compared frame by frame. Four frames make a second.

// The first three looks, each of which has frozen after 12 s.
const eyeTest = {
  name: "the eye test",
  length: 148,
  presses: { 2: ["Eye test", "Start"], 50: ["No idea"], 98: ["No idea"] },
};

// The call comes 9.5 s after Start.
const round = {
  name: "a round",
  length: 84,
  presses: { 4: ["Start"], 42: ["Go!"], 44: ["No idea", "No idea"], 70: ["Replay"] },
};

const cases = [
  [eyeTest, [{ at: 10, outages: [2] }]],
  [round, [{ at: 2, outages: [2] }]],
  [round, [{ at: 28, outages: [2] }]],
];

function faultIn(frames, usual) {
  for (const [index, frame] of frames.entries()) {
    if (frame.words !== usual[index].words) return `frame ${index} says "${frame.words}"`;
    if (frame.canDraw && frame.picture !== usual[index].picture) {
      return `the picture isn't back in frame ${index}`;
    }
  }
}

export async function check(film) {
  const usual = new Map();
  const faults = [];
  for (const [scene, plan] of cases) {
    if (!usual.has(scene)) {
      usual.set(scene, await film(scene, []));
      const pictures = new Set(usual.get(scene).map((frame) => frame.picture));
      if (pictures.size < scene.length / 2) faults.push(`${scene.name} stands still`);
    }

    const fault = faultIn(await film(scene, plan), usual.get(scene));
    if (fault) faults.push(`In ${scene.name}, with ${JSON.stringify(plan)}, ${fault}.`);
  }

  return faults;
}
