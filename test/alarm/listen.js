// Takes the Dark rinse wash through its first bath, and notes each tone and wake lock on the way.
const second = 1000;
const minute = 60 * second;

// The page rings every 4 seconds, so any longer than that is a silence.
const silence = 5 * second;

// A tone counts only if it's wired to the speaker.
const tones = [];
const { connect } = AudioNode.prototype;
const { start } = AudioScheduledSourceNode.prototype;
const isHeard = (node) => node instanceof AudioDestinationNode || (node.next && isHeard(node.next));
AudioNode.prototype.connect = function (next) {
  this.next = next;
  return connect.call(this, next);
};
AudioScheduledSourceNode.prototype.start = function (...when) {
  if (isHeard(this)) tones.push(Date.now());
  return start.apply(this, when);
};

// A headless browser has no screen to keep awake, so this grants the locks.
const locks = [];
const isAwake = () => locks.some((lock) => !lock.released);
WakeLock.prototype.request = async () => {
  const lock = Object.create(WakeLockSentinel.prototype, {
    released: { value: false, writable: true },
    release: { value: async () => void (lock.released = true) },
  });
  locks.push(lock);
  return lock;
};

// Returns a moment just before the press.
async function press(label) {
  await sleep(second);
  const button = await soon(`there's a button “${label}”`, () => withText("button:enabled", label));
  const before = Date.now();
  button.dispatchEvent(new PointerEvent("pointerup", { bubbles: true }));
  button.click();
  return before;
}

// The page is silent up to `due`, and then rings again and again until `label` is pressed.
async function expectRinging(due, label) {
  skip(due - 2 * second - Date.now());
  await soon(`it rings for “${label}”`, () => tones.length > 0);
  expect(`it's silent until “${label}” is due`, tones[0] >= due);
  await soon("it goes on ringing", () => tones.at(-1) - tones[0] > silence);
  const pressed = await press(label);
  await sleep(second);
  tones.length = 0;
  await sleep(silence);
  expect(`it's silent after “${label}”`, tones.length === 0);
  return pressed;
}

window.wash = async () => {
  await enterLoad("Dark rinse wash");
  for (const label of ["Start the batch", "Filled"]) await press(label);
  await sleep(second);
  expect("the screen may sleep before the first dose", locks.length === 0);

  await press("Added");
  await soon("the screen is kept awake from the first dose", isAwake);
  await press("Added");
  const started = await press("Start the timer");
  const stopped = await expectRinging(started + 15 * minute, "Drum stopped");
  expect("the screen has been awake all along", locks.length === 1 && isAwake());

  // The browser takes the lock away whenever the tab is hidden.
  locks[0].released = true;
  await soon("the screen is kept awake again", isAwake);

  await expectRinging(stopped + 10 * minute + second, "Drained");
  await soon("the screen may sleep after the drain", () => !isAwake());
};
